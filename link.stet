// One direction of a simulated link, for trying a program on a bad day. The same seed and the same
// calls always give the same faults.

pub module

import random

pub type Chance = F64 where 0.0 <= it <= 1.0
pub type Delay = Duration where it >= 0s

pub data Conditions {
  loss: Chance = 0.0,
  // The chance that a loss takes the next message with it.
  burst: Chance = 0.0,
  duplication: Chance = 0.0,
  // The chance that a message arrives with one bit flipped.
  damage: Chance = 0.0,
  delay: Delay = 0s,
  // Each message takes up to this much longer, so one can overtake another.
  jitter: Delay = 0s,
}

pub type Link {
  // These may be changed at any time, as for an outage.
  pub conditions: Conditions,
  pub readonly sent: Size = 0,
  pub readonly lost: Size = 0,
  rng: random.Rng,
  has_just_lost: Bool = false,
  in_flight: Heap<Flight> = Heap(),
}

data Flight { arrives: Moment, number: Size, message: List<u8> }

pub fn Link.new(conditions: Conditions, seed: u64) -> Link {
  Link { conditions, rng: random.new(seed) }
}

pub fn Link.send(edit self, message: [u8], now: Moment) {
  @sent += 1
  @has_just_lost =
    @has_just_lost and @rng.chance(@conditions.burst) or @rng.chance(@conditions.loss)
  if @has_just_lost {
    @lost += 1
    return
  }

  @launch(message, now)
  if @rng.chance(@conditions.duplication) { @launch(message, now) }
}

fn Link.launch(edit self, take message: List<u8>, now: Moment) {
  if not message.is_empty() and @rng.chance(@conditions.damage) {
    message[@rng.below(message.size)] ^= u8(1) << @rng.below(8)
  }

  arrives = now + @conditions.delay + @rng.below(@conditions.jitter.micros() + 1) * 1us
  @in_flight.push(Flight { arrives, number: @sent, message }, arrives_first)
}

// Returns the earliest message that has arrived by `now`, if there is one.
pub fn Link.next(edit self, now: Moment) -> List<u8>? {
  if (try @in_flight.peek()).arrives > now { return none }
  (try @in_flight.pop(arrives_first)).message
}

fn arrives_first(a: Flight, b: Flight) -> Bool { (a.arrives, a.number) < (b.arrives, b.number) }
