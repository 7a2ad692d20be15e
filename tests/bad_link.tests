// Plays at random over a bad link, and watches for what a player would complain of. It knows
// nothing of journals, and only compares a piano at each end. Several channels are played, and each
// run has its pianos on one of them.

import notewire { Action, Bend, Channel, Event, Level, Note, Pedal, Receiver, Sender }
import random
import ../link { Conditions, Link }

const limit = 20ms
const channels: List<Channel> = [1, 2, 16]

data Piano {
  channel: Channel,
  held: Set<Note> = Set(),
  ringing: Set<Note> = Set(),
  caught_by_sostenuto: Set<Note> = Set(),
  pedals: [Level; 3] = [0; 3],
  knobs: Map<u8, Level> = Map(),
  bend: Bend = 8192,
  pressure: Level = 0,
  // The events that would choose its sound again.
  sound: List<Action> = [],
  pressed_at: Map<Note, Moment> = Map(),
}

fn Piano.is_engaged(self, pedal: Pedal) -> Bool { @pedals[Int(pedal)] >= 64 }

fn Piano.is_at_rest(self) -> Bool {
  @ringing.is_empty() and @pedals == [0; 3] and @bend == 8192 and @pressure == 0
}

fn Piano.play(edit self, event: Event, now: Moment) {
  if event.channel != @channel { return }
  match event.action {
    :press(note, _) => {
      @held.add(note)
      @ringing.add(note)
      @pressed_at[note] = now
    }
    :release(note) => @held.retain(each => each != note)
    :pedal(pedal, level) => {
      if pedal == :sostenuto and @is_engaged(pedal) != (level >= 64) {
        @caught_by_sostenuto = if level >= 64 { @held } else { Set() }
      }

      @pedals[Int(pedal)] = level
    }
    :knob(knob, level) => @knobs[knob] = level
    :bend(bend) => @bend = bend
    :pressure(level) => @pressure = level
    :program(_) => {
      bank = [u8(0), 32].filter_map(knob => some(Action.knob(knob, try @knobs.get(knob))))
      @sound = bank + [event.action]
    }
  }

  if not @is_engaged(:sustain) {
    @ringing = @ringing.intersection(@held.union(@caught_by_sostenuto))
  }
}

// A packet, and the keyboard as it was just after sending it.
data Snapshot { packet: List<u8>, played: List<Event>, keyboard: Piano }

data Rehearsal {
  out: Link,
  back: Link,
  session: u32 = 0,
  sender: Sender = Sender(0),
  delay_limit: Duration? = none,
  receiver: Receiver = Receiver(limit),
  keyboard: Piano,
  synthesizer: Piano,
  sent: List<Snapshot> = [],
  processed: Size = 0,
  arrived_at: Moment = Moment.epoch(),
  repairs: Size = 0,
  // Keep-alives would hide a heartbeat that's missing, so most tests go without the timers.
  has_timers: Bool = false,
  now: Moment = Moment.epoch(),
}

fn Rehearsal.new(edit rng: random.Rng) -> Rehearsal {
  piano = Piano { channel: channels[rng.below(channels.size)] }
  Rehearsal {
    out: Link(bad, rng.next()),
    back: Link(bad, rng.next()),
    keyboard: piano,
    synthesizer: piano,
  }
}

fn Rehearsal.tick(edit self, played: [Event]) {
  @now += 2ms
  keeps_alive = @has_timers and @sender.needs_keep_alive(@now)
  if not played.is_empty() or @sender.needs_heartbeat() or keeps_alive {
    var packet = List<u8>()
    @sender.send(played, @now, edit packet)
    for event in played { @keyboard.play(event, @now) }
    @out.send(packet, @now)
    @sent.push(Snapshot { packet, played, keyboard: @keyboard })
  }

  while @out.next(@now) is some(packet) {
    @receive(packet)
    @send_confirmation()
  }

  if @has_timers { @check_timeout() }
  if @now.ms() % 100 == 0 { @send_confirmation() }
  while @back.next(@now) is some(message) {
    @sender.confirm(message) catch :bad_checksum {}
  }
}

fn Rehearsal.check_timeout(edit self) {
  var sounds = List<Event>()
  @receiver.check_timeout(@now, edit sounds)
  for event in sounds { @synthesizer.play(event, @now) }
  if @now - @arrived_at > 1s { expect @synthesizer.is_at_rest() } else { expect sounds.is_empty() }
}

fn Rehearsal.send_confirmation(edit self) {
  var message = List<u8>()
  @receiver.write_confirmation(edit message)
  @back.send(message, @now)
}

fn Rehearsal.receive(edit self, packet: [u8]) {
  var sounds = List<Event>()
  outcome = @receiver.receive(packet, @now, edit sounds) catch :bad_checksum {
    expect sounds.is_empty() and not @sent.any(sent => sent.packet == packet)
    return
  }

  index = @sent.find_last_where(sent => sent.packet == packet) else panic("damage got through")
  expect (outcome is :stale | :earlier_session) == (index < @processed)
  if outcome is :stale | :earlier_session {
    expect sounds.is_empty()
    return
  }

  @processed = index + 1
  @arrived_at = @now
  sent = copy @sent[index]
  for event in sounds {
    if event.channel != @keyboard.channel { continue }
    if event.action is :press(note, _) and not sent.played.has(event) {
      expect @now - sent.keyboard.pressed_at[note] <= limit
    }

    if event.action is :press(note, _) and @delay_limit is some(delay_limit) {
      expect @now - sent.keyboard.pressed_at[note] <= max(limit, delay_limit)
    }

    @synthesizer.play(event, @now)
  }

  if outcome == :needs_whole_state {
    expect sounds.all(
      event => event.action is :release(_) | :pedal(_, 0) | :bend(8192) | :pressure(0)
    )
    @expect_nothing_stuck(sent.keyboard)
    return
  }

  @expect_match(sent.keyboard)
  if outcome == :repaired { @repairs += 1 }
}

fn Rehearsal.expect_nothing_stuck(self, keyboard: Piano) {
  expect keyboard.held.has_all(@synthesizer.held)
  expect keyboard.ringing.has_all(@synthesizer.ringing)
}

fn Rehearsal.expect_match(self, keyboard: Piano) {
  @expect_nothing_stuck(keyboard)
  expect @synthesizer.pedals == keyboard.pedals
  expect @synthesizer.bend == keyboard.bend and @synthesizer.pressure == keyboard.pressure
  expect keyboard.sound.all(action => @synthesizer.sound.has(action))
  expect keyboard.knobs.all((knob, level) => @synthesizer.knobs.get(knob) == level)
}

type Mishap = keyboard_restarts | synthesizer_restarts | receiver_restarts | silenced

fn Rehearsal.suffer(edit self, mishap: Mishap) {
  match mishap {
    :keyboard_restarts => {
      @session += 1
      @sender = Sender(@session)
      @keyboard = Piano { channel: @keyboard.channel }
    }
    :synthesizer_restarts => {
      @receiver = Receiver(limit, delay_limit: @delay_limit)
      @synthesizer = Piano { channel: @keyboard.channel }
      @processed = 0
    }
    :receiver_restarts => {
      @receiver = Receiver(limit, delay_limit: @delay_limit)
      @processed = 0
      var sounds = List<Event>()
      @receiver.full_reset(edit sounds)
      for event in sounds { @synthesizer.play(event, @now) }
      expect @synthesizer.is_at_rest()
    }
    :silenced => {
      var sounds = List<Event>()
      @receiver.silence(edit sounds)
      for event in sounds { @synthesizer.play(event, @now) }
      expect @synthesizer.ringing.is_empty()
    }
  }
}

fn improvise(edit rng: random.Rng) -> List<Event> {
  var played = List<Event>()
  for channel in channels {
    for _ in 0..rng.below(3) { played.push(Event(channel, random_action(edit rng))) }
  }

  rng.shuffle(edit played)
  played
}

fn random_action(edit rng: random.Rng) -> Action {
  note = u8(60 + rng.below(8))
  level = u8(rng.below(128))
  match rng.below(10) {
    0 | 1 => :press(note, max(level, 1))
    2 | 3 => :release(note)
    4 => :pedal(Pedal.all[rng.below(3)], level)
    5 => :bend(u16(rng.below(16_384)))
    6 => :pressure(level)
    7 => :knob(u8(32 * rng.below(2)), level % 3)
    8 => :program(level % 3)
    else => :knob(note, level)
  }
}

const bad = Conditions {
  loss: 0.2,
  burst: 0.6,
  duplication: 0.2,
  damage: 0.05,
  delay: 2ms,
  jitter: 20ms,
}

test "nothing sticks, and the link goes quiet when the playing stops" (seed: u64) {
  has_mishaps = each(false, true)
  var rng = random.new(seed)
  var rehearsal = Rehearsal(edit rng)
  for _ in 0..300 {
    if has_mishaps and rng.chance(0.02) { rehearsal.suffer(Mishap.all[rng.below(Mishap.all.size)]) }
    rehearsal.tick(improvise(edit rng))
  }

  rehearsal.tick([Event(rehearsal.keyboard.channel, :release(60))])
  for _ in 0..1000 { rehearsal.tick([]) }
  expect not rehearsal.sender.needs_heartbeat() and rehearsal.repairs > 0
  rehearsal.expect_match(rehearsal.keyboard)
}

test "nothing sticks when old packets turn up after the link has gone quiet" (seed: u64) {
  var rng = random.new(seed)
  var rehearsal = Rehearsal(edit rng)
  for _ in 0..4 {
    for _ in 0..10 { rehearsal.tick(improvise(edit rng)) }

    for _ in 0..200 { rehearsal.tick([]) }

    rehearsal.suffer(Mishap.all[rng.below(Mishap.all.size)])
    for _ in 0..3 {
      rehearsal.out.send(rehearsal.sent[rng.below(rehearsal.sent.size)].packet, rehearsal.now)
    }

    for _ in 0..3000 { rehearsal.tick([]) }
    expect not rehearsal.sender.needs_heartbeat()
    rehearsal.expect_match(rehearsal.keyboard)
  }
}

test "nothing sounds on through an outage, and the pedals come back after it" (seed: u64) {
  var rng = random.new(seed)
  var rehearsal = Rehearsal { ..Rehearsal(edit rng), has_timers: true }
  for _ in 0..2 {
    for _ in 0..30 {
      if rng.chance(0.02) { rehearsal.suffer(Mishap.all[rng.below(Mishap.all.size)]) }
      rehearsal.tick(improvise(edit rng))
    }

    for _ in 0..rng.below(700) { rehearsal.tick([]) }

    rehearsal.out.conditions = Conditions { loss: 1.0 }
    for _ in 0..550 { rehearsal.tick([]) }
    expect rehearsal.synthesizer.is_at_rest()

    rehearsal.out.conditions = Conditions {}
    for _ in 0..1000 { rehearsal.tick([]) }
    rehearsal.expect_match(rehearsal.keyboard)
    rehearsal.out.conditions = bad
  }
}

test "with both limits, a radio that stalls starts no note late, and sticks none" (seed: u64) {
  delay_limit = each(limit / 2, limit * 2)
  var rng = random.new(seed)
  var rehearsal = Rehearsal {
    ..Rehearsal(edit rng),
    delay_limit,
    receiver: Receiver(limit, delay_limit: delay_limit),
  }

  for tick in 0..300 {
    // Every 200 ms, it holds all that it's given for 100 ms.
    rehearsal.out.conditions.delay = max(50 - tick % 100, 1) * 2ms
    if rng.chance(0.02) { rehearsal.suffer(Mishap.all[rng.below(Mishap.all.size)]) }
    rehearsal.tick(improvise(edit rng))
  }

  for _ in 0..1000 { rehearsal.tick([]) }
  rehearsal.expect_match(rehearsal.keyboard)
}
