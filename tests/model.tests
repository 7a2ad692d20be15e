// Compares the package with a plain version that needs no journal, since it can read the lost
// packets themselves.

import notewire { Bend, Action, Channel, Event, Knob, Level, Note, Pedal, Program, Receiver, Shift }
import random
import ./rig { Rig, on }

const limit = 30ms

// What one packet plays on a channel, and when it was sent.
data Batch { played: List<Action>, at: Moment }

// Each channel has a model of its own, which never learns what's played on another.
data Model {
  sent: List<Batch> = [],
  processed: Size = 0,
  // Everything that the synthesizer has been told.
  heard: List<Action> = [],
}

fn key_of(event: Action) -> Note? {
  if event is :press(note, _) | :release(note) { note } else { none }
}

fn is_held(events: [Action], note: Note) -> Bool {
  events.last_where(event => key_of(event) == note) is some(:press(_, _))
}

fn knob_levels(events: [Action], knob: Knob) -> List<Level> {
  events.filter_map(event => if event is :knob(k, level) and k == knob { level } else { none })
}

fn pedal_levels(events: [Action], pedal: Pedal) -> List<Level> {
  events.filter_map(event => if event is :pedal(p, level) and p == pedal { level } else { none })
}

fn last_bend(events: [Action]) -> Bend? {
  events.filter_map(event => if event is :bend(bend) { bend } else { none }).last()
}

fn last_pressure(events: [Action]) -> Level? {
  events.filter_map(event => if event is :pressure(level) { level } else { none }).last()
}

// The last program, and each bank knob that had been turned before it, with its level then.
fn last_sound(events: [Action]) -> (Program, List<(Knob, Level)>)? {
  at = try events.find_last_where(event => event is :program(_))
  :program(program) = events[at] else panic("it was just found")
  (
    program,
    [Knob(0), 32].filter_map(knob => some((knob, try knob_levels(events[..at], knob).last()))),
  )
}

// Returns what the synthesizer is told before this packet's own events.
fn Model.catch_up(edit self, index: Size, now: Moment) -> List<Action> {
  start = @heard.size
  @correct(copy @sent[@processed..index], copy @sent[index].played, @sent[index].at, now)
  @processed = index + 1
  copy @heard[start..]
}

fn Model.play(edit self, event: Action, is_late: Bool) -> List<Action> {
  start = @heard.size
  if key_of(event) is some(note) and is_held(@heard, note) { @heard.push(:release(note)) }
  is_skipped = is_late and event is :press(_, _)
  if event is not :release(_) and not is_skipped { @heard.push(event) }
  copy @heard[start..]
}

fn Model.correct(edit self, lost: [Batch], own: [Action], reported_at: Moment, now: Moment) {
  missed = lost.flat_map(sent => sent.played)
  var notes = missed.filter_map(key_of).sorted()
  notes.dedup()
  for note in notes {
    if is_held(@heard, note) { @heard.push(:release(note)) }
  }

  so_far = @sent[..@processed].flat_map(sent => sent.played) + missed
  if last_sound(so_far) is some((program, bank)) {
    is_set = last_sound(@heard) is some((has, has_bank))
      and has == program
      and bank.all(turn => has_bank.has(turn))
    if not is_set {
      for (knob, level) in bank {
        if knob_levels(@heard, knob).last() != level { @heard.push(:knob(knob, level)) }
      }

      @heard.push(:program(program))
    }
  }

  for knob in missed.filter_map(event => if event is :knob(k, _) { k } else { none }).sorted() {
    if knob_levels(missed, knob).last() is some(level)
        and knob_levels(@heard, knob).last() != level {
      @heard.push(:knob(knob, level))
    }
  }

  for pedal in [Pedal.sustain, :sostenuto] {
    levels = pedal_levels(missed, pedal)
    level = levels.last() else continue
    if (pedal_levels(@heard, pedal).last() else 0) >= 64 and levels.any(each => each < 64) {
      @heard.push(:pedal(pedal, if level < 64 { level } else { 0 }))
    }
  }

  for pedal in Pedal.all {
    level = pedal_levels(missed, pedal).last() else continue
    if (pedal_levels(@heard, pedal).last() else 0) != level { @heard.push(:pedal(pedal, level)) }
  }

  if last_bend(missed) is some(bend) and (last_bend(@heard) else 8192) != bend {
    @heard.push(:bend(bend))
  }

  if last_pressure(missed) is some(level) and (last_pressure(@heard) else 0) != level {
    @heard.push(:pressure(level))
  }

  for note in notes {
    if own.any(event => key_of(event) == note) { continue }
    sent = lost.last_where(each => each.played.any(event => key_of(event) == note)) else continue
    event = sent.played.last_where(each => key_of(each) == note) else continue
    is_in_time = sent.at <= reported_at <= sent.at + limit and now <= sent.at + limit
    if event is :press(_, _) and is_in_time { @heard.push(event) }
  }
}

// The sender's shifts, and each note that's sounding with the key that started it.
data Shifts { of: Map<Channel, Int> = Map(), sounding: List<Sounding> = [] }

data Sounding { channel: Channel, key: Note, note: Note }

fn Shifts.apply(edit self, event: Event) -> List<Event> {
  channel = event.channel
  key = key_of(event.action) else return [event]
  landing = Note.of(key + (@of.get(channel) else 0))
  own = @sounding.first_where(each => each.channel == channel and each.key == key)?.note
  if event.action is :press(_, velocity) {
    note = landing else return []
    @sounding.retain(each => each.channel != channel or each.key != key and each.note != note)
    @sounding.push(Sounding { channel, key, note })
    ended = if own is some(earlier) and earlier != note {
      on(channel, [:release(earlier)])
    } else {
      []
    }

    return ended + [Event(channel, :press(note, velocity))]
  }

  note = own else landing else return []
  if own is none and @sounding.any(each => each.channel == channel and each.note == note) {
    return []
  }

  @sounding.retain(each => each.channel != channel or each.note != note)
  [Event(channel, :release(note))]
}

table Part | channel: Channel {
  first    | 1
  second   | 2
  last     | 16
}

data Models {
  delay_limit: Duration?,
  sent: List<(List<Event>, Moment)> = [],
  processed: Size = 0,
  channels: Map<Channel, Model> = Map.of(Part.all, each => (each.channel, Model {})),
}

fn Models.send(edit self, played: [Event], at: Moment) {
  @sent.push((played, at))
  for channel, edit model in @channels {
    own = played.filter(event => event.channel == channel)
    model.sent.push(Batch { played: own.map(event => event.action), at })
  }
}

fn Models.receive(edit self, index: Size, now: Moment) -> List<Event> {
  if index < @processed { return [] }
  @processed = index + 1
  var heard = List<Event>()
  for channel, edit model in @channels { heard.append(on(channel, model.catch_up(index, now))) }

  (played, at) = @sent[index]
  is_late = @delay_limit is some(most) and now - at > most
  for event in played {
    edit model = @channels.get(event.channel) else panic("only these are played")
    heard.append(on(event.channel, model.play(event.action, is_late)))
  }

  heard
}

// There are only a few of each, so that steps often touch the same one. They're at the ends of a
// bitmap's two words, and on each side of a pedal's half way.
table Few    | value: u8 {
  lowest     | 0
  below_half | 63
  half       | 64
  highest    | 127
}

// A semitone puts a key on its neighbor's note, or off the end.
table Interval | shift: Shift {
  down         | -1
  level        | 0
  up           | 1
  furthest     | 48
}

type Move =
  | press(Few, Few)
  | release(Few)
  | pedal(Pedal, Few)
  | knob(Few, Few)
  | bend(Few)
  | pressure(Few)
  | bank(Bool, Few)
  | program(Bool)

type Moves = List<(Part, Move)> where it.size <= 4

// A number picks a message, counting back from the newest. Those that aren't picked are lost.
type Step =
  | send(Moves)
  | deliver(u8)
  | write_confirmation
  | deliver_confirmation(u8)
  | wait
  | set_clock_back
  | set_shift(Part, Interval)

fn Move.action(self) -> Action {
  match self {
    :press(note, velocity) => :press(note.value, max(velocity.value, 1))
    :release(note) => :release(note.value)
    :pedal(pedal, level) => :pedal(pedal, level.value)
    :knob(knob, level) => :knob(knob.value, level.value)
    :bend(bend) => :bend(u16(bend.value) * 128)
    :pressure(level) => :pressure(level.value)
    :bank(is_fine, level) => :knob(if is_fine { 32 } else { 0 }, level.value)
    :program(is_last) => :program(if is_last { 127 } else { 0 })
  }
}

fn check_steps(steps: [Step]) {
  // Moves meet more often if they're all on one channel.
  is_split = each(false, true)
  delay_limit = each(none, some(limit - 15ms), some(limit + 15ms))
  var rig = Rig { receiver: Receiver(limit, delay_limit: delay_limit) }
  var model = Models { delay_limit }, shifts = Shifts {}
  var packets = List<List<u8>>(), confirmations = List<List<u8>>()
  for step in steps {
    match step {
      :send(moves) => {
        played = moves.map(
          ((which, move)) => Event(if is_split { which.channel } else { 1 }, move.action())
        )
        packets.push(rig.send_events(played))
        var shifted = List<Event>()
        for event in played { shifted.append(shifts.apply(event)) }
        model.send(shifted, rig.now)
      }
      :deliver(pick) => if not packets.is_empty() {
        index = packets.size - 1 - Int(pick) % packets.size
        outcome = rig.receive(packets[index])
        expect (outcome == :stale) == (index < model.processed)
        expect (outcome == :in_order) == (index == model.processed)
        expect rig.heard == model.receive(index, rig.now)
      }
      :write_confirmation => confirmations.push(rig.confirmation())
      :deliver_confirmation(pick) => if not confirmations.is_empty() {
        rig.sender.confirm(confirmations[confirmations.size - 1 - Int(pick) % confirmations.size])
      }
      :wait => rig.now += 15ms
      :set_clock_back => rig.now -= 30ms
      :set_shift(which, interval) => {
        channel = if is_split { which.channel } else { 1 }
        rig.sender.set_shift(channel, interval.shift)
        shifts.of[channel] = interval.shift
      }
    }
  }
}

test "the synthesizer is told just what the plain version tells it" (steps: List<Step>) {
  check_steps(steps)
}

// Generated lists are mostly too short for a confirmation, a gap and a repair to meet.
test "the synthesizer matches the plain version's over long runs" (seed: u64) {
  var rng = random.new(seed)
  check_steps(List.filled_by(200, _ => random_step(edit rng)))
}

test "the synthesizer matches the plain version's while the shifts keep changing" (seed: u64) {
  var rng = random.new(seed)
  check_steps(List.filled_by(200, _ => if rng.chance(0.1) {
    Step.set_shift(Part.all[rng.below(3)], Interval.all[rng.below(4)])
  } else {
    random_step(edit rng)
  }))
}

fn random_step(edit rng: random.Rng) -> Step {
  match rng.below(8) {
    0 | 1 | 2 =>
      :send(List.filled_by(rng.below(4), _ => (Part.all[rng.below(3)], random_move(edit rng))))
    3 | 4 => :deliver(u8(rng.below(3)))
    5 => :write_confirmation
    6 => :deliver_confirmation(u8(rng.below(3)))
    else => if rng.chance(0.2) { :set_clock_back } else { :wait }
  }
}

fn random_move(edit rng: random.Rng) -> Move {
  which = Few.all[rng.below(4)]
  level = Few.all[rng.below(4)]
  match rng.below(8) {
    0 => :press(which, level)
    1 => :release(which)
    2 => :pedal(Pedal.all[rng.below(3)], level)
    3 => :bend(level)
    4 => :pressure(level)
    5 => :bank(rng.chance(0.5), level)
    6 => :program(rng.chance(0.5))
    else => :knob(which, level)
  }
}
