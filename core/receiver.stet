// The synthesizer's end of the link.

import ./bitmap { Bitmap }
import ./confirmation { Confirmation }
import ./events { Action, Bend, Channel, Event, Knob, Level, Note, Pedal, Program }
import ./frame { Damaged }
import ./journal { Journal }
import ./journals { Journals, journal_of }
import ./packet { Contents, Header, Packet, Sequence, Session }
import ./panel { Panel, starts_no_note }
import ./panels { Panels, tells_all }
import ./progress { Progress }
import ./repair { Gap, may_give }
import ./score {
  Control, Selection, last_action, level_after, notes_come_last, rest_of, selection_after,
  starts_a_note,
}

pub type Outcome =
  // The packet was the next one, and its events were played.
  | in_order
  // Packets were missed. Any corrections were played, and then this one's events.
  | repaired
  // It was a duplicate, or a newer one had overtaken it. Nothing was played.
  | stale
  // It's from a sender that a later session has replaced. Nothing was played.
  | earlier_session
  // This receiver is new or has been silenced, and needs more than the packet's journal has. The
  // sounds only end whatever was held. Its next confirmation asks the sender for the rest.
  | needs_whole_state

pub type Receiver {
  lateness_limit: Duration,
  timeout: Duration,
  delay_limit: Duration?,
  // The latest session that it has heard, and when that session's newest packet arrived.
  progress: Progress = Progress { session: 0 },
  arrived_at: Moment = Moment.epoch(),
  needs_whole_state: Bool = false,
  panels: Panels = Panels {},
}
  claim @progress.last_played == @progress.last_arrived
    or @progress.last_played < @progress.last_arrived and @needs_whole_state
  // Other claims read the limits from here, so they have to stay as the caller gave them.
  claim every method {
    @lateness_limit == old @lateness_limit
      and @timeout == old @timeout
      and @delay_limit == old @delay_limit
  }

// A missed note is started only if it was pressed at most `lateness_limit` ago. `timeout` is how
// long `check_timeout` waits for a packet. It should be long enough for several keep-alives, which
// come every 100 ms. A packet that takes longer than `delay_limit` to arrive starts none of its own
// notes. There's none by default, since it would mute a receiver whose clock is ahead.
pub fn Receiver.new(
  lateness_limit: Duration = 40ms,
  timeout: Duration = 1s,
  delay_limit: Duration? = none,
) -> Receiver {
  claim limit_of(result) == lateness_limit and timeout_of(result) == timeout
  claim delay_limit_of(result) == delay_limit

  Receiver { lateness_limit, timeout, delay_limit }
}

pub fn Receiver.is_held(self, channel: Channel, note: Note) -> Bool {
  @panels.on(channel).held.has(note)
}

pub fn Receiver.pedal(self, channel: Channel, pedal: Pedal) -> Level {
  @panels.on(channel).pedal(pedal)
}

pub fn Receiver.bend(self, channel: Channel) -> Bend { @panels.on(channel).bend }
pub fn Receiver.pressure(self, channel: Channel) -> Level { @panels.on(channel).pressure }

// Returns none until the knob has been turned.
pub fn Receiver.knob(self, channel: Channel, knob: Knob) -> Level? {
  @panels.on(channel).knob(knob)
}

// Returns none until one has been chosen.
pub fn Receiver.program(self, channel: Channel) -> Program? { @panels.on(channel).patch?.program }

// Replaces what's in `sounds` with the events to give the synthesizer, in order. A list that's
// passed again keeps its memory. `now` has to be on the same clock as the sender's times.
pub fn Receiver.receive(edit self, message: [u8], now: Moment, edit sounds: List<Event>) -> Outcome
    fails Damaged {
  claim never panics

  // A damaged packet, a duplicate and one that was overtaken make no sound, and change nothing.
  claim if fails or result is :stale | :earlier_session {
    sounds.is_empty() and identical(self, old self)
  }

  claim if succeeds {
    (result is :stale | :earlier_session) == (old self).has_passed(packet.read(message).header)
  }

  // A note is only started if it's one of the packet's own events, or is in time.
  claim if succeeds {
    every sound in sounds {
      if sound.action is :press(note, _) and not packet.read(message).has_event(sound) {
        result is :repaired
          and now - packet.read(message).journals().of(sound.channel).strikes[note].at
            <= @lateness_limit
      }
    }
  }

  // A packet that has arrived counts as a duplicate from then on, even if it wasn't played.
  claim if succeeds { @has_passed(packet.read(message).header) }
  claim every header: Header {
    if (old self).has_passed(header) { @has_passed(header) }
  }

  // The sounds bring the synthesizer to just the state that's recorded here.
  claim @panels.follows(old @panels, sounds)

  // Whatever a sender writes is accepted, and has just the effect that the specs below give it.
  claim every sent: Contents {
    if sent.is_written_in(message) { succeeds and result == outcome_of(old self, sent.header) }
  }

  claim every sent: Contents {
    if sent.is_written_in(message) and succeeds and result is :in_order | :repaired {
      has_played(old self, sent, now, self, sounds) and notes_come_last(sounds, sent.played)
    }
  }

  claim every sent: Contents {
    if sent.is_written_in(message) and succeeds and result is :needs_whole_state {
      has_dropped(old self, sent, now, self, sounds)
    }
  }

  sounds.clear()

  // Each step below keeps this true. Starting from it makes the proof much quicker.
  prove @panels.follows(old @panels, sounds)
  arrived = packet.read(message)
  header = arrived.header
  outcome = @outcome_for(header)
  if outcome is :stale | :earlier_session { return outcome }

  // A journal that's malformed has to be found before anything changes.
  missed = if outcome == :repaired { some(arrived.journals()) } else { none }
  if header.session > @progress.session { @start_session(header.session, edit sounds) }
  if missed is some(changes) { @repair(arrived, changes, now, edit sounds) }

  is_late = @delay_limit is some(limit) and now - header.sent_at > limit
  if outcome == :needs_whole_state {
    @drop_events(arrived, is_late, edit sounds)
  } else {
    play_events(edit @panels, arrived, is_late, edit sounds)
  }

  @note_arrival(header, now, was_played: outcome != :needs_whole_state)
  outcome
}

// Decides what becomes of a packet.
fn Receiver.outcome_for(self, header: Header) -> Outcome {
  claim result == outcome_of(self, header)

  if header.session < @progress.session { return :earlier_session }
  is_new_session = header.session > @progress.session
  if not is_new_session and header.sequence <= @progress.last_arrived { return :stale }

  // The journal has to cover everything after this packet.
  up_to_date_at = if is_new_session or @needs_whole_state { 0 } else { @progress.last_played }
  if header.checkpoint > up_to_date_at { return :needs_whole_state }
  if header.sequence == up_to_date_at + 1 and not @needs_whole_state {
    :in_order
  } else {
    :repaired
  }
}

fn Receiver.start_session(edit self, session: Session, edit sounds: List<Event>) {
  @panels.silence(edit sounds)
  @progress = Progress { session }
}

// Anything may have been let go in the packets that the journal no longer covers.
inline fn Receiver.drop_events(
  edit self,
  arrived: Packet,
  is_late: Bool,
  edit sounds: List<Event>,
) {
  @panels.silence(edit sounds)
  if is_late { @progress.skipped.add(arrived) }
}

inline fn Receiver.note_arrival(edit self, header: Header, now: Moment, was_played: Bool) {
  proved require header.sequence > @progress.last_arrived

  @progress.last_arrived = header.sequence
  if was_played { @progress.last_played = header.sequence }
  @arrived_at = now
  @needs_whole_state = not was_played
}

fn Receiver.repair(
  edit self,
  arrived: Packet,
  changes: Journals,
  now: Moment,
  edit sounds: List<Event>,
) {
  proved require arrived.header.session == @progress.session
  claim self == Receiver { ..old self, panels: @panels }
  claim every sent: Contents, channel: Channel {
    if arrived.has(sent) and changes.say_same_as(sent.journals) {
      has_caught_up(
        (old @panels).on(channel),
        sent,
        channel,
        gap_on(old self, channel, arrived.header, now),
        @panels.on(channel),
      )
    }
  }

  claim every sound in sounds {
    (old sounds).has(sound)
      or may_give(
        sound,
        changes.of(sound.channel),
        gap_on(old self, sound.channel, arrived.header, now),
      )
  }

  claim tells_all(old @panels, old sounds, @panels, sounds)
  claim if starts_no_note([], old sounds) { notes_come_last(sounds, []) }

  for i in 0..changes.count() {
    invariant if starts_no_note([], old sounds) {
      notes_come_last(sounds, [])
        and every other: Channel { other <= i or not starts_a_note(sounds, other) }
    }

    invariant every sent: Contents, done: Channel {
      if done <= i and arrived.has(sent) and changes.say_same_as(sent.journals) {
        has_caught_up(
          (old @panels).on(done),
          sent,
          done,
          gap_on(old self, done, arrived.header, now),
          @panels.on(done),
        )
      }
    }

    invariant every other: Channel { other <= i or @panels.on(other) == (old @panels).on(other) }

    channel = u8(i + 1)
    @repair_channel(channel, arrived, changes.on(channel), now, edit sounds)
  }
}

fn Receiver.repair_channel(
  edit self,
  channel: Channel,
  arrived: Packet,
  journal: Journal,
  now: Moment,
  edit sounds: List<Event>,
) {
  proved require arrived.header.session == @progress.session
  spec plain = gap_on(old self, channel, arrived.header, now)
  claim self == Receiver { ..old self, panels: @panels }
  claim every other: Channel {
    other == channel or @panels.on(other) == (old @panels).on(other)
  }

  claim every sent: Contents {
    if arrived.has(sent) and journal.says_same_as(journal_of(sent.journals, channel)) {
      has_caught_up((old @panels).on(channel), sent, channel, plain, @panels.on(channel))
    }
  }

  claim every sound in sounds {
    if sound.action is :press(_, _) {
      (old sounds).has(sound) or sound.channel == channel and may_give(sound, journal, plain)
    }
  }

  claim tells_all(old @panels, old sounds, @panels, sounds)
  claim if notes_come_last(old sounds, []) and not starts_a_note(old sounds, channel) {
    notes_come_last(sounds, [])
  }

  gap = Gap {
    last_played: @progress.last_played,
    superseded: arrived.keys(channel),
    skipped_in: @progress.skipped.on(channel),
    sent_at: arrived.header.sent_at,
    // A packet can't arrive before it's sent, so a slow clock here mustn't make notes younger.
    now: max(now, arrived.header.sent_at),
    lateness_limit: @lateness_limit,
  }

  repair.repair(edit @panels.on(channel), channel, journal, gap, edit sounds)
}

fn play_events(edit panels: Panels, arrived: Packet, is_late: Bool, edit sounds: List<Event>) {
  claim every sent: Contents {
    if arrived.has(sent) { has_played_own(old panels, sent.played, is_late, panels) }
  }

  claim every sound in sounds {
    sound.action is :release(_) or arrived.has_event(sound) or (old sounds).has(sound)
  }

  claim every sent: Contents {
    if arrived.has(sent) and notes_come_last(old sounds, []) {
      notes_come_last(sounds, sent.played)
    }
  }

  claim if is_late { starts_no_note(old sounds, sounds) }
  claim tells_all(old panels, old sounds, panels, sounds)

  for i in 0..arrived.event_count() {
    invariant every sent: Contents {
      if arrived.has(sent) {
        has_played_own(old panels, sent.played[..i], is_late, panels)
      }
    }

    // A press that's too late to start a note still ends the one that its key was playing.
    Event { channel, action } = arrived.event(i)
    played = if is_late and action is :press(note, _) { Action.release(note) } else { action }
    panels.on(channel).play(channel, played, edit sounds)
  }
}

// Replaces what's in `out` with a message for `Sender.confirm`. Send one after each packet, even a
// stale one, or less often in return for larger journals. Also send one every 100 ms or so while
// nothing arrives: a sender that has gone quiet has no other way to learn of a restart here.
pub fn Receiver.write_confirmation(self, edit out: List<u8>) {
  claim out == confirmation_of(self).bytes()

  sequence = if @needs_whole_state { 0 } else { @progress.last_arrived }
  Confirmation { session: @progress.session, sequence }.write(edit out)
}

// Replaces what's in `sounds` with the events that release every key, lift every pedal, center the
// bend and end the pressure. It's for a link that has gone dead, where no packet will come to do
// that. If the link comes back, the others are restored, but the notes that this ended stay ended.
pub fn Receiver.silence(edit self, edit sounds: List<Event>) {
  claim @panels.follows(old @panels, sounds)

  sounds.clear()
  @panels.silence(edit sounds)
  @needs_whole_state = true
}

// Does what `silence` does, but whatever it believes is down, it lets go of every key, pedal, bend
// and pressure. Call it whenever a receiver starts, since the synthesizer may still have what an
// earlier one left down. Its 2,128 events take about 2 s on a MIDI cable.
pub fn Receiver.full_reset(edit self, edit sounds: List<Event>) {
  claim @panels.follows(old @panels, sounds)
  claim score.lets_go_of_everything(sounds)

  @panels.full_reset(edit sounds)
  @needs_whole_state = true
}

// Call this every few milliseconds, and play `sounds`. If anything is down, and no newer
// packet has arrived for longer than the timeout, it does what `silence` does. Otherwise it empties
// `sounds` and changes nothing, since a keyboard at rest has no need to send.
pub fn Receiver.check_timeout(edit self, now: Moment, edit sounds: List<Event>) {
  claim @panels.follows(old @panels, sounds)

  if now - @arrived_at > @timeout and @panels.has_any_down() {
    @silence(edit sounds)
  } else {
    sounds.clear()
  }
}

// Whether this packet, or one that was sent after it, has arrived.
spec fn Receiver.has_passed(self, header: Header) -> Bool {
  header.session < @progress.session
    or header.session == @progress.session and header.sequence <= @progress.last_arrived
}

// ## For proofs
// These aren't methods, so that they stay out of the package's interface.

pub spec fn panels_of(receiver: Receiver) -> Panels { receiver.panels }
pub spec fn limit_of(receiver: Receiver) -> Duration { receiver.lateness_limit }
pub spec fn delay_limit_of(receiver: Receiver) -> Duration? { receiver.delay_limit }
pub spec fn timeout_of(receiver: Receiver) -> Duration { receiver.timeout }
pub spec fn arrival_of(receiver: Receiver) -> Moment { receiver.arrived_at }
pub spec fn last_played_of(receiver: Receiver) -> Sequence { receiver.progress.last_played }

pub spec fn skipped_of(receiver: Receiver, channel: Channel, note: Note) -> Sequence {
  receiver.progress.skipped.on(channel)[note]
}

pub spec fn wants_whole_state(receiver: Receiver) -> Bool { receiver.needs_whole_state }

// Whether it's `before` with nothing down, and in need of the whole state.
pub spec fn is_silenced(receiver: Receiver, before: Receiver) -> Bool {
  receiver == Receiver { ..before, needs_whole_state: true, panels: receiver.panels }
    and receiver.panels.is_silenced(before.panels)
}

// The newest packet that has arrived.
pub spec fn newest_of(receiver: Receiver) -> Confirmation {
  Confirmation { session: receiver.progress.session, sequence: receiver.progress.last_arrived }
}

pub spec fn confirmation_of(receiver: Receiver) -> Confirmation {
  newest = newest_of(receiver)
  if receiver.needs_whole_state { Confirmation { ..newest, sequence: 0 } } else { newest }
}

// What the receiver knows of this packet's session.
spec fn progress_in(receiver: Receiver, header: Header) -> Progress {
  session = header.session
  if session == receiver.progress.session { receiver.progress } else { Progress { session } }
}

pub spec fn last_played_by(receiver: Receiver, header: Header) -> Sequence {
  progress_in(receiver, header).last_played
}

spec fn arrives_late(receiver: Receiver, header: Header, now: Moment) -> Bool {
  receiver.delay_limit is some(limit) and now - header.sent_at > limit
}

pub spec fn outcome_of(receiver: Receiver, header: Header) -> Outcome {
  last_played = last_played_by(receiver, header)
  if header.session < receiver.progress.session { return :earlier_session }
  if receiver.has_passed(header) { return :stale }
  if receiver.needs_whole_state {
    return if header.checkpoint == 0 { :repaired } else { :needs_whole_state }
  }

  if header.checkpoint > last_played { return :needs_whole_state }
  if header.sequence == last_played + 1 { :in_order } else { :repaired }
}

// Whether `after` and `sounds` are what comes of playing the packet.
pub spec fn has_played(
  before: Receiver,
  sent: Contents,
  now: Moment,
  after: Receiver,
  sounds: [Event],
) -> Bool {
  is_late = arrives_late(before, sent.header, now)
  known = progress_in(before, sent.header)
  sequence = sent.header.sequence
  after == Receiver {
    ..before,
    progress: Progress { ..known, last_arrived: sequence, last_played: sequence },
    arrived_at: now,
    needs_whole_state: false,
    panels: after.panels,
  }
    and (every channel: Channel, control: Control {
      after.panels.on(channel).level(control) == level_after_own(
        sent.played,
        is_late,
        channel,
        control,
        caught_up(before, sent, now, channel, control),
      )
    })
    and (every channel: Channel {
      after.panels.on(channel).selection()
        == selection_after(sent.played, channel, caught_up_selection(before, sent, channel))
    })
    and every sound in sounds {
      if sound.action is :press(note, velocity) and (is_late or not sent.played.has(sound)) {
        journal = journal_of(sent.journals, sound.channel)
        strike = journal.strikes[note]
        journal.pressed.has(note)
          and strike.packet > known.last_played
          and strike.packet > known.skipped.on(sound.channel)[note]
          and strike.velocity == velocity
          and strike.at <= sent.header.sent_at
          and now - strike.at <= before.lateness_limit
      }
    }
}

// Whether `after` and `sounds` are what comes of a packet that needs the whole state.
pub spec fn has_dropped(
  before: Receiver,
  sent: Contents,
  now: Moment,
  after: Receiver,
  sounds: [Event],
) -> Bool {
  header = sent.header
  known = progress_in(before, header)
  skipped = after.progress.skipped
  after == Receiver {
    ..before,
    progress: Progress { ..known, last_arrived: header.sequence, skipped },
    arrived_at: now,
    needs_whole_state: true,
    panels: after.panels,
  }
    and after.panels.is_silenced(before.panels)
    and starts_no_note([], sounds)
    and if arrives_late(before, header, now) {
      skipped.adds(sent.played, header.sequence, known.skipped)
    } else {
      skipped == known.skipped
    }
}

spec fn has_played_own(before: Panels, played: [Event], is_late: Bool, after: Panels) -> Bool {
  (every channel: Channel, control: Control {
    after.on(channel).level(control)
      == level_after_own(played, is_late, channel, control, before.on(channel).level(control))
  })
    and every channel: Channel {
      after.on(channel).selection()
        == selection_after(played, channel, before.on(channel).selection())
    }
}

// Where a packet's own events leave a control. If the packet is late, a key that they play is up.
pub spec fn level_after_own(
  played: [Event],
  is_late: Bool,
  channel: Channel,
  control: Control,
  before: Int?,
) -> Int? {
  if is_late and control is :key(_) and last_action(played, channel, control) is not none {
    return 0
  }

  level_after(played, channel, control, before)
}

// A channel's gap, as it bears on the keys that the packet's own events leave alone.
spec fn gap_on(receiver: Receiver, channel: Channel, header: Header, now: Moment) -> Gap {
  known = progress_in(receiver, header)
  Gap {
    last_played: known.last_played,
    superseded: Bitmap(),
    skipped_in: known.skipped.on(channel),
    sent_at: header.sent_at,
    now: max(now, header.sent_at),
    lateness_limit: receiver.lateness_limit,
  }
}

// Whether a channel has been repaired, apart from the keys that the packet's own events play.
spec fn has_caught_up(
  before: Panel,
  sent: Contents,
  channel: Channel,
  gap: Gap,
  after: Panel,
) -> Bool {
  opaque
  journal = journal_of(sent.journals, channel)
  after.selection() == repair.selection_after_repair(before.selection(), journal)
    and every control: Control {
      control is :key(_) and last_action(sent.played, channel, control) is not none
        or after.level(control)
          == repair.level_after_repair(control, before.level(control), before.patch, journal, gap)
    }
}

// Where a control is after any repair, if the packet's own events leave it alone.
pub spec fn caught_up(
  receiver: Receiver,
  sent: Contents,
  now: Moment,
  channel: Channel,
  control: Control,
) -> Int? {
  is_silenced = sent.header.session > receiver.progress.session and rest_of(control) is not none
  before = if is_silenced { rest_of(control) } else { receiver.panels.on(channel).level(control) }
  if outcome_of(receiver, sent.header) == :in_order { return before }

  repair.level_after_repair(
    control,
    before,
    receiver.panels.on(channel).patch,
    journal_of(sent.journals, channel),
    gap_on(receiver, channel, sent.header, now),
  )
}

// The bank and the patch after any repair.
pub spec fn caught_up_selection(receiver: Receiver, sent: Contents, channel: Channel) -> Selection {
  before = receiver.panels.on(channel).selection()
  if outcome_of(receiver, sent.header) == :in_order { return before }
  repair.selection_after_repair(before, journal_of(sent.journals, channel))
}
