// The synthesizer's end of the link.

import ./bitmap { Bitmap }
import ./confirmation { Confirmation }
import ./events { Action, Bend, Channel, Event, Knob, Level, Note, Pedal, Program, channel_count }
import ./frame { Damaged }
import ./journal { Journal }
import ./journals { Journals, journal_of }
import ./packet { Contents, Header, Packet, Sequence, Session }
import ./panel { Panel, starts_no_note }
import ./panels { Panels, tells_all }
import ./repair { Gap, may_give }
import ./score {
  Control, Selection, last_action, level_after, notes_come_last, rest_of, selection_after,
  starts_a_note,
}

pub type Outcome =
  // The packet was the next one, and its events were played.
  | in_order
  // Packets were missed. Any corrections were played, and then this one's events.
  | repaired
  // It was a duplicate, or a newer one had overtaken it. Nothing was played.
  | stale
  // It's from a sender that a later session has replaced. Nothing was played.
  | earlier_session
  // This receiver is new or has been silenced, and needs more than the packet's journal has. The
  // sounds only end whatever was held. Its next confirmation asks the sender for the rest.
  | needs_whole_state

// A packet's number for each key of each channel.
type Skips = [[Sequence; 128]; channel_count]

const no_skips: Skips = [[0; 128]; channel_count]

pub type Receiver {
  lateness_limit: Duration,
  timeout: Duration,
  delay_limit: Duration?,
  // These three say which is the newest packet that has arrived, and when it did.
  session: Session = 0,
  last_arrived: Sequence = 0,
  arrived_at: Moment = Moment.epoch(),
  // The last packet of that session that was played, or 0.
  last_played: Sequence = 0,
  needs_whole_state: Bool = false,
  // For each key, the last packet of that session that played it, and was both dropped and past the
  // delay limit. The whole state will report that press, and it mustn't be taken for a missed one.
  skipped_in: Skips = no_skips,
  panels: Panels = Panels {},
}
  claim @last_played == @last_arrived or @last_played < @last_arrived and @needs_whole_state
  // Other claims read the limits from here, so they have to stay as the caller gave them.
  claim every method {
    @lateness_limit == old @lateness_limit
      and @timeout == old @timeout
      and @delay_limit == old @delay_limit
  }

// A missed note is started only if it was pressed at most `lateness_limit` ago. `timeout` is how
// long `check_timeout` waits for a packet. It should be long enough for several keep-alives, which
// come every 100 ms. A packet that takes longer than `delay_limit` to arrive starts none of its own
// notes. There's none by default, since it would mute a receiver whose clock is ahead.
pub fn Receiver.new(
  lateness_limit: Duration = 40ms,
  timeout: Duration = 1s,
  delay_limit: Duration? = none,
) -> Receiver {
  claim limit_of(result) == lateness_limit and timeout_of(result) == timeout
  claim delay_limit_of(result) == delay_limit

  Receiver { lateness_limit, timeout, delay_limit }
}

pub fn Receiver.is_held(self, channel: Channel, note: Note) -> Bool {
  @panels.on(channel).held.has(note)
}

pub fn Receiver.pedal(self, channel: Channel, pedal: Pedal) -> Level {
  @panels.on(channel).pedal(pedal)
}

pub fn Receiver.bend(self, channel: Channel) -> Bend { @panels.on(channel).bend }
pub fn Receiver.pressure(self, channel: Channel) -> Level { @panels.on(channel).pressure }

// Returns none until the knob has been turned.
pub fn Receiver.knob(self, channel: Channel, knob: Knob) -> Level? {
  @panels.on(channel).knob(knob)
}

// Returns none until one has been chosen.
pub fn Receiver.program(self, channel: Channel) -> Program? { @panels.on(channel).patch?.program }

// Replaces what's in `sounds` with the events to give the synthesizer, in order. A list that's
// passed again keeps its memory. `now` has to be on the same clock as the sender's times.
pub fn Receiver.receive(edit self, message: [u8], now: Moment, edit sounds: List<Event>) -> Outcome
    fails Damaged {
  claim never panics

  // A damaged packet, a duplicate and one that was overtaken make no sound, and change nothing.
  claim if fails or result is :stale | :earlier_session {
    sounds.is_empty() and identical(self, old self)
  }

  claim if succeeds {
    (result is :stale | :earlier_session) == (old self).has_passed(packet.read(message).header)
  }

  // A note is only started if it's one of the packet's own events, or is in time.
  claim if succeeds {
    every sound in sounds {
      if sound.action is :press(note, _) and not packet.read(message).has_event(sound) {
        result is :repaired
          and now - packet.read(message).journals().of(sound.channel).strikes[note].at
            <= @lateness_limit
      }
    }
  }

  // A packet that has arrived counts as a duplicate from then on, even if it wasn't played.
  claim if succeeds { @has_passed(packet.read(message).header) }
  claim every header: Header {
    if (old self).has_passed(header) { @has_passed(header) }
  }

  // The sounds bring the synthesizer to just the state that's recorded here.
  claim @panels.follows(old @panels, sounds)

  // Whatever a sender writes is accepted, and has just the effect that the specs below give it.
  claim every sent: Contents {
    if sent.is_written_in(message) { succeeds and result == outcome_of(old self, sent.header) }
  }

  claim every sent: Contents {
    if sent.is_written_in(message) and succeeds and result is :in_order | :repaired {
      has_played(old self, sent, now, self, sounds) and notes_come_last(sounds, sent.played)
    }
  }

  claim every sent: Contents {
    if sent.is_written_in(message) and succeeds and result is :needs_whole_state {
      has_dropped(old self, sent, now, self, sounds)
    }
  }

  sounds.clear()

  // Each step below keeps this true. Starting from it makes the proof much quicker.
  prove @panels.follows(old @panels, sounds)
  arrived = packet.read(message)
  header = arrived.header
  if header.session < @session { return :earlier_session }
  is_new_session = header.session > @session
  if not is_new_session and header.sequence <= @last_arrived { return :stale }

  last_played = if is_new_session { 0 } else { @last_played }
  is_late = @delay_limit is some(limit) and now - header.sent_at > limit
  if header.checkpoint > (if @needs_whole_state { 0 } else { last_played }) {
    // Anything may have been let go in the packets that the journal no longer covers.
    if is_new_session { @end_session(edit sounds) } else { @panels.silence(edit sounds) }
    if is_late { skip_keys(arrived, edit @skipped_in) }
    @session = header.session
    @last_arrived = header.sequence
    @arrived_at = now
    @last_played = last_played
    @needs_whole_state = true
    return :needs_whole_state
  }

  is_next = header.sequence == last_played + 1 and not @needs_whole_state
  if is_next {
    if is_new_session { @end_session(edit sounds) }
  } else {
    // A journal that's malformed has to be found before anything changes.
    changes = arrived.journals()
    if is_new_session { @end_session(edit sounds) }
    @repair(arrived, changes, last_played, now, edit sounds)
  }

  play_events(edit @panels, arrived, is_late, edit sounds)
  @session = header.session
  @last_arrived = header.sequence
  @arrived_at = now
  @last_played = header.sequence
  @needs_whole_state = false
  if is_next { :in_order } else { :repaired }
}

fn Receiver.repair(
  edit self,
  arrived: Packet,
  changes: Journals,
  last_played: Sequence,
  now: Moment,
  edit sounds: List<Event>,
) {
  claim self == Receiver { ..old self, panels: @panels }
  claim every sent: Contents, channel: Channel {
    if arrived.has(sent) and changes.say_same_as(sent.journals) {
      has_caught_up(
        (old @panels).on(channel),
        sent,
        channel,
        gap_on(old self, channel, arrived.header, last_played, now),
        @panels.on(channel),
      )
    }
  }

  claim every sound in sounds {
    (old sounds).has(sound)
      or may_give(
        sound,
        changes.of(sound.channel),
        gap_on(old self, sound.channel, arrived.header, last_played, now),
      )
  }

  claim tells_all(old @panels, old sounds, @panels, sounds)
  claim if starts_no_note([], old sounds) { notes_come_last(sounds, []) }

  for i in 0..changes.count() {
    invariant if starts_no_note([], old sounds) {
      notes_come_last(sounds, [])
        and every other: Channel { other <= i or not starts_a_note(sounds, other) }
    }

    invariant every sent: Contents, done: Channel {
      if done <= i and arrived.has(sent) and changes.say_same_as(sent.journals) {
        has_caught_up(
          (old @panels).on(done),
          sent,
          done,
          gap_on(old self, done, arrived.header, last_played, now),
          @panels.on(done),
        )
      }
    }

    invariant every other: Channel { other <= i or @panels.on(other) == (old @panels).on(other) }
    invariant tells_all(old @panels, old sounds, @panels, sounds)

    channel = u8(i + 1)
    @repair_channel(channel, arrived, changes.on(channel), last_played, now, edit sounds)
  }
}

fn Receiver.repair_channel(
  edit self,
  channel: Channel,
  arrived: Packet,
  journal: Journal,
  last_played: Sequence,
  now: Moment,
  edit sounds: List<Event>,
) {
  spec plain = gap_on(old self, channel, arrived.header, last_played, now)
  claim self == Receiver { ..old self, panels: @panels }
  claim every other: Channel {
    other == channel or @panels.on(other) == (old @panels).on(other)
  }

  claim every sent: Contents {
    if arrived.has(sent) and journal.says_same_as(journal_of(sent.journals, channel)) {
      has_caught_up((old @panels).on(channel), sent, channel, plain, @panels.on(channel))
    }
  }

  claim every sound in sounds {
    if sound.action is :press(_, _) {
      (old sounds).has(sound) or sound.channel == channel and may_give(sound, journal, plain)
    }
  }

  claim tells_all(old @panels, old sounds, @panels, sounds)
  claim if notes_come_last(old sounds, []) and not starts_a_note(old sounds, channel) {
    notes_come_last(sounds, [])
  }

  gap = Gap {
    last_played,
    superseded: arrived.keys(channel),
    skipped_in: @skipped_in[channel - 1],
    sent_at: arrived.header.sent_at,
    // A packet can't arrive before it's sent, so a slow clock here mustn't make notes younger.
    now: max(now, arrived.header.sent_at),
    lateness_limit: @lateness_limit,
  }

  repair.repair(edit @panels.on(channel), channel, journal, gap, edit sounds)
}

fn Receiver.end_session(edit self, edit sounds: List<Event>) {
  @panels.silence(edit sounds)
  @skipped_in = no_skips
}

fn skip_keys(arrived: Packet, edit skipped_in: Skips) {
  claim every sent: Contents, channel: Channel, note: Note {
    if arrived.has(sent) {
      skipped_in[channel - 1][note]
        == if last_action(sent.played, channel, :key(note)) is none {
          (old skipped_in)[channel - 1][note]
        } else {
          arrived.header.sequence
        }
    }
  }

  for i in 0..arrived.event_count() {
    invariant every sent: Contents, channel: Channel, note: Note {
      if arrived.has(sent) {
        skipped_in[channel - 1][note]
          == if last_action(sent.played[..i], channel, :key(note)) is none {
            (old skipped_in)[channel - 1][note]
          } else {
            arrived.header.sequence
          }
      }
    }

    event = arrived.event(i)
    if event.action is :press(note, _) | :release(note) {
      skipped_in[event.channel - 1][note] = arrived.header.sequence
    }
  }
}

fn play_events(edit panels: Panels, arrived: Packet, is_late: Bool, edit sounds: List<Event>) {
  claim every sent: Contents {
    if arrived.has(sent) { has_played_own(old panels, sent.played, is_late, panels) }
  }

  claim every sound in sounds {
    sound.action is :release(_) or arrived.has_event(sound) or (old sounds).has(sound)
  }

  claim every sent: Contents {
    if arrived.has(sent) and notes_come_last(old sounds, []) {
      notes_come_last(sounds, sent.played)
    }
  }

  claim if is_late { starts_no_note(old sounds, sounds) }
  claim tells_all(old panels, old sounds, panels, sounds)

  for i in 0..arrived.event_count() {
    invariant every sent: Contents {
      if arrived.has(sent) {
        has_played_own(old panels, sent.played[..i], is_late, panels)
      }
    }

    // A press that's too late to start a note still ends the one that its key was playing.
    Event { channel, action } = arrived.event(i)
    played = if is_late and action is :press(note, _) { Action.release(note) } else { action }
    panels.on(channel).play(channel, played, edit sounds)
  }
}

// Replaces what's in `out` with a message for `Sender.confirm`. Send one after each packet, even a
// stale one, or less often in return for larger journals. Also send one every 100 ms or so while
// nothing arrives: a sender that has gone quiet has no other way to learn of a restart here.
pub fn Receiver.write_confirmation(self, edit out: List<u8>) {
  claim out == confirmation_of(self).bytes()

  sequence = if @needs_whole_state { 0 } else { @last_arrived }
  Confirmation { session: @session, sequence }.write(edit out)
}

// Replaces what's in `sounds` with the events that release every key, lift every pedal, center the
// bend and end the pressure. It's for a link that has gone dead, where no packet will come to do
// that. If the link comes back, the others are restored, but the notes that this ended stay ended.
pub fn Receiver.silence(edit self, edit sounds: List<Event>) {
  claim @panels.follows(old @panels, sounds)

  sounds.clear()
  @panels.silence(edit sounds)
  @needs_whole_state = true
}

// Does what `silence` does, but whatever it believes is down, it lets go of every key, pedal, bend
// and pressure. Call it whenever a receiver starts, since the synthesizer may still have what an
// earlier one left down. Its 2,128 events take about 2 s on a MIDI cable.
pub fn Receiver.full_reset(edit self, edit sounds: List<Event>) {
  claim @panels.follows(old @panels, sounds)
  claim score.lets_go_of_everything(sounds)

  @panels.full_reset(edit sounds)
  @needs_whole_state = true
}

// Call this every few milliseconds, and play `sounds`. If anything is down, and no newer
// packet has arrived for longer than the timeout, it does what `silence` does. Otherwise it empties
// `sounds` and changes nothing, since a keyboard at rest has no need to send.
pub fn Receiver.check_timeout(edit self, now: Moment, edit sounds: List<Event>) {
  claim @panels.follows(old @panels, sounds)

  if now - @arrived_at > @timeout and @panels.has_any_down() {
    @silence(edit sounds)
  } else {
    sounds.clear()
  }
}

// Whether this packet, or one that was sent after it, has arrived.
spec fn Receiver.has_passed(self, header: Header) -> Bool {
  header.session < @session or header.session == @session and header.sequence <= @last_arrived
}

// ## For proofs
// These aren't methods, so that they stay out of the package's interface.

pub spec fn panels_of(receiver: Receiver) -> Panels { receiver.panels }
pub spec fn limit_of(receiver: Receiver) -> Duration { receiver.lateness_limit }
pub spec fn delay_limit_of(receiver: Receiver) -> Duration? { receiver.delay_limit }
pub spec fn timeout_of(receiver: Receiver) -> Duration { receiver.timeout }
pub spec fn arrival_of(receiver: Receiver) -> Moment { receiver.arrived_at }
pub spec fn last_played_of(receiver: Receiver) -> Sequence { receiver.last_played }

pub spec fn skipped_of(receiver: Receiver, channel: Channel, note: Note) -> Sequence {
  receiver.skipped_in[channel - 1][note]
}

pub spec fn wants_whole_state(receiver: Receiver) -> Bool { receiver.needs_whole_state }

// The newest packet that has arrived.
pub spec fn newest_of(receiver: Receiver) -> Confirmation {
  Confirmation { session: receiver.session, sequence: receiver.last_arrived }
}

pub spec fn confirmation_of(receiver: Receiver) -> Confirmation {
  newest = newest_of(receiver)
  if receiver.needs_whole_state { Confirmation { ..newest, sequence: 0 } } else { newest }
}

// The last packet of this one's session that was played, or 0.
pub spec fn last_played_by(receiver: Receiver, header: Header) -> Sequence {
  if header.session == receiver.session { receiver.last_played } else { 0 }
}

// The last dropped packet of this one's session that played each key, and was past the delay limit.
spec fn skipped_before(receiver: Receiver, header: Header) -> Skips {
  if header.session == receiver.session { receiver.skipped_in } else { no_skips }
}

spec fn arrives_late(receiver: Receiver, header: Header, now: Moment) -> Bool {
  receiver.delay_limit is some(limit) and now - header.sent_at > limit
}

pub spec fn outcome_of(receiver: Receiver, header: Header) -> Outcome {
  last_played = last_played_by(receiver, header)
  if header.session < receiver.session { return :earlier_session }
  if receiver.has_passed(header) { return :stale }
  if receiver.needs_whole_state {
    return if header.checkpoint == 0 { :repaired } else { :needs_whole_state }
  }

  if header.checkpoint > last_played { return :needs_whole_state }
  if header.sequence == last_played + 1 { :in_order } else { :repaired }
}

// Whether `after` and `sounds` are what comes of playing the packet.
pub spec fn has_played(
  before: Receiver,
  sent: Contents,
  now: Moment,
  after: Receiver,
  sounds: [Event],
) -> Bool {
  is_late = arrives_late(before, sent.header, now)
  after == Receiver {
    lateness_limit: before.lateness_limit,
    timeout: before.timeout,
    delay_limit: before.delay_limit,
    session: sent.header.session,
    last_arrived: sent.header.sequence,
    arrived_at: now,
    last_played: sent.header.sequence,
    skipped_in: skipped_before(before, sent.header),
    panels: after.panels,
  }
    and (every channel: Channel, control: Control {
      after.panels.on(channel).level(control) == level_after_own(
        sent.played,
        is_late,
        channel,
        control,
        caught_up(before, sent, now, channel, control),
      )
    })
    and (every channel: Channel {
      after.panels.on(channel).selection()
        == selection_after(sent.played, channel, caught_up_selection(before, sent, channel))
    })
    and every sound in sounds {
      if sound.action is :press(note, velocity) and (is_late or not sent.played.has(sound)) {
        journal = journal_of(sent.journals, sound.channel)
        strike = journal.strikes[note]
        journal.pressed.has(note)
          and strike.packet > last_played_by(before, sent.header)
          and strike.packet > skipped_before(before, sent.header)[sound.channel - 1][note]
          and strike.velocity == velocity
          and strike.at <= sent.header.sent_at
          and now - strike.at <= before.lateness_limit
      }
    }
}

// Whether `after` and `sounds` are what comes of a packet that needs the whole state.
pub spec fn has_dropped(
  before: Receiver,
  sent: Contents,
  now: Moment,
  after: Receiver,
  sounds: [Event],
) -> Bool {
  header = sent.header
  after == Receiver {
    lateness_limit: before.lateness_limit,
    timeout: before.timeout,
    delay_limit: before.delay_limit,
    session: header.session,
    last_arrived: header.sequence,
    arrived_at: now,
    last_played: last_played_by(before, header),
    needs_whole_state: true,
    skipped_in: after.skipped_in,
    panels: after.panels,
  }
    and after.panels.is_silenced(before.panels)
    and starts_no_note([], sounds)
    and every channel: Channel, note: Note {
      is_skipped = arrives_late(before, header, now)
        and last_action(sent.played, channel, :key(note)) is not none
      after.skipped_in[channel - 1][note]
        == if is_skipped {
          header.sequence
        } else {
          skipped_before(before, header)[channel - 1][note]
        }
    }
}

spec fn has_played_own(before: Panels, played: [Event], is_late: Bool, after: Panels) -> Bool {
  (every channel: Channel, control: Control {
    after.on(channel).level(control)
      == level_after_own(played, is_late, channel, control, before.on(channel).level(control))
  })
    and every channel: Channel {
      after.on(channel).selection()
        == selection_after(played, channel, before.on(channel).selection())
    }
}

// Where a packet's own events leave a control. If the packet is late, a key that they play is up.
pub spec fn level_after_own(
  played: [Event],
  is_late: Bool,
  channel: Channel,
  control: Control,
  before: Int?,
) -> Int? {
  if is_late and control is :key(_) and last_action(played, channel, control) is not none {
    return 0
  }

  level_after(played, channel, control, before)
}

// A channel's gap, as it bears on the keys that the packet's own events leave alone.
spec fn gap_on(
  receiver: Receiver,
  channel: Channel,
  header: Header,
  last_played: Sequence,
  now: Moment,
) -> Gap {
  Gap {
    last_played,
    superseded: Bitmap(),
    skipped_in: receiver.skipped_in[channel - 1],
    sent_at: header.sent_at,
    now: max(now, header.sent_at),
    lateness_limit: receiver.lateness_limit,
  }
}

// Whether a channel has been repaired, apart from the keys that the packet's own events play.
spec fn has_caught_up(
  before: Panel,
  sent: Contents,
  channel: Channel,
  gap: Gap,
  after: Panel,
) -> Bool {
  opaque
  journal = journal_of(sent.journals, channel)
  after.selection() == repair.selection_after_repair(before.selection(), journal)
    and every control: Control {
      control is :key(_) and last_action(sent.played, channel, control) is not none
        or after.level(control)
          == repair.level_after_repair(control, before.level(control), before.patch, journal, gap)
    }
}

// Where a control is after any repair, if the packet's own events leave it alone.
pub spec fn caught_up(
  receiver: Receiver,
  sent: Contents,
  now: Moment,
  channel: Channel,
  control: Control,
) -> Int? {
  is_silenced = sent.header.session > receiver.session and rest_of(control) is not none
  before = if is_silenced { rest_of(control) } else { receiver.panels.on(channel).level(control) }
  if outcome_of(receiver, sent.header) == :in_order { return before }

  gap = Gap {
    last_played: last_played_by(receiver, sent.header),
    superseded: Bitmap(),
    skipped_in: skipped_before(receiver, sent.header)[channel - 1],
    sent_at: sent.header.sent_at,
    now: max(now, sent.header.sent_at),
    lateness_limit: receiver.lateness_limit,
  }

  repair.level_after_repair(
    control,
    before,
    receiver.panels.on(channel).patch,
    journal_of(sent.journals, channel),
    gap,
  )
}

// The bank and the patch after any repair.
pub spec fn caught_up_selection(receiver: Receiver, sent: Contents, channel: Channel) -> Selection {
  before = receiver.panels.on(channel).selection()
  if outcome_of(receiver, sent.header) == :in_order { return before }
  repair.selection_after_repair(before, journal_of(sent.journals, channel))
}
