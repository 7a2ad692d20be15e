// A Stage is a Sender and a Receiver with the worst of links between them. Its methods are all that
// can happen, and they may be called in any order, so its claims hold after any run. The promises
// are the claims of `deliver`, `report`, `settle`, `silence`, `full_reset` and `check_timeout`.
// They compare the events that the synthesizer has heard with the score (core/score.stet), which is
// what `send` was given, after any shifts. What a shift does is claimed by `Sender.send`, and
// `deliver` also compares the held notes with the keys that the player has down (core/given.stet).

part proofs/stage

import ../core/confirmation { Confirmation }
import ../core/events { Channel, Event, Note, Pedal }
import ../core/given { Given, accounts_for, has_a_key_down }
import ../core/journals { journal_of }
import ../core/packet { Contents, Session }
import ../core/panel { starts_no_note }
import ../core/panels { Panels }
import ../core/receiver {
  Outcome, Receiver, arrival_of, caught_up, caught_up_selection, delay_limit_of, has_dropped,
  has_played, last_played_by, last_played_of, level_after_own, limit_of, newest_of, outcome_of,
  panels_of, skipped_of, timeout_of, wants_whole_state,
}
import ../core/score {
  Bar, Control, Selection, change_after, has_chosen, last_change, level_after, level_in, rest_of,
  selection_after, selection_in,
}
import ../core/sender {
  Sender, calls_of, checkpoint_of, last_events_of, next_packet, score_of, session_of,
}
import ../core/transposer { Shift }
import ./synthesizer {
  has_nothing_down, is_held, level, panels_are_true, patch_on, reset_is_heard, silence_is_heard,
  sounds_add_up,
}

pub type Stage {
  sender: Sender,
  receiver: Receiver,
  // Every packet of every session, since any of them may still arrive.
  pub readonly sent: List<SentPacket> = [],
  // Everything that the synthesizer had been told by the time this receiver was ready, and since.
  pub readonly heard_earlier: List<Event> = [],
  pub readonly heard: List<Event> = [],
  // The newest packet that has reached it is the last of this many.
  pub readonly processed: Size = 0,
  // When that packet first arrived.
  pub readonly arrived_at: Moment = Moment.epoch(),
  // The packets that were past the delay limit when they arrived as the newest.
  too_late: ProofOnly<List<SentPacket>> = proof_only([]),
  // The score of the newest packet's session, as far as the last one that the receiver played.
  applied: ProofOnly<List<Bar>> = proof_only([]),
}
  // No earlier receiver has left anything down, so the promises needn't mention what it played (see
  // `past_at_rest_is_harmless`).
  claim has_nothing_down(@heard_earlier)
  // The receiver's record is true of the synthesizer, and of the score that it has applied.
  claim panels_of(@receiver).follows(Panels {}, @heard)
  claim has_kept_up(@receiver, @applied)
  claim arrival_of(@receiver) == @arrived_at
  claim remembers_skips(@receiver, @too_late)
  claim every each in @too_late { @sent.has(each) }
  // The rest say that the packets and both ends are all at points along one performance.
  claim comes_before(newest_of(@receiver).session, @applied, session_of(@sender), score_of(@sender))
  claim if newest_of(@receiver).session == session_of(@sender) {
    newest_of(@receiver).sequence <= score_of(@sender).size
  }
  claim every each in @sent {
    comes_before(each.session(), each.score, session_of(@sender), score_of(@sender))
      and agree(newest_of(@receiver).session, @applied, each.session(), each.score)
  }
  claim @processed <= @sent.size
  claim every i, each in @sent { (i < @processed) == not is_newer(each, newest_of(@receiver)) }
  claim every j, b in @sent {
    every i in 0..j { is_newer(b, @sent[i].name()) }
  }
  claim every a in @sent {
    every b in @sent { agree(a.session(), a.score, b.session(), b.score) }
  }

// A packet, and what had been played in its session when it was sent.
pub type SentPacket {
  bytes: List<u8>,
  contents: ProofOnly<Contents>,
  score: ProofOnly<List<Bar>>,
  calls: ProofOnly<List<Given>>,
}
  claim @contents.is_written_in(@bytes) and @contents.ends(@score)
  claim accounts_for(@calls, @score)

spec fn SentPacket.session(self) -> Session { @contents.header.session }

spec fn SentPacket.name(self) -> Confirmation {
  Confirmation { session: @session(), sequence: @contents.header.sequence }
}

spec fn is_newer(packet: SentPacket, than: Confirmation) -> Bool {
  packet.session() > than.session
    or packet.session() == than.session and packet.score.size > than.sequence
}

// Each key, pedal, bend and pressure is at rest, or where the player left it.
pub spec fn has_nothing_stuck(heard: [Event], score: [Bar]) -> Bool {
  every channel: Channel, control: Control {
    at = level(heard, channel, control)
    if rest_of(control) is some(rest) { at == rest or at == level_in(score, channel, control) }
  }
}

// The main promise: nothing is stuck, and every control but the keys is exactly where the player
// left it. So is each channel's patch. That leaves out a knob or a patch that the session has never
// set.
pub spec fn is_faithful(heard: [Event], score: [Bar]) -> Bool {
  has_nothing_stuck(heard, score)
    and (every channel: Channel {
      has_chosen(patch_on(heard, channel), selection_in(score, channel).patch)
    })
    and every channel: Channel, control: Control {
      if control is not :key(_)
          and (level_in(score, channel, control) else rest_of(control)) is some(left_at) {
        level(heard, channel, control) == left_at
      }
    }
}

pub spec fn has_keys_down_for(heard: [Event], calls: [Given]) -> Bool {
  opaque
  every channel: Channel, note: Note {
    if is_held(heard, channel, note) { has_a_key_down(calls, channel, note) }
  }
}

spec fn is_untouched(
  channel: Channel,
  control: Control,
  receiver: Receiver,
  arrived: SentPacket,
) -> Bool {
  change_after(last_played_by(receiver, arrived.contents.header), arrived.score, channel, control)
      is none
    and match control {
      :knob(_) | :program => true
      :key(_) => arrived.session() == newest_of(receiver).session
      :pedal(_) | :bend | :pressure => carries_on(receiver, arrived)
    }
}

// Whether the packet neither starts a session, nor has to bring back what was silenced.
spec fn carries_on(receiver: Receiver, arrived: SentPacket) -> Bool {
  arrived.session() == newest_of(receiver).session and not wants_whole_state(receiver)
}

// Whether all that has been played since this packet was on other channels.
spec fn is_idle_after(packet: Int, score: [Bar], channel: Channel) -> Bool {
  every i, bar in score {
    if i >= packet {
      every event in bar.played { event.channel != channel }
    }
  }
}

spec fn was_played_within(limit: Duration, now: Moment, event: Event, score: [Bar]) -> Bool {
  any bar in score { bar.played.has(event) and now - bar.at <= limit }
}

spec fn is_past_delay_limit(receiver: Receiver, arrived: SentPacket, now: Moment) -> Bool {
  delay_limit_of(receiver) is some(limit) and now - arrived.contents.header.sent_at > limit
}

spec fn too_late_after(
  earlier: [SentPacket],
  receiver: Receiver,
  arrived: SentPacket,
  now: Moment,
) -> List<SentPacket> {
  if is_past_delay_limit(receiver, arrived, now) { earlier + [arrived] } else { earlier }
}

// Whether one of these is the packet with that name, and plays that key.
spec fn is_among(
  packets: [SentPacket],
  session: Session,
  sequence: Int,
  channel: Channel,
  note: Note,
) -> Bool {
  any each in packets {
    each.session() == session and each.score.size == sequence and each.plays(channel, note)
  }
}

spec fn SentPacket.plays(self, channel: Channel, note: Note) -> Bool {
  score.last_action(@contents.played, channel, :key(note)) is not none
}

// Whether this press was the last thing to happen to its key before the packet, the receiver hadn't
// played it or had it too late, and it's within the limit. If it's dated after the packet, the
// clock has been set back, and it could be any age.
spec fn is_missed_in_time(
  press: Event,
  note: Note,
  receiver: Receiver,
  too_late: [SentPacket],
  arrived: SentPacket,
  now: Moment,
) -> Bool {
  channel = press.channel
  earlier = arrived.score[..arrived.score.size - 1]
  change_after(last_played_by(receiver, arrived.contents.header), earlier, channel, :key(note))
      is some(missed)
    and missed.action == press.action
    and not is_among(too_late, arrived.session(), missed.packet, channel, note)
    and earlier[missed.packet - 1].at <= arrived.contents.header.sent_at
    and now - earlier[missed.packet - 1].at <= limit_of(receiver)
}

spec fn is_due(
  channel: Channel,
  note: Note,
  receiver: Receiver,
  too_late: [SentPacket],
  arrived: SentPacket,
  now: Moment,
) -> Bool {
  header = arrived.contents.header
  change_after(last_played_by(receiver, header), arrived.score, channel, :key(note)) is some(change)
    and change.pressed_at is some(at)
    and if change.packet == header.sequence {
      not is_past_delay_limit(receiver, arrived, now)
    } else {
      at <= header.sent_at
        and max(now, header.sent_at) - at <= limit_of(receiver)
        and not is_among(too_late, arrived.session(), change.packet, channel, note)
    }
}

pub fn Stage.new(
  session: Session,
  lateness_limit: Duration,
  timeout: Duration = 1s,
  delay_limit: Duration? = none,
) -> Stage {
  Stage { sender: Sender(session), receiver: Receiver(lateness_limit, timeout, delay_limit) }
}

pub fn Stage.send(edit self, played: [Event], now: Moment) {
  spec before = @sender
  var bytes = List<u8>()
  @sender.send(played, now, edit bytes)
  @sent.push(SentPacket {
    bytes,
    contents: proof_only(next_packet(before, last_events_of(@sender), now)),
    score: proof_only(score_of(@sender)),
    calls: proof_only(calls_of(@sender)),
  })
}

pub fn Stage.set_shift(edit self, channel: Channel, shift: Shift) {
  @sender.set_shift(channel, shift)
}

// Any packet may arrive, at any time and any number of times. One that never does is lost.
pub fn Stage.deliver(edit self, index: Size, now: Moment) -> Outcome {
  require index < @sent.size
  spec arrived = (old @sent)[index]
  claim succeeds
  claim if succeeds and result is :in_order | :repaired { is_faithful(@heard, arrived.score) }

  // Nothing stays stuck once a newer packet has arrived, whatever the receiver makes of it.
  claim if index >= old @processed { has_nothing_stuck(@heard, arrived.score) }

  // However the shifts have changed, each held note is under a key that the player still had down.
  claim if index >= old @processed { has_keys_down_for(@heard, arrived.calls) } by {
    held_notes_have_keys(@heard, arrived)
  }

  // A control that the player hasn't touched since the last packet is left alone, except that a
  // new session lets go of what's down, and so does needing the whole state.
  claim every channel: Channel, control: Control {
    if succeeds
        and result is not :needs_whole_state
        and is_untouched(channel, control, old @receiver, arrived) {
      level(@heard, channel, control) == level(old @heard, channel, control)
    }
  }

  // Playing on one channel never changes another.
  claim every channel: Channel {
    if succeeds
        and result is not :needs_whole_state
        and carries_on(old @receiver, arrived)
        and is_idle_after(last_played_of(old @receiver), arrived.score, channel) {
      patch_on(@heard, channel) == patch_on(old @heard, channel) and every control: Control {
        level(@heard, channel, control) == level(old @heard, channel, control)
      }
    }
  }

  // A note is only started if it's one of the packet's own and the packet is in time, or it was
  // missed and is still in time by the moment that the player really pressed it.
  claim (old @heard).is_prefix_of(@heard)
  claim every sound in @heard[old @heard.size..] {
    if sound.action is :press(note, _) {
      arrived.contents.played.has(sound) and not is_past_delay_limit(old @receiver, arrived, now)
        or is_missed_in_time(sound, note, old @receiver, old @too_late, arrived, now)
    }
  }

  // A repair sets a channel's patch, bend, pressure and other controls before it starts its notes.
  // Only the packet's own events may move them afterward.
  claim score.notes_come_last(@heard[old @heard.size..], except: arrived.contents.played)

  // With both limits, the player made each press that's heard no longer ago than the greater.
  claim every sound in @heard[old @heard.size..] {
    if sound.action is :press(_, _) and delay_limit_of(old @receiver) is some(delay_limit) {
      was_played_within(max(delay_limit, limit_of(old @receiver)), now, sound, arrived.score)
    }
  }

  // A key that was pressed since the last packet and is still down sounds, unless it's too late.
  claim if succeeds and result is :in_order | :repaired {
    every channel: Channel, note: Note {
      if is_due(channel, note, old @receiver, old @too_late, arrived, now) {
        is_held(@heard, channel, note)
      }
    }
  }

  // A packet makes no sound if it has arrived before, or a newer one has. All others count.
  claim if succeeds {
    (result is :stale | :earlier_session) == (index < old @processed)
      and @processed == max(old @processed, index + 1)
      and if result is :stale | :earlier_session { @heard == old @heard }
  }

  // One that can't be played only lets go of what's down.
  claim if succeeds and result is :needs_whole_state {
    starts_no_note([], @heard[old @heard.size..]) and every channel: Channel, control: Control {
      if rest_of(control) is none {
        level(@heard, channel, control) == level(old @heard, channel, control)
      }
    }
  }

  // A newer packet with the whole state is always played. `outcome_of` covers the others.
  claim if index >= old @processed and arrived.contents.header.checkpoint == 0 {
    succeeds and result is :in_order | :repaired
  }

  spec before = @receiver
  var receiver = @receiver, sounds = List<Event>()
  outcome = receiver.receive(@sent[index].bytes, now, edit sounds)
  proof sounds_add_up(panels_of(before), panels_of(receiver), @heard, sounds)
  proof panels_are_true(panels_of(before), @heard)
  @heard.extend(sounds)
  proof panels_are_true(panels_of(receiver), @heard)
  proof silence_is_heard(panels_of(receiver), @heard)
  @receiver = receiver
  spec too_late = @too_late
  if index >= @processed {
    @arrived_at = now
    @too_late = proof_only(too_late_after(too_late, before, arrived, now))
  }

  @processed = max(@processed, index + 1)
  if outcome is :in_order | :repaired {
    spec delivery = Delivery {
      before,
      applied: @applied,
      too_late,
      arrived,
      now,
      after: receiver,
      sounds,
    }

    proof playing_is_right(delivery)
    proof idle_channels_are_untouched(before, arrived)
    proof no_late_note_starts(delivery)
    proof playing_remembers_skips(delivery)
    @applied = proof_only(arrived.score)
    proof keeping_up_is_faithful(receiver, @applied, @heard)
  } else {
    if outcome == :needs_whole_state {
      proof silence_keeps_up(before, receiver, @applied)
      proof dropping_remembers_skips(Delivery {
        before,
        applied: @applied,
        too_late,
        arrived,
        now,
        after: receiver,
        sounds,
      })
    }

    @applied = proof_only(if arrived.session() > newest_of(before).session { [] } else { @applied })
  }

  outcome
}

// Any bytes at all may come back: a confirmation that's late or repeated, or even a forged one.
pub fn Stage.confirm(edit self, message: [u8]) {
  @sender.confirm(message) catch _ {}
}

// The receiver writes a confirmation, and it gets through.
pub fn Stage.report(edit self) {
  claim succeeds

  // Whatever has happened, the sender then only stays quiet if the synthesizer is up to date.
  claim if not @sender.needs_heartbeat() { is_faithful(@heard, score_of(@sender)) }

  var message = List<u8>()
  @receiver.write_confirmation(edit message)
  @sender.confirm(message)
  if not @sender.needs_heartbeat() {
    proof keeping_up_is_faithful(@receiver, @applied, @heard)
    proof heartbeats_change_nothing(@heard, @applied, score_of(@sender))
  }
}

// The player stops, and the link works. One confirmation and two heartbeats put anything right.
pub fn Stage.settle(edit self, now: Moment) {
  claim succeeds and not @sender.needs_heartbeat() and is_faithful(@heard, score_of(@sender))

  @report()
  if @sender.needs_heartbeat() { @beat(now) }
  if @sender.needs_heartbeat() { @beat(now) }
}

fn Stage.beat(edit self, now: Moment) {
  claim succeeds
  claim if @sender.needs_heartbeat() {
    checkpoint_of(@sender) == 0 and checkpoint_of(old @sender) > 0
  } else {
    is_faithful(@heard, score_of(@sender))
  }

  @send([], now)
  _ = @deliver(@sent.size - 1, now)
  @report()
}

pub fn Stage.restart_sender(edit self, session: Session) {
  proved require session > session_of(@sender)

  @sender = Sender(session)
}

pub fn Stage.restart_synthesizer(
  edit self,
  lateness_limit: Duration,
  timeout: Duration = 1s,
  delay_limit: Duration? = none,
) {
  @receiver = Receiver(lateness_limit, timeout, delay_limit)
  @arrived_at = Moment.epoch()
  @heard_earlier = []
  @heard = []
  @processed = 0
  @too_late = proof_only([])
  @applied = proof_only([])
}

// The receiving program restarts, and the synthesizer keeps whatever it had down.
pub fn Stage.restart_receiver(
  edit self,
  lateness_limit: Duration,
  timeout: Duration = 1s,
  delay_limit: Duration? = none,
) {
  past = @heard_earlier + @heard
  @restart_synthesizer(lateness_limit, timeout, delay_limit)
  var sounds = List<Event>()
  @receiver.full_reset(edit sounds)
  proof reset_is_heard(past, sounds)
  proof silence_keeps_panels_new(panels_of(@receiver))
  @heard_earlier = past + sounds
}

// What's promised of `heard` also holds of a synthesizer with any past that left nothing down.
pub proof fn past_at_rest_is_harmless(past: [Event], heard: [Event], played: [Bar]) {
  require has_nothing_down(past)
  claim every channel: Channel, control: Control {
    if level(heard, channel, control) is some(at) { level(past + heard, channel, control) == at }
  }

  claim if is_faithful(heard, played) { is_faithful(past + heard, played) }

  prove every channel: Channel {
    has_chosen(patch_on(past + heard, channel), patch_on(heard, channel))
  } by {
    score.events_add_up(past, heard, channel)
    score.same_events_select_alike(
      heard,
      channel,
      selection_after(past, channel, Selection {}),
      Selection {},
    )
  }
}

pub fn Stage.silence(edit self) {
  claim has_nothing_down(@heard)

  spec before = @receiver
  var sounds = List<Event>()
  @receiver.silence(edit sounds)
  proof sounds_add_up(panels_of(before), panels_of(@receiver), @heard, sounds)
  @heard.extend(sounds)
  proof silence_is_heard(panels_of(@receiver), @heard)
  proof silence_keeps_up(before, @receiver, @applied)
}

pub fn Stage.full_reset(edit self) {
  claim has_nothing_down(@heard)

  spec before = @receiver
  var sounds = List<Event>()
  @receiver.full_reset(edit sounds)
  proof sounds_add_up(panels_of(before), panels_of(@receiver), @heard, sounds)
  @heard.extend(sounds)
  proof silence_is_heard(panels_of(@receiver), @heard)
  proof silence_keeps_up(before, @receiver, @applied)
}

// The caller gives the receiver the time, whether or not the keyboard is still there.
pub fn Stage.check_timeout(edit self, now: Moment) {
  spec has_waited = now - old @arrived_at > timeout_of(old @receiver)

  // However the keyboard went away, nothing is left down.
  claim if has_waited { has_nothing_down(@heard) }

  // No note is ended while newer packets keep arriving, and a rest of any length is harmless.
  claim if not has_waited or has_nothing_down(old @heard) { identical(self, old self) }

  spec before = @receiver
  var sounds = List<Event>()
  proof silence_is_heard(panels_of(before), @heard)
  @receiver.check_timeout(now, edit sounds)
  proof sounds_add_up(panels_of(before), panels_of(@receiver), @heard, sounds)
  @heard.extend(sounds)
  proof silence_keeps_up(before, @receiver, @applied)
}
