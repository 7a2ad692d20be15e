// A Stage is a Sender and a Receiver with the worst of links between them. Its methods are all that
// can happen, and they may be called in any order, so its claims hold after any run. The promises
// are the claims of `deliver`, `report`, `settle`, `silence`, `full_reset` and `check_timeout`.
// They compare the events that the synthesizer has heard with the score (core/score.stet), which is
// what `send` was given, after any shifts. What a shift does is claimed by `Sender.send`, and
// `deliver` also compares the held notes with the keys that the player has down (core/given.stet).
// terms.stet defines their terms, and proofs/stage.stet says why they hold.

part terms, proofs/stage

import ../core/confirmation { Confirmation }
import ../core/events { Channel, Event, Note, Pedal }
import ../core/given { Given, accounts_for, has_a_key_down }
import ../core/journals { journal_of }
import ../core/packet { Contents, Session }
import ../core/panel { starts_no_note }
import ../core/panels { Panels }
import ../core/receiver {
  Outcome, Receiver, arrival_of, caught_up, caught_up_selection, delay_limit_of, has_dropped,
  has_played, is_silenced, last_played_by, last_played_of, level_after_own, limit_of, newest_of,
  outcome_of, panels_of, skipped_of, timeout_of, wants_whole_state,
}
import ../core/score {
  Bar, Control, Selection, change_after, has_chosen, last_change, level_after, level_in, rest_of,
  selection_after, selection_in,
}
import ../core/sender {
  Sender, calls_of, checkpoint_of, last_events_of, next_packet, score_of, session_of,
}
import ../core/transposer { Shift }
import ./synthesizer {
  has_nothing_down, is_held, level, panels_are_true, patch_on, reset_is_heard, sounds_are_heard,
}

pub type Stage {
  sender: Sender,
  receiver: Receiver,
  // Every packet of every session, since any of them may still arrive.
  pub readonly sent: List<SentPacket> = [],
  // Everything that the synthesizer had been told by the time this receiver was ready, and since.
  pub readonly heard_earlier: List<Event> = [],
  pub readonly heard: List<Event> = [],
  // The newest packet that has reached it is the last of this many.
  pub readonly processed: Size = 0,
  // When that packet first arrived.
  pub readonly arrived_at: Moment = Moment.epoch(),
  // The packets that were past the delay limit when they arrived as the newest.
  too_late: ProofOnly<List<SentPacket>> = proof_only([]),
  // The score of the newest packet's session, as far as the last one that the receiver played.
  applied: ProofOnly<List<Bar>> = proof_only([]),
}
  // No earlier receiver has left anything down, so the promises needn't mention what it played (see
  // `past_at_rest_is_harmless`).
  claim has_nothing_down(@heard_earlier)
  // The receiver's record is true of the synthesizer, and of the score that it has applied.
  claim panels_of(@receiver).follows(Panels {}, @heard)
  claim has_kept_up(@receiver, @applied)
  claim arrival_of(@receiver) == @arrived_at
  claim remembers_skips(@receiver, @too_late)
  claim every each in @too_late { @sent.has(each) }
  // The rest say that the packets and both ends are all at points along one performance.
  claim comes_before(newest_of(@receiver).session, @applied, session_of(@sender), score_of(@sender))
  claim if newest_of(@receiver).session == session_of(@sender) {
    newest_of(@receiver).sequence <= score_of(@sender).size
  }
  claim every each in @sent {
    comes_before(each.session(), each.score, session_of(@sender), score_of(@sender))
      and agree(newest_of(@receiver).session, @applied, each.session(), each.score)
  }
  claim @processed <= @sent.size
  claim every i, each in @sent { (i < @processed) == not is_newer(each, newest_of(@receiver)) }
  claim every j, b in @sent {
    every i in 0..j { is_newer(b, @sent[i].name()) }
  }
  claim every a in @sent {
    every b in @sent { agree(a.session(), a.score, b.session(), b.score) }
  }

// A packet, and what had been played in its session when it was sent.
pub type SentPacket {
  bytes: List<u8>,
  contents: ProofOnly<Contents>,
  score: ProofOnly<List<Bar>>,
  calls: ProofOnly<List<Given>>,
}
  claim @contents.is_written_in(@bytes) and @contents.ends(@score)
  claim accounts_for(@calls, @score)

spec fn SentPacket.session(self) -> Session { @contents.header.session }

spec fn SentPacket.name(self) -> Confirmation {
  Confirmation { session: @session(), sequence: @contents.header.sequence }
}

spec fn is_newer(packet: SentPacket, than: Confirmation) -> Bool {
  packet.session() > than.session
    or packet.session() == than.session and packet.score.size > than.sequence
}

pub fn Stage.new(
  session: Session,
  lateness_limit: Duration,
  timeout: Duration = 1s,
  delay_limit: Duration? = none,
) -> Stage {
  Stage { sender: Sender(session), receiver: Receiver(lateness_limit, timeout, delay_limit) }
}

pub fn Stage.send(edit self, played: [Event], now: Moment) {
  spec before = @sender
  var bytes = List<u8>()
  @sender.send(played, now, edit bytes)
  @sent.push(SentPacket {
    bytes,
    contents: proof_only(next_packet(before, last_events_of(@sender), now)),
    score: proof_only(score_of(@sender)),
    calls: proof_only(calls_of(@sender)),
  })
}

pub fn Stage.set_shift(edit self, channel: Channel, shift: Shift) {
  @sender.set_shift(channel, shift)
}

// Any packet may arrive, at any time and any number of times. One that never does is lost.
pub fn Stage.deliver(edit self, index: Size, now: Moment) -> Outcome {
  require index < @sent.size
  spec arrived = (old @sent)[index]
  spec is_newest = index >= old @processed

  // A good packet is never refused, and the synthesizer is only ever told more.
  claim succeeds
  claim (old @heard).is_prefix_of(@heard)

  // A packet is stale just if it has arrived before, or a newer one has. A newer one with the whole
  // state is always played, and `outcome_of` covers the others.
  claim if succeeds { (result is :stale | :earlier_session) == not is_newest }
  claim @processed == max(old @processed, index + 1)
  claim if is_newest and arrived.contents.header.checkpoint == 0 {
    succeeds and result is :in_order | :repaired
  }

  // Nothing stays stuck once a newer packet has arrived, whatever the receiver makes of it, and
  // however the shifts have changed.
  claim if is_newest { has_nothing_stuck(@heard, arrived.score) }
  claim if is_newest { has_keys_down_for(@heard, arrived.calls) } by {
    held_notes_have_keys(@heard, arrived)
  }

  claim if succeeds {
    match result {
      :stale | :earlier_session => @heard == old @heard
      :needs_whole_state => @has_only_let_go(old self)
      :in_order | :repaired =>
        is_faithful(@heard, arrived.score) and @holds_due_notes(old self, arrived, now)
    }
  }

  claim if succeeds and result is not :needs_whole_state {
    @leaves_untouched_controls(old self, arrived) and @leaves_idle_channels(old self, arrived)
  }

  claim @starts_no_late_note(old self, arrived, now)
  claim @keeps_to_both_limits(old self, arrived, now)

  // A repair sets a channel's patch, bend, pressure and other controls before it starts its notes.
  // Only the packet's own events may move them afterward.
  claim score.notes_come_last(@heard_since(old self), except: arrived.contents.played)

  var receiver = @receiver, sounds = List<Event>()
  outcome = receiver.receive(@sent[index].bytes, now, edit sounds)
  spec delivery = Delivery {
    before: @receiver,
    applied: @applied,
    too_late: @too_late,
    arrived,
    now,
    after: receiver,
    sounds,
  }

  proof sounds_are_heard(panels_of(@receiver), panels_of(receiver), @heard, sounds)
  proof idle_channels_are_untouched(@receiver, arrived)
  if outcome is :in_order | :repaired {
    proof playing_keeps_promises(delivery, @heard + sounds)
  }

  if outcome == :needs_whole_state {
    proof dropping_keeps_up(delivery)
  }

  @receiver = receiver
  @heard.extend(sounds)
  if index >= @processed {
    @processed = index + 1
    @arrived_at = now
    @too_late = proof_only(delivery.too_late_after())
    @applied = proof_only(delivery.applied_after())
  }

  outcome
}

// Any bytes at all may come back: a confirmation that's late or repeated, or even a forged one.
pub fn Stage.confirm(edit self, message: [u8]) {
  @sender.confirm(message) catch _ {}
}

// The receiver writes a confirmation, and it gets through.
pub fn Stage.report(edit self) {
  claim succeeds

  // Whatever has happened, the sender then only stays quiet if the synthesizer is up to date.
  claim if not @sender.needs_heartbeat() { is_faithful(@heard, score_of(@sender)) }

  var message = List<u8>()
  @receiver.write_confirmation(edit message)
  @sender.confirm(message)
  if not @sender.needs_heartbeat() {
    proof keeping_up_is_faithful(@receiver, @applied, @heard)
    proof heartbeats_change_nothing(@heard, @applied, score_of(@sender))
  }
}

// The player stops, and the link works. One confirmation and two heartbeats put anything right.
pub fn Stage.settle(edit self, now: Moment) {
  claim succeeds and not @sender.needs_heartbeat() and is_faithful(@heard, score_of(@sender))

  @report()
  if @sender.needs_heartbeat() { @beat(now) }
  if @sender.needs_heartbeat() { @beat(now) }
}

fn Stage.beat(edit self, now: Moment) {
  claim succeeds
  claim if @sender.needs_heartbeat() {
    checkpoint_of(@sender) == 0 and checkpoint_of(old @sender) > 0
  } else {
    is_faithful(@heard, score_of(@sender))
  }

  @send([], now)
  _ = @deliver(@sent.size - 1, now)
  @report()
}

pub fn Stage.restart_sender(edit self, session: Session) {
  proved require session > session_of(@sender)

  @sender = Sender(session)
}

pub fn Stage.restart_synthesizer(
  edit self,
  lateness_limit: Duration,
  timeout: Duration = 1s,
  delay_limit: Duration? = none,
) {
  @receiver = Receiver(lateness_limit, timeout, delay_limit)
  @arrived_at = Moment.epoch()
  @heard_earlier = []
  @heard = []
  @processed = 0
  @too_late = proof_only([])
  @applied = proof_only([])
}

// The receiving program restarts, and the synthesizer keeps whatever it had down.
pub fn Stage.restart_receiver(
  edit self,
  lateness_limit: Duration,
  timeout: Duration = 1s,
  delay_limit: Duration? = none,
) {
  past = @heard_earlier + @heard
  @restart_synthesizer(lateness_limit, timeout, delay_limit)
  var sounds = List<Event>()
  @receiver.full_reset(edit sounds)
  proof reset_is_heard(past, sounds)
  proof silence_keeps_panels_new(panels_of(@receiver))
  @heard_earlier = past + sounds
}

// What's promised of `heard` also holds of a synthesizer with any past that left nothing down.
pub proof fn past_at_rest_is_harmless(past: [Event], heard: [Event], played: [Bar]) {
  require has_nothing_down(past)
  claim every channel: Channel, control: Control {
    if level(heard, channel, control) is some(at) { level(past + heard, channel, control) == at }
  }

  claim if is_faithful(heard, played) { is_faithful(past + heard, played) }

  prove every channel: Channel {
    has_chosen(patch_on(past + heard, channel), patch_on(heard, channel))
  } by {
    score.events_add_up(past, heard, channel)
    score.same_events_select_alike(
      heard,
      channel,
      selection_after(past, channel, Selection {}),
      Selection {},
    )
  }
}

pub fn Stage.silence(edit self) {
  claim has_nothing_down(@heard)

  var receiver = @receiver, sounds = List<Event>()
  receiver.silence(edit sounds)
  @hear_letting_go(receiver, sounds)
}

pub fn Stage.full_reset(edit self) {
  claim has_nothing_down(@heard)

  var receiver = @receiver, sounds = List<Event>()
  receiver.full_reset(edit sounds)
  @hear_letting_go(receiver, sounds)
}

// The caller gives the receiver the time, whether or not the keyboard is still there.
pub fn Stage.check_timeout(edit self, now: Moment) {
  spec has_waited = now - old @arrived_at > timeout_of(old @receiver)

  // However the keyboard went away, nothing is left down.
  claim if has_waited { has_nothing_down(@heard) }

  // No note is ended while newer packets keep arriving, and a rest of any length is harmless.
  claim if not has_waited or has_nothing_down(old @heard) { identical(self, old self) }

  var receiver = @receiver, sounds = List<Event>()
  receiver.check_timeout(now, edit sounds)
  @hear_letting_go(receiver, sounds)
}

// Takes on a receiver that has let go of everything or done nothing, and plays its sounds.
fn Stage.hear_letting_go(edit self, take receiver: Receiver, sounds: [Event]) {
  proved require receiver == @receiver or is_silenced(receiver, @receiver)
  proved require panels_of(receiver).follows(panels_of(@receiver), sounds)

  proof sounds_are_heard(panels_of(@receiver), panels_of(receiver), @heard, sounds)
  proof silence_keeps_up(@receiver, receiver, @applied)
  @receiver = receiver
  @heard.extend(sounds)
}
