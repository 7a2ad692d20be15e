// Why a Stage's claims hold.

part of stage

// Whether the first is an earlier point in the keyboard's life than the second, or the same one.
spec fn comes_before(session: Session, start: [Bar], later_session: Session, whole: [Bar]) -> Bool {
  session < later_session or session == later_session and start.is_prefix_of(whole)
}

// Within a session, a shorter score is the start of a longer one.
spec fn agree(session: Session, start: [Bar], other_session: Session, whole: [Bar]) -> Bool {
  if session == other_session and start.size <= whole.size { start.is_prefix_of(whole) }
}

// The receiver is faithful to the score that it has applied, but for what `silence` lets go of.
spec fn has_kept_up(receiver: Receiver, applied: [Bar]) -> Bool {
  opaque
  applied.size == last_played_of(receiver)
    and (every channel: Channel {
      has_chosen(panels_of(receiver).on(channel).patch, selection_in(applied, channel).patch)
    })
    and every channel: Channel, control: Control {
      has_kept_up_with(channel, control, receiver, applied)
    }
}

spec fn has_kept_up_with(
  channel: Channel,
  control: Control,
  receiver: Receiver,
  applied: [Bar],
) -> Bool {
  at = panels_of(receiver).on(channel).level(control)
  played = level_in(applied, channel, control)
  match control {
    :key(_) => at == 0 or at == played
    :pedal(_) | :bend | :pressure =>
      at == (played else rest_of(control)) or at == rest_of(control) and wants_whole_state(receiver)
    :knob(_) | :program => played is none or at == played
  }
}

// The receiver knows each key's last press that came too late, unless it has played a packet since.
spec fn remembers_skips(receiver: Receiver, too_late: [SentPacket]) -> Bool {
  opaque
  newest = newest_of(receiver)
  (every each in too_late { not is_newer(each, newest) })
    and (every each in too_late {
      every channel: Channel, note: Note {
        if each.session() == newest.session and each.plays(channel, note) {
          each.score.size <= max(last_played_of(receiver), skipped_of(receiver, channel, note))
        }
      }
    })
    and every channel: Channel, note: Note {
      skipped = skipped_of(receiver, channel, note)
      skipped == 0 or is_among(too_late, newest.session, skipped, channel, note)
    }
}

proof fn silence_keeps_panels_new(panels: Panels) {
  require panels.is_silenced(Panels {})
  claim panels.follows(Panels {}, [])

  prove every channel: Channel, control: Control {
    panels.on(channel).level(control) == Panels {}.on(channel).level(control)
  }
}

proof fn keeping_up_is_faithful(receiver: Receiver, applied: [Bar], heard: [Event]) {
  require has_kept_up(receiver, applied), not wants_whole_state(receiver)
  require panels_of(receiver).follows(Panels {}, heard)
  claim is_faithful(heard, applied)

  panels_are_true(panels_of(receiver), heard)
}

proof fn held_notes_have_keys(heard: [Event], arrived: SentPacket) {
  require has_nothing_stuck(heard, arrived.score)
  claim has_keys_down_for(heard, arrived.calls)
}

proof fn heartbeats_change_nothing(heard: [Event], applied: [Bar], whole: [Bar]) {
  require is_faithful(heard, applied),
    applied.is_prefix_of(whole),
    score.is_quiet_after(applied.size, whole)
  claim is_faithful(heard, whole)

  if applied.size < whole.size {
    heartbeats_change_nothing(heard, applied, whole[..whole.size - 1])
  }
}

// What had been played before this packet.
spec fn SentPacket.earlier(self) -> List<Bar> { @score[..@score.size - 1] }

// A receiver that has kept up with `applied` takes a packet.
spec data Delivery {
  before: Receiver,
  applied: List<Bar>,
  too_late: List<SentPacket>,
  arrived: SentPacket,
  now: Moment,
  after: Receiver,
  sounds: List<Event>,
}

spec fn Delivery.outcome(self) -> Outcome { outcome_of(@before, @arrived.contents.header) }

// These two are what a Stage keeps, if the packet is a newer one.
spec fn Delivery.too_late_after(self) -> List<SentPacket> {
  if is_past_delay_limit(@before, @arrived, @now) { @too_late + [@arrived] } else { @too_late }
}

spec fn Delivery.applied_after(self) -> List<Bar> {
  if @outcome() is :in_order | :repaired { return @arrived.score }
  if @arrived.session() > newest_of(@before).session { [] } else { @applied }
}

spec fn Delivery.starts_well(self) -> Bool {
  has_kept_up(@before, @applied)
    and agree(newest_of(@before).session, @applied, @arrived.session(), @arrived.score)
    and remembers_skips(@before, @too_late)
    and (every each in @too_late {
      agree(each.session(), each.score, @arrived.session(), @arrived.score)
    })
}

spec fn Delivery.is_played(self) -> Bool {
  @starts_well()
    and @outcome() is :in_order | :repaired
    and has_played(@before, @arrived.contents, @now, @after, @sounds)
}

spec fn Delivery.is_right_about(self, channel: Channel, control: Control) -> Bool {
  at = panels_of(@after).on(channel).level(control)
  has_kept_up_with(channel, control, @after, @arrived.score)
    and (if is_untouched(channel, control, @before, @arrived) {
      at == panels_of(@before).on(channel).level(control)
    })
    and if control is :key(note) and is_due(channel, note, @before, @too_late, @arrived, @now) {
      at == 127
    }
}

spec fn Delivery.has_right_patch(self, channel: Channel) -> Bool {
  current = panels_of(@after).on(channel).patch
  has_chosen(current, selection_in(@arrived.score, channel).patch)
    and if is_untouched(channel, :program, @before, @arrived) {
      current == panels_of(@before).on(channel).patch
    }
}

spec fn Delivery.has_no_late_note(self) -> Bool {
  every sound in @sounds {
    if sound.action is :press(note, _) {
      @arrived.contents.played.has(sound) and not is_past_delay_limit(@before, @arrived, @now)
        or is_missed_in_time(sound, note, @before, @too_late, @arrived, @now)
    }
  }
}

proof fn playing_keeps_promises(delivery: Delivery, heard: [Event]) {
  require delivery.is_played(), panels_of(delivery.after).follows(Panels {}, heard)
  claim has_kept_up(delivery.after, delivery.arrived.score)
  claim is_faithful(heard, delivery.arrived.score)
  claim every channel: Channel, control: Control { delivery.is_right_about(channel, control) }
  claim every channel: Channel { delivery.has_right_patch(channel) }
  claim delivery.has_no_late_note()
  claim remembers_skips(delivery.after, delivery.too_late_after())

  playing_is_right(delivery)
  no_late_note_starts(delivery)
  playing_remembers_skips(delivery)
  keeping_up_is_faithful(delivery.after, delivery.arrived.score, heard)
}

proof fn playing_is_right(delivery: Delivery) {
  require delivery.is_played()
  claim every channel: Channel, control: Control { delivery.is_right_about(channel, control) } by {
    playing_is_right_about(channel, control, delivery)
  }

  claim every channel: Channel { delivery.has_right_patch(channel) } by {
    patch_is_right(channel, delivery)
  }

  claim has_kept_up(delivery.after, delivery.arrived.score)
}

// Either the packet moves the control, or its journal has the last change, or that change was no
// later than the checkpoint, and so the receiver had it already.
proof fn playing_is_right_about(channel: Channel, control: Control, delivery: Delivery) {
  require delivery.is_played()
  claim delivery.is_right_about(channel, control) by { cases control }

  Delivery { before, arrived, now, after, .. } = delivery
  repaired = caught_up(before, arrived.contents, now, channel, control)
  is_late = is_past_delay_limit(before, arrived, now)
  prove panels_of(after).on(channel).level(control)
    == level_after_own(arrived.contents.played, is_late, channel, control, repaired)
  repair_is_right_about(channel, control, delivery)
  if control is :key(note) { only_late_presses_are_skipped(channel, note, delivery) }
  prove journal_of(arrived.contents.journals, channel)
    .sums_up(arrived.earlier(), channel, arrived.contents.header.checkpoint)
}

proof fn repair_is_right_about(channel: Channel, control: Control, delivery: Delivery) {
  require delivery.is_played()

  spec before = delivery.before
  spec arrived = delivery.arrived
  spec at = caught_up(before, arrived.contents, delivery.now, channel, control)
  spec played = level_in(arrived.earlier(), channel, control)
  claim match control {
    :key(_) => at == 0 or at == played
    :pedal(_) | :bend | :pressure => at == (played else rest_of(control))
    :knob(_) | :program => played is none or at == played
  } by {
    cases control
  }

  claim if is_untouched(channel, control, before, arrived) {
    at == panels_of(before).on(channel).level(control)
  } by {
    cases control
  }

  checkpoint = arrived.contents.header.checkpoint
  prove has_kept_up_with(channel, control, before, delivery.applied)
  prove journal_of(arrived.contents.journals, channel)
    .sums_up(arrived.earlier(), channel, checkpoint)
  if control is :program { score.selection_has_the_levels(arrived.earlier(), channel) }
  if control is :knob(_) {
    score.patch_has_the_bank(checkpoint, arrived.earlier(), channel)
  }

  if arrived.session() == newest_of(before).session {
    score.quiet_bars_change_nothing(delivery.applied, arrived.earlier(), channel, control)
  }
}

// After the repair, the synthesizer has the player's bank and patch. So the packet's own events
// choose the same patch at both ends.
proof fn patch_is_right(channel: Channel, delivery: Delivery) {
  require delivery.is_played()
  claim delivery.has_right_patch(channel)

  Delivery { before, arrived, after, .. } = delivery
  played = arrived.contents.played
  repaired = caught_up_selection(before, arrived.contents, channel)
  repaired_patch_is_right(channel, delivery)
  score.same_events_select_alike(
    played,
    channel,
    repaired,
    selection_in(arrived.earlier(), channel),
  )
  score.events_select(played, channel, repaired)
}

proof fn repaired_patch_is_right(channel: Channel, delivery: Delivery) {
  require delivery.is_played()

  spec before = delivery.before
  spec arrived = delivery.arrived
  spec repaired = caught_up_selection(before, arrived.contents, channel)
  spec chosen = selection_in(arrived.earlier(), channel)
  claim repaired.bank.serves_as(chosen.bank) by {
    repair_is_right_about(channel, :knob(0), delivery)
    repair_is_right_about(channel, :knob(32), delivery)
    prove repaired.bank.coarse
      == caught_up(before, arrived.contents, delivery.now, channel, :knob(0))
    prove repaired.bank.fine
      == caught_up(before, arrived.contents, delivery.now, channel, :knob(32))
  }

  claim has_chosen(repaired.patch, chosen.patch)
  claim if is_untouched(channel, :program, before, arrived) {
    repaired.patch == panels_of(before).on(channel).patch
  }

  checkpoint = arrived.contents.header.checkpoint
  prove has_chosen(
    panels_of(before).on(channel).patch,
    selection_in(delivery.applied, channel).patch,
  )
  prove journal_of(arrived.contents.journals, channel).tone.patch
    == score.patch_since(checkpoint, arrived.earlier(), channel)
  score.selection_has_the_levels(arrived.earlier(), channel)
  if arrived.session() == newest_of(before).session {
    score.quiet_bars_keep_the_patch(delivery.applied, arrived.earlier(), channel)
  }
}

proof fn idle_channels_are_untouched(receiver: Receiver, arrived: SentPacket) {
  claim every channel: Channel, control: Control {
    if carries_on(receiver, arrived)
        and is_idle_after(last_played_of(receiver), arrived.score, channel) {
      is_untouched(channel, control, receiver, arrived)
    }
  }
}

proof fn silence_keeps_up(before: Receiver, after: Receiver, applied: [Bar]) {
  require has_kept_up(before, applied)
  claim if panels_of(after).is_silenced(panels_of(before)) and wants_whole_state(after) {
    (if last_played_of(after) == applied.size { has_kept_up(after, applied) })
      and if last_played_of(after) == 0 { has_kept_up(after, []) }
  }
}

proof fn no_late_note_starts(delivery: Delivery) {
  require delivery.is_played()

  claim delivery.has_no_late_note()
}

// A press that's newer than every late one of its key isn't taken for one of them.
proof fn only_late_presses_are_skipped(channel: Channel, note: Note, delivery: Delivery) {
  require delivery.is_played()

  spec arrived = delivery.arrived
  spec earlier = arrived.score[..arrived.score.size - 1]
  spec skipped = skipped_of(delivery.before, channel, note)
  claim if arrived.session() == newest_of(delivery.before).session
      and last_change(earlier, channel, :key(note)) is some(change) {
    skipped < change.packet
      or is_among(delivery.too_late, arrived.session(), change.packet, channel, note)
  }

  if skipped > 0 and arrived.session() == newest_of(delivery.before).session {
    prove skipped <= earlier.size
      and score.last_action(earlier[skipped - 1].played, channel, :key(note)) is not none
    score.nothing_follows_last_change(earlier, channel, :key(note), skipped)
  }
}

proof fn playing_remembers_skips(delivery: Delivery) {
  require delivery.is_played()
  claim remembers_skips(delivery.after, delivery.too_late_after())
}

proof fn dropping_keeps_up(delivery: Delivery) {
  spec before = delivery.before
  spec arrived = delivery.arrived

  require delivery.starts_well(), delivery.outcome() == :needs_whole_state
  require has_dropped(before, arrived.contents, delivery.now, delivery.after, delivery.sounds)

  claim has_kept_up(delivery.after, delivery.applied_after())
  claim remembers_skips(delivery.after, delivery.too_late_after())

  silence_keeps_up(before, delivery.after, delivery.applied)
}
