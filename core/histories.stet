// The sender's history of every channel, with one checkpoint for them all.

import ./bitmap { Bitmap }
import ./events { Channel, Event, Note, channel_count }
import ./history { History }
import ./journal { Journal }
import ./journals { journal_of }
import ./packet { Header, Sequence }
import ./score { Bar }

pub type Histories {
  pub readonly checkpoint: Sequence = 0,
  // It only goes up to the highest channel that has been played, so the others cost nothing.
  pub readonly channels: List<History>,
}
  claim 1 <= @channels.size <= channel_count
  claim every each in @channels { each.checkpoint == @checkpoint }

pub spec fn Histories.on(self, channel: Channel) -> History {
  if channel <= @channels.size { @channels[channel - 1] } else { History(@checkpoint) }
}

pub spec fn Histories.journals(self) -> List<Journal> { @channels.map(each => each.journal) }

pub spec fn Histories.remembers(self, played: [Bar]) -> Bool {
  every channel: Channel { @on(channel).remembers(played, channel) }
}

pub proof fn journals_fit(histories: Histories, played: [Bar], header: Header) {
  require histories.remembers(played)
  require header.checkpoint == histories.checkpoint, header.sequence == played.size + 1
  claim every channel: Channel { journal_of(histories.journals(), channel).fits(header) } by {
    history.journal_fits(histories.on(channel), played, channel, header)
  }
}

pub proof fn journals_are_true(histories: Histories, played: [Bar]) {
  require histories.remembers(played)
  claim every channel: Channel {
    journal_of(histories.journals(), channel).sums_up(played, channel, histories.checkpoint)
  } by {
    history.journal_is_true(histories.on(channel), played, channel)
  }
}

pub proof fn knows_what_is_down(histories: Histories, played: [Bar]) {
  require histories.remembers(played)
  claim every channel: Channel {
    histories.on(channel).has_any_down() == not score.is_at_rest(played, channel)
  } by {
    history.knows_what_is_down(histories.on(channel), played, channel)
  }
}

pub proof fn knows_what_is_held(histories: Histories, played: [Bar]) {
  require histories.remembers(played)
  claim every channel: Channel, note: Note {
    histories.held(channel).has(note) == (score.level_in(played, channel, :key(note)) == 127)
  }
}

pub fn Histories.new() -> Histories {
  claim result.remembers([]) and result.checkpoint == 0

  Histories { channels: [History(checkpoint: 0)] }
}

pub fn Histories.has_any_down(self) -> Bool {
  claim result == any channel: Channel { @on(channel).has_any_down() }

  @channels.any(each => each.has_any_down())
}

pub fn Histories.held(self, channel: Channel) -> Bitmap {
  if channel <= @channels.size { @channels[channel - 1].held } else { Bitmap() }
}

// Adds the events of the next packet.
pub fn Histories.record(edit self, played: [Event], header: Header) {
  require header.sequence > @checkpoint
  claim @checkpoint == old @checkpoint
  claim every channel: Channel {
    @on(channel).adds(played, channel, header, (old self).on(channel))
  }

  for event in played { @record_event(event, header) }
}

fn Histories.record_event(edit self, event: Event, header: Header) {
  require header.sequence > @checkpoint
  claim @checkpoint == old @checkpoint
  claim every channel: Channel {
    @on(channel).adds([event], channel, header, (old self).on(channel))
  }

  if event.channel > @channels.size { @channels.grow_to(event.channel, History(@checkpoint)) }
  @channels[event.channel - 1].record(event.action, header)
}

// Drops the changes that a receiver has once it has processed this packet.
pub fn Histories.trim(edit self, confirmed: Sequence) {
  claim @checkpoint == max(old @checkpoint, confirmed)
  claim every channel: Channel { @on(channel).knows_same_as((old self).on(channel)) }

  @checkpoint = max(@checkpoint, confirmed)
  for edit each in @channels { each.trim(confirmed) }
}

// Puts back everything that has been trimmed.
pub fn Histories.rewind(edit self) {
  claim @checkpoint == 0
  claim every channel: Channel { @on(channel).knows_same_as((old self).on(channel)) }

  @checkpoint = 0
  for edit each in @channels { each.rewind() }
}
