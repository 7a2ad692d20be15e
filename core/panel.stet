// The keys, pedals and knobs as the synthesizer has them. Every event that a receiver gives out
// passes through here, so the two can't disagree.

import ./bitmap { Bitmap }
import ./events { Event, Knob, Level, Note, Pedal }

pub type Panel {
  pub readonly held: Bitmap = Bitmap(),
  pedals: [Level; 3] = [0; 3],
  // A synthesizer has its own starting value for each knob, so none is assumed.
  knobs: [Level?; 128] = [none; 128],
}

pub fn Panel.new() -> Panel { Panel {} }

pub fn Panel.pedal(self, pedal: Pedal) -> Level { @pedals[Int(pedal)] }
pub fn Panel.knob(self, knob: Knob) -> Level? { @knobs[knob] }

// Some synthesizers give each press a voice that needs its own release, so a key's presses and
// releases are made to alternate.
pub fn Panel.play(edit self, event: Event, edit sounds: List<Event>) {
  match event {
    :press(note, _) => {
      if @held.has(note) { sounds.push(:release(note)) }
      @held.add(note)
    }
    :release(note) => {
      if not @held.has(note) { return }
      @held.remove(note)
    }
    :pedal(pedal, level) => @pedals[Int(pedal)] = level
    :knob(knob, level) => @knobs[knob] = level
  }

  sounds.push(event)
}

// Releases every key and lifts every pedal. Knobs make no sound, so they stay where they are.
pub fn Panel.silence(edit self, edit sounds: List<Event>) {
  for note in copy @held { @play(:release(note), edit sounds) }
  for pedal in Pedal.all {
    if @pedal(pedal) != 0 { @play(:pedal(pedal, 0), edit sounds) }
  }
}
