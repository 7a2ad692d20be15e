// This file is only here for its proof, which is that journals and repairs fit together. It hands
// each journal straight to the repair, so it says nothing about how packets are written or read.

import ./core/bitmap { Bitmap }
import ./core/events { Event, Knob, Note, Pedal }
import ./core/history { History }
import ./core/packet { Header, Sequence }
import ./core/panel { Panel }
import ./core/repair { Gap }

// A packet that's overtaken is dropped when it arrives, so here it counts as lost.
pub type Step =
  | lose(List<Event>, Moment)
  | deliver(List<Event>, Moment, Arrival)
  | confirm(Sequence)
  | ask_for_whole_state

pub data Arrival { now: Moment, lateness_limit: Duration, superseded: Bitmap }

// One synthesizer is on a cable and gets every event, and the other is across the link.
data Run {
  history: History = History(),
  cabled: Panel = Panel(),
  remote: Panel = Panel(),
  sent: Sequence = 0,
  last_seen: Sequence = 0,
}

// Returns the two synthesizers after any steps, from the start of a session.
pub fn play_both(steps: [Step]) -> (Panel, Panel) {
  claim if steps.last() is some(:deliver(_, _, _)) { is_faithful(result.1, result.0) }

  var run = Run {}
  for at, step in steps {
    invariant run.is_sound()
    invariant if steps[..at].last() is some(:deliver(_, _, _)) {
      is_faithful(run.remote, run.cabled)
    }

    match step {
      :lose(played, sent_at) => run.send(played, sent_at, arrives: false)
      :deliver(played, sent_at, arrival) => {
        run.catch_up(arrival)
        run.send(played, sent_at, arrives: true)
      }
      // A receiver only confirms what it has seen.
      :confirm(sequence) => if sequence <= run.last_seen { run.history.trim(sequence) }
      :ask_for_whole_state => run.history.rewind()
    }
  }

  (run.cabled, run.remote)
}

// No key is held that the player has released, and the pedals and knobs match exactly.
pub spec fn is_faithful(remote: Panel, cabled: Panel) -> Bool {
  (every note: Note {
    if remote.held.has(note) { cabled.held.has(note) }
  })
    and (every pedal: Pedal { remote.pedal(pedal) == cabled.pedal(pedal) })
    and every knob: Knob { remote.knob(knob) == cabled.knob(knob) }
}

fn Run.catch_up(edit self, arrival: Arrival) {
  proved require @is_sound()
  claim @is_sound() and is_faithful(@remote, @cabled)

  if @last_seen == @sent { return }
  Arrival { now, lateness_limit, superseded } = arrival
  gap = Gap { last_seen: @last_seen, superseded, now, lateness_limit }
  var sounds = List<Event>()
  repair.repair(edit @remote, @history.journal, gap, edit sounds)
}

fn Run.send(edit self, played: [Event], sent_at: Moment, arrives: Bool) {
  proved require @is_sound() and if arrives { is_faithful(@remote, @cabled) }
  claim @is_sound() and if arrives { is_faithful(@remote, @cabled) }

  @sent += 1
  header = Header { session: 0, sequence: @sent, checkpoint: @history.checkpoint, sent_at }
  if arrives { @last_seen = @sent }
  var sounds = List<Event>()
  for event in played {
    // An event that reaches both synthesizers keeps them in step.
    invariant @is_sound() and if arrives { is_faithful(@remote, @cabled) }

    @history.record_event(event, header)
    @cabled.play(event, edit sounds)
    if arrives { @remote.play(event, edit sounds) }
  }
}

// The history describes the cabled synthesizer, and the remote one is right about everything that
// hasn't changed since the last packet that it saw.
spec fn Run.is_sound(self) -> Bool {
  @history.checkpoint <= @last_seen <= @sent
    and (every note: Note {
      @history.held.has(note) == @cabled.held.has(note)
        and @history.key_changed_in[note] <= @sent
        and if @history.key_changed_in[note] <= @last_seen and @remote.held.has(note) {
          @cabled.held.has(note)
        }
    })
    and (every knob: Knob {
      changed_in = @history.knob_changed_in[knob]
      changed_in <= @sent
        and (if changed_in > 0 { @cabled.knob(knob) == @history.journal.knobs[knob] })
        and if changed_in <= @last_seen { @remote.knob(knob) == @cabled.knob(knob) }
    })
    and every pedal: Pedal {
      past = @history.pedals[Int(pedal)]
      past.changed_in <= @sent
        and @cabled.pedal(pedal) == past.level
        and if past.changed_in <= @last_seen { @remote.pedal(pedal) == past.level }
    }
}
