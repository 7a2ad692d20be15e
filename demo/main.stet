// Plays a tune over a bad link, and draws what three synthesizers hold down: one on a cable, one
// that just plays whatever packets arrive, and one behind a Receiver.
//
// Its one argument is a seed for the link's faults.

import notewire { Event, Note, Receiver, Sender }
import ../link { Conditions, Link }

const bad_day = Conditions { loss: 0.25, burst: 0.5, duplication: 0.1, delay: 3ms, jitter: 4ms }
const heartbeat_ms = 5
const reminder_ms = 100
const beat_ms = 400
const column_ms = 100

// The start of "Ode to Joy".
const tune: List<Note> = [64, 64, 65, 67, 67, 65, 64, 62, 60, 60, 62, 64, 64, 62, 62]
const keys: List<(Note, Text)> = [(67, "G"), (65, "F"), (64, "E"), (62, "D"), (60, "C")]

fn played_at(ms: Size) -> List<Event> {
  note = tune.get(ms / beat_ms) else return []
  if ms % beat_ms == 0 { return [Event(1, :press(note, 80))] }
  if ms % beat_ms == beat_ms * 3 / 4 { [Event(1, :release(note))] } else { [] }
}

// A synthesizer that draws a piano roll.
type Roll { held: Set<Note> = Set(), columns: List<Set<Note>> = [] }

fn Roll.play(edit self, events: [Event]) {
  for event in events {
    match event.action {
      :press(note, _) => @held.add(note)
      :release(note) => _ = @held.swap_remove(note)
      else => {}
    }
  }
}

fn Roll.print(self, title: Str) {
  Console.print("{title}: {@held.size.with_noun("note", "notes")} stuck at the end")
  for (note, name) in keys {
    Console.print(
      "  {name} {@columns.map(held => if held.has(note) { "#" } else { "." }).join("")}"
    )
  }

  Console.print("")
}

fn chosen_seed() -> u64? {
  match Env.args() {
    [] => 4
    [argument] => argument.to_u64()
    else => none
  }
}

fn main() -> u8 {
  seed = chosen_seed() else {
    Log.line("usage: demo [SEED]")
    return 2
  }

  var sender = Sender(session: 1), receiver = Receiver()
  var out = Link(bad_day, seed), back = Link(bad_day, ~seed), bare_link = Link(bad_day, seed)
  var cable = Roll {}, bare = Roll {}, repaired = Roll {}
  var message = List<u8>(), sounds = List<Event>(), bytes_sent = 0, gaps = 0

  for ms in 0..(tune.size + 2) * beat_ms {
    now = Moment.epoch() + ms * 1ms
    played = played_at(ms)

    // The keyboard's end.
    while back.next(now) is some(confirmation) { sender.confirm(confirmation) }
    if not played.is_empty() or sender.needs_heartbeat() and ms % heartbeat_ms == 0 {
      sender.send(played, now, edit message)
      out.send(message, now)
      bytes_sent += message.size
    }

    // The synthesizer's end.
    while out.next(now) is some(packet) {
      if receiver.receive(packet, now, edit sounds) == :repaired { gaps += 1 }
      repaired.play(sounds)
      receiver.write_confirmation(edit message)
      back.send(message, now)
    }

    if ms % reminder_ms == 0 {
      receiver.write_confirmation(edit message)
      back.send(message, now)
    }

    // The two to compare it with. A bare packet only says which events of the tune it stands for.
    cable.play(played)
    if not played.is_empty() { bare_link.send(u32(ms).le_bytes(), now) }
    while bare_link.next(now) is some(packet) { bare.play(played_at(packet.load_le32(0))) }

    if ms % column_ms == column_ms / 2 {
      cable.columns.push(cable.held)
      bare.columns.push(bare.held)
      repaired.columns.push(repaired.held)
    }
  }

  cable.print("On a cable")
  bare.print("With no journal")
  repaired.print("With notewire")
  Console.print("{out.lost} of {out.sent} packets were lost, and {gaps} gaps were repaired.")
  Console.print("A packet took {bytes_sent / out.sent} bytes on average.")
  0
}
