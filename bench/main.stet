// Times a packet's whole trip: sending it, receiving it and confirming it.

import notewire { Event, Receiver, Sender }

// Sends `opening` and then a million packets of playing. One in `arrive_every` arrives.
fn run(title: Str, opening: [Event], arrive_every: Int, confirms: Bool) {
  packets = 1_000_000
  var sender = Sender(session: 1), receiver = Receiver()
  var packet = List<u8>(), confirmation = List<u8>(), sounds = List<Event>()
  var now = Moment.epoch(), bytes = 0, heard = 0
  sender.send(opening, now, edit packet)

  start = Clock.monotonic()
  for i in 0..packets {
    now += 1ms
    note = u8(21 + i / 2 * 7 % 88)
    sender.send(
      [Event(1, if i % 2 == 0 { :press(note, 80) } else { :release(note) })],
      now,
      edit packet,
    )
    bytes += packet.size
    if i % arrive_every != 0 { continue }

    _ = receiver.receive(packet, now, edit sounds)
    heard += sounds.size
    if confirms {
      receiver.write_confirmation(edit confirmation)
      sender.confirm(confirmation)
    }
  }

  nanos = (Clock.monotonic() - start).micros() * 1000 / packets
  Console.print("{title}: {nanos} ns and {bytes / packets} bytes a packet, {heard} events heard")
}

fn main() {
  everything = List.filled_by(128, i => Event(1, :press(u8(i), 80)))
    + List.filled_by(128, i => Event(1, :knob(u8(i), 80)))

  run("no loss", [], arrive_every: 1, confirms: true)
  run("two in three lost", [], arrive_every: 3, confirms: true)
  run(
    "every key and knob, half lost, never confirmed",
    everything,
    arrive_every: 2,
    confirms: false,
  )
}
