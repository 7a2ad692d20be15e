// Sends a MIDI keyboard's events over a link that loses, repeats and reorders packets.
//
// A Sender turns events into packets, and a Receiver turns packets into events for a synthesizer.
// Neither reads a clock or touches the network, so the caller passes the time and moves the bytes.

pub module

must only panic explicitly

import ./core/events
import ./core/frame
import ./core/midi
import ./core/packet
import ./core/receiver
import ./core/sender
import ./core/transposer

pub type Channel = events.Channel
pub type Note = events.Note
pub type Velocity = events.Velocity
pub type Pedal = events.Pedal
pub type Knob = events.Knob
pub type Level = events.Level
pub type Bend = events.Bend
pub type Program = events.Program
pub type Action = events.Action
pub type Event = events.Event

pub type Session = packet.Session
pub type Shift = transposer.Shift
pub type Sender = sender.Sender
pub type Receiver = receiver.Receiver
pub type Outcome = receiver.Outcome
pub type Damaged = frame.Damaged
pub type NeverSent = sender.NeverSent
pub type LaterSession = sender.LaterSession

pub type MidiReader = midi.MidiReader

// Replaces what's in `out` with the MIDI bytes of these events, each with its status byte. Knobs
// 64, 66, 67 and those above 119 are left out, since a synthesizer wouldn't take them as knobs.
pub fn write_midi(sounds: [Event], edit out: List<u8>) { midi.write(sounds, edit out) }
