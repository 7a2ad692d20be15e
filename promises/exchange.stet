// What's promised to a sender whose session number is too low.

import ../core/events { Event }
import ../core/receiver { Outcome, Receiver, newest_of }
import ../core/sender { LaterSession, Sender, session_of }

// A packet goes out and its confirmation comes back. Unlike a Stage's, these two ends may have had
// any past, as when a spare keyboard is switched on.
pub fn exchange(
  edit sender: Sender,
  edit receiver: Receiver,
  played: [Event],
  now: Moment,
) -> Outcome {
  // A sender that's ignored for its number is told so, with the number that it has to beat.
  spec ahead = newest_of(old receiver).session
  claim if succeeds { result != :earlier_session }
  claim if session_of(old sender) < ahead {
    fails LaterSession { session } and session == ahead
  } else {
    never fails LaterSession
  }

  var message = List<u8>(), sounds = List<Event>()
  sender.send(played, now, edit message)
  outcome = receiver.receive(message, now, edit sounds)
  receiver.write_confirmation(edit message)
  sender.confirm(message)
  outcome
}
