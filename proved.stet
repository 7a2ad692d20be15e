// The package's promises, proved of the calls that a user makes and the bytes that they write. They
// are the claims in these files:
//
//   promises/stage.stet     `Stage`: over any link, nothing sticks, nothing starts late, duplicates
//                           are silent, and a dead sender doesn't drone.
//   promises/exchange.stet  `exchange`: a sender that's ignored for its session number is told so.
//   promises/input.stet     `reads_pieces_as_one`: it doesn't matter how MIDI bytes are split up.
//                           `Input`: a keyboard whose active sensing stops doesn't drone.
//
// What's promised of a single call is claimed by that call, in core/.

import ./promises/exchange
import ./promises/input
import ./promises/stage
