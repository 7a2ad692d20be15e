// What a player calls a sound. Here it's a patch, since `sounds` are the events that a receiver
// gives out.

import ./events { Knob, Level, Program }

pub const coarse_bank_knob: Knob = 0
pub const fine_bank_knob: Knob = 32

// The levels of those two knobs. One that hasn't been turned has none.
pub data Bank { coarse: Level? = none, fine: Level? = none }

// A program, and the bank when it was chosen. Turning a bank knob later doesn't change it.
pub data Patch { program: Program, bank: Bank }

// Whether a synthesizer with this patch has the one that the player chose. A bank knob that the
// player hadn't turned is ignored, since an earlier session may have left it anywhere.
pub fn Patch.serves_as(self, chosen: Patch) -> Bool {
  @program == chosen.program and @bank.serves_as(chosen.bank)
}

pub fn Bank.serves_as(self, chosen: Bank) -> Bool {
  (chosen.coarse is none or @coarse == chosen.coarse)
    and (chosen.fine is none or @fine == chosen.fine)
}
