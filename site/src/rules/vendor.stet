// The five people who keep stalls in the market.
import ./voice { Voice }

pub table Vendor | label: Str | wares: Str {
  bruno          | "Bruno"    | "tomatoes"
  mira           | "Mira"     | "lemons"
  tomas          | "Tomas"    | "sardines"
  odile          | "Odile"    | "plums"
  kofi           | "Kofi"     | "melons"
}

// The voice in which a vendor sings when they're the one to follow. Each trait is one step from an
// end of its scale, so rivals can stand at the same distances whoever is chosen.
pub fn Vendor.voice(self) -> Voice {
  match self {
    :bruno => Voice { pitch: :low, vowel: :oh, pace: :slow }
    :mira => Voice { pitch: :high, vowel: :eh, pace: :slow }
    :tomas => Voice { pitch: :low, vowel: :eh, pace: :quick }
    :odile => Voice { pitch: :high, vowel: :oh, pace: :quick }
    :kofi => Voice { pitch: :low, vowel: :oh, pace: :quick }
  }
}
