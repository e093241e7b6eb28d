// How much of a vendor's voice reaches each ear.
import ../rules/placement { Placement }
import ../rules/vendor { Vendor }

// These multiply the samples, so an ear's power goes by their squares.
pub data Ears { left: F64, right: F64 }

pub fn Ears.is_lopsided(self) -> Bool { @left != @right }

// The squares add up to two wherever a voice stands. Web Audio's own panner makes that one, which
// would be 3 dB quieter than the middle.
pub table gains(placement: Placement, vendor: Vendor) -> Ears {
  :middle | _      => Ears { left: 1.0, right: 1.0 }
  :stalls | :bruno => Ears { left: 1.371, right: 0.344 }
  :stalls | :mira  => Ears { left: 1.264, right: 0.633 }
  :stalls | :tomas => Ears { left: 1.0, right: 1.0 }
  :stalls | :odile => Ears { left: 0.633, right: 1.264 }
  :stalls | :kofi  => Ears { left: 0.344, right: 1.371 }
}

pub proof fn a_voice_comes_from_its_own_stall(vendor: Vendor) {
  spec (left, right) = (gains(:stalls, vendor).left, gains(:stalls, vendor).right)
  claim match vendor {
    :bruno => is_12_db_over(left, right)
    :mira => is_6_db_over(left, right)
    :tomas => left == right
    :odile => is_6_db_over(right, left)
    :kofi => is_12_db_over(right, left)
  }

  claim gains(:middle, vendor) == Ears { left: 1.0, right: 1.0 }
}

// The bounds are 1 dB either side, rounded inward.
spec fn is_12_db_over(near: F64, far: F64) -> Bool { 3.55 * far <= near <= 4.46 * far }
spec fn is_6_db_over(near: F64, far: F64) -> Bool { 1.78 * far <= near <= 2.23 * far }

// Loudness never gives a vendor away: no place adds power, or takes as much as 0.1 dB.
pub proof fn a_voice_is_no_louder_for_its_place(placement: Placement, vendor: Vendor) {
  spec heard = gains(placement, vendor)
  claim 1.96 <= heard.left * heard.left + heard.right * heard.right <= 2.0
}
