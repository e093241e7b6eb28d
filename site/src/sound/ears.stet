// How much of a vendor's voice reaches each ear.
import ../rules/placement { Placement }
import ../rules/vendor { Vendor }

// These multiply the samples, so an ear's power goes by their squares.
pub data Ears { left: F64, right: F64 }

pub fn Ears.is_lopsided(self) -> Bool { @left != @right }

// The squares add up to two wherever a voice stands. Web Audio's own panner makes that one, which
// would be 3 dB quieter than the middle.
pub table gains(placement: Placement, vendor: Vendor) -> Ears {
  :middle | _      => Ears { left: 1.0, right: 1.0 }
  :stalls | :bruno => Ears { left: 1.371, right: 0.344 }
  :stalls | :mira  => Ears { left: 1.264, right: 0.633 }
  :stalls | :tomas => Ears { left: 1.0, right: 1.0 }
  :stalls | :odile => Ears { left: 0.633, right: 1.264 }
  :stalls | :kofi  => Ears { left: 0.344, right: 1.371 }
}
