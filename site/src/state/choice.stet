// The vendor whom the first screen and the workshop are about.
import ../rules/vendor { Vendor }
import ./crowd

var picked: Vendor? = none

pub live vendor: Vendor = @picked else crowd.built_around

// The listener picks a vendor by meeting them, or by coming out of a morning with them.
pub fn pick(chosen: Vendor) { @picked = chosen }

// From now on it's whomever the crowd is built around.
pub fn leave_to_crowd() { @picked = none }
