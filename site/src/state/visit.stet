// The listener's visit to the market.
import ../rules/vendor { Vendor }

pub var target = Vendor.mira

pub fn choose(vendor: Vendor) { @target = vendor }
