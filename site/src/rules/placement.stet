// Where voices come from: all from the middle, or each from its own vendor's stall.
pub type Placement = middle | stalls
