// Reads a scan of the pads, in which bit n is set if lane n's contact is closed.

import ../song/chart { max_lanes }

pub fn has_bit(bits: u32, index: Size) -> Bool {
  proved require index < max_lanes

  claim never panics
  claim result == is_closed(bits, index)

  ((bits >> index) & 1) == 1
}

pub spec fn is_closed(contacts: u32, lane: Int) -> Bool {
  opaque

  0 <= lane < max_lanes and (contacts >> lane) % 2 == 1
}

pub proof fn changed_bit(a: u32, b: u32, index: Int) {
  require 0 <= index < max_lanes
  claim is_closed(a ^ b, index) == (is_closed(a, index) != is_closed(b, index))
}
