// Helps vector loops, which give their answers as masks.
import masks

// Visits the positions of the bits that are set, in order.
pub inline fn each_bit(mask: u64, visit: fn(Int)) {
  var rest = mask
  while rest != 0 {
    visit(masks.first_set_bit(rest))
    rest = masks.clear_first_set_bit(rest)
  }
}

// The same, for a list of masks that follow each other. Joining four at a time saves on branches.
pub inline fn each_position(groups: [u16], visit: fn(Int)) {
  for first in 0..groups.size by 4 {
    var mask = u64(0)
    for k in 0..4 { mask |= u64(groups.get(first + k) else 0) << (16 * k) }
    each_bit(mask, bit => visit(16 * first + bit))
  }
}
