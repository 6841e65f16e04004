// Helps vector loops, which give their answers as masks.
import masks

// Visits the positions of the bits that are set, in order.
pub inline fn each_bit(mask: u64, visit: fn(Int)) {
  var rest = mask
  while rest != 0 {
    visit(masks.first_set_bit(rest))
    rest = masks.clear_first_set_bit(rest)
  }
}
