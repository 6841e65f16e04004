// The short levels of pi and of numbers are the same for every shoe, so they're built when the
// program is compiled. These are all that the default limit ever stores of them, about 4 MB.
import ./level { Level }
import ./precise { Precise }
import ./tables { Tables }

const prebuilt_length = 7

// For each family, it has the first few levels.
pub const prebuilt: List<List<Level>> = build()

fn build() -> List<List<Level>> {
  var tables = Tables.new(Precise.near(1.0), 4096)
  tables.extend(:pi, prebuilt_length)
  tables.extend(:numbers, prebuilt_length)
  tables.without_size()
}
