// Makes up entries, for tests of code that only looks at their estimates.
import ./entry { Entry }
import ./estimate { Estimate }
import ./precise { Precise }

pub fn entry_of(estimate: Estimate, recipe: Int = 1) -> Entry {
  Entry.new(Precise { estimate, offset: 0.0 }, recipe)
}
