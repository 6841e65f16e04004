// Builds the tables of values, shortest expressions first.
//
// A level is built in shards, each of which has a span of values to itself. With one operand fixed,
// an operation only rises or only falls along a sorted level, so a binary search finds just the
// operands whose results land in a span. A thread therefore makes, sorts and thins its shard while
// it's in the cache, and there's nothing to merge afterward.
import math
import parallel
import ./entry { Entry, joined, new_values }
import ./estimate { Estimate, largest_value, smallest_value }
import ./expression { Binary, Digit, Expression, Unary }

// An expression uses the size exactly once, or pi exactly once, or else only digits.
pub type Family = size | pi | numbers

// Names the level that has one family's expressions of one length.
data LevelId { family: Family, length: Int }

// One operation, applied to every entry of a level or to every pair from two levels.
type Form = unary(Unary, LevelId) | binary(Binary, LevelId, LevelId)

// A form's expressions are numbered from `first_recipe`, in order of their left operand's position
// and then their right one's.
data Block { form: Form, first_recipe: Int }

// It has the values that no shorter expression of its family has, in order, and no two overlap.
data Level { entries: List<Entry>, blocks: List<Block> }

// The estimates whose low end is at least `from` and below `to`.
data Span { from: F64, to: F64 }

// The expressions that one operation makes from a level, with any other operand fixed. `stride` is
// the step from one's recipe to the next.
data Run { first_recipe: Int, stride: Int, rises: Bool }

// How many entries of an existing level go to each job. It only affects the speed.
pub type ShardSize = Int where it >= 1

// For each family, it has a level for each length from 1 up.
pub type Tables { levels: List<List<Level>>, shard_size: ShardSize }

pub fn Tables.new(size: F64, shard_size: ShardSize) -> Tables {
  levels = Family.all.map(family => {
    values: List<F64> = match family {
      :size => [size]
      :pi => [math.pi]
      :numbers => List.filled_by(9, at => F64(at + 1))
    }

    entries = List.filled_by(values.size, at => Entry.new(Estimate.around(values[at]), at + 1))
    List.filled(1, Level { entries, blocks: [] })
  })

  Tables { levels, shard_size }
}

// Builds whatever is missing for both sides to have their expressions of up to `length` symbols.
pub fn Tables.extend_to(edit self, length: Int) {
  // A number that's joined to a side leaves room for the name and an operation.
  @extend_family(:numbers, length - 2)
  @extend_family(:size, length)
  @extend_family(:pi, length)
}

pub fn Tables.entries(self, family: Family, length: Int) -> [Entry] {
  @levels[Int(family)][length - 1].entries
}

// Follows an entry's recipe back to the size, pi and digits that it was made from.
pub fn Tables.expression(self, family: Family, length: Int, position: Int) -> Expression {
  level = @levels[Int(family)][length - 1]
  recipe = Int(level.entries[position].recipe)
  block = level.blocks.last_where(block => block.first_recipe <= recipe) else {
    return match family {
      :size => :size
      :pi => :pi
      :numbers => :digit(Digit(recipe))
    }
  }

  offset = recipe - block.first_recipe
  match block.form {
    :unary(operation, part) => :unary(operation, @expression(part.family, part.length, offset))
    :binary(operation, left, right) => {
      right_count = @operands(right).size
      :binary(
        operation,
        @expression(left.family, left.length, offset / right_count),
        @expression(right.family, right.length, offset % right_count),
      )
    }
  }
}

fn Tables.operands(self, id: LevelId) -> [Entry] { @entries(id.family, id.length) }

fn Tables.extend_family(edit self, family: Family, length: Int) {
  for next in @levels[Int(family)].size + 1..=length {
    level = @build(LevelId { family, length: next })
    @levels[Int(family)].push(level)
  }
}

// Lists the ways to make a level's expressions. Where several give the same value, the first is how
// it's written, so changing this order changes what's printed.
fn forms_of(id: LevelId) -> List<Form> {
  var forms = List<Form>()
  for operation in Binary.all {
    for number_length in 1..id.length - 1 {
      own = LevelId { family: id.family, length: id.length - 1 - number_length }
      number = LevelId { family: :numbers, length: number_length }
      forms.push(:binary(operation, own, number))
      if operation is :subtract | :divide and id.family != :numbers {
        forms.push(:binary(operation, number, own))
      }
    }
  }

  for operation in Unary.all {
    forms.push(:unary(operation, LevelId { family: id.family, length: id.length - 1 }))
  }

  forms
}

fn Tables.build(self, id: LevelId) -> Level {
  var blocks = List<Block>(), first_recipe = 1
  for form in forms_of(id) {
    blocks.push(Block { form, first_recipe })
    first_recipe += match form {
      :unary(_, part) => @operands(part).size
      :binary(_, left, right) => @operands(left).size * @operands(right).size
    }
  }

  cuts = cuts_of(@entries(id.family, id.length - 1), @shard_size)
  shards = parallel.filled_by(cuts.size - 1, at => {
    @build_shard(id.family, blocks, Span { from: cuts[at], to: cuts[at + 1] })
  })

  Level { entries: joined(shards), blocks }
}

// Divides the range of values at some of the previous level's entries. That makes shards of similar
// sizes. It also means that an estimate which straddles a cut is of a value that's already known,
// so no shard needs to look at its neighbors.
fn cuts_of(previous: [Entry], shard_size: ShardSize) -> List<F64> {
  var cuts: List<F64> = [smallest_value / 2.0]
  for at in shard_size..previous.size by shard_size { cuts.push(previous[at].low) }
  cuts.push(largest_value * 2.0)
  cuts
}

fn Tables.build_shard(self, family: Family, blocks: [Block], span: Span) -> List<Entry> {
  var entries = List<Entry>()
  for shorter in @levels[Int(family)] {
    // This takes in the entry at the upper cut too.
    start = shorter.entries.partition_point(entry => entry.low < span.from)
    end = shorter.entries.partition_point(entry => entry.low <= span.to)
    for entry in shorter.entries[start..end] { entries.push(entry.as_known()) }
  }

  for block in blocks { @add_block(edit entries, block, span) }
  new_values(entries)
}

fn Tables.add_block(self, edit entries: List<Entry>, block: Block, span: Span) {
  match block.form {
    :unary(operation, part) => {
      run = Run { first_recipe: block.first_recipe, stride: 1, rises: true }
      add_run(edit entries, @operands(part), run, span, x => x.apply(operation))
    }
    :binary(operation, left, right) => {
      lefts = @operands(left)
      rights = @operands(right)

      // Each run costs a search, so they go along the longer list.
      if lefts.size >= rights.size {
        for column, fixed in rights {
          run = Run { first_recipe: block.first_recipe + column, stride: rights.size, rises: true }
          add_run(edit entries, lefts, run, span, x => x.combine(operation, fixed.value()))
        }
      } else {
        rises = operation is :add | :multiply
        for row, fixed in lefts {
          run = Run { first_recipe: block.first_recipe + row * rights.size, stride: 1, rises }
          add_run(edit entries, rights, run, span, x => fixed.value().combine(operation, x))
        }
      }
    }
  }
}

// Adds the part of a run that falls in the span.
inline fn add_run(
  edit entries: List<Entry>,
  operands: [Entry],
  run: Run,
  span: Span,
  compute: fn(Estimate) -> Estimate,
) {
  start = operands.partition_point(operand => {
    low = compute(operand.value()).low
    if run.rises { low < span.from } else { low >= span.to }
  })

  for at in start..operands.size {
    value = compute(operands[at].value())
    if not span.from <= value.low < span.to { break }
    if value.is_usable() {
      entries.push(Entry.new(value, run.first_recipe + at * run.stride))
    }
  }
}
