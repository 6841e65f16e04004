// Builds the tables of values, shortest expressions first.
import math
import ./entry { Entry, new_values }
import ./estimate { Estimate }
import ./expression { Binary, Digit, Expression, Unary }

// An expression uses the size exactly once, or pi exactly once, or else only digits.
pub type Family = size | pi | numbers

// Names the level that has one family's expressions of one length.
data LevelId { family: Family, length: Int }

// One operation, applied to every entry of a level or to every pair from two levels.
type Form = unary(Unary, LevelId) | binary(Binary, LevelId, LevelId)

// A form's expressions are numbered from `first_recipe`, in order of their left operand's position
// and then their right one's.
data Block { form: Form, first_recipe: Int }

// It has the values that no shorter expression of its family has, in order, and no two overlap.
data Level { entries: List<Entry>, blocks: List<Block> }

// For each family, it has a level for each length from 1 up.
pub type Tables { levels: List<List<Level>> }

pub fn Tables.new(size: F64) -> Tables {
  levels = Family.all.map(family => {
    values: List<F64> = match family {
      :size => [size]
      :pi => [math.pi]
      :numbers => List.filled_by(9, at => F64(at + 1))
    }

    entries = List.filled_by(values.size, at => Entry.new(Estimate.around(values[at]), at + 1))
    List.filled(1, Level { entries, blocks: [] })
  })

  Tables { levels }
}

// Builds whatever is missing for both sides to have their expressions of up to `length` symbols.
pub fn Tables.extend_to(edit self, length: Int) {
  // A number that's joined to a side leaves room for the name and an operation.
  @extend_family(:numbers, length - 2)
  @extend_family(:size, length)
  @extend_family(:pi, length)
}

pub fn Tables.entries(self, family: Family, length: Int) -> [Entry] {
  @levels[Int(family)][length - 1].entries
}

// Follows an entry's recipe back to the size, pi and digits that it was made from.
pub fn Tables.expression(self, family: Family, length: Int, position: Int) -> Expression {
  level = @levels[Int(family)][length - 1]
  recipe = Int(level.entries[position].recipe)
  block = level.blocks.last_where(block => block.first_recipe <= recipe) else {
    return match family {
      :size => :size
      :pi => :pi
      :numbers => :digit(Digit(recipe))
    }
  }

  offset = recipe - block.first_recipe
  match block.form {
    :unary(operation, part) => :unary(operation, @expression(part.family, part.length, offset))
    :binary(operation, left, right) => {
      right_count = @operands(right).size
      :binary(
        operation,
        @expression(left.family, left.length, offset / right_count),
        @expression(right.family, right.length, offset % right_count),
      )
    }
  }
}

fn Tables.operands(self, id: LevelId) -> [Entry] { @entries(id.family, id.length) }

fn Tables.extend_family(edit self, family: Family, length: Int) {
  for next in @levels[Int(family)].size + 1..=length {
    level = @build(LevelId { family, length: next })
    @levels[Int(family)].push(level)
  }
}

// Lists the ways to make a level's expressions. Where several give the same value, the first is how
// it's written, so those with fewer squares and roots on the outside come first.
fn forms_of(id: LevelId) -> List<Form> {
  var forms = List<Form>()
  for operation in Binary.all {
    for number_length in 1..id.length - 1 {
      own = LevelId { family: id.family, length: id.length - 1 - number_length }
      number = LevelId { family: :numbers, length: number_length }
      forms.push(:binary(operation, own, number))
      if operation is :subtract | :divide and id.family != :numbers {
        forms.push(:binary(operation, number, own))
      }
    }
  }

  for operation in Unary.all {
    forms.push(:unary(operation, LevelId { family: id.family, length: id.length - 1 }))
  }

  forms
}

fn Tables.build(self, id: LevelId) -> Level {
  var blocks = List<Block>(), first_recipe = 1
  for form in forms_of(id) {
    blocks.push(Block { form, first_recipe })
    first_recipe += match form {
      :unary(_, part) => @operands(part).size
      :binary(_, left, right) => @operands(left).size * @operands(right).size
    }
  }

  var entries = List<Entry>()
  for shorter in @levels[Int(id.family)] {
    for entry in shorter.entries { entries.push(entry.as_known()) }
  }

  for block in blocks { @add_block(edit entries, block) }
  Level { entries: new_values(entries), blocks }
}

fn Tables.add_block(self, edit entries: List<Entry>, block: Block) {
  match block.form {
    :unary(operation, part) => for at, operand in @operands(part) {
      value = operand.value().apply(operation)
      if value.is_usable() { entries.push(Entry.new(value, block.first_recipe + at)) }
    }
    :binary(operation, left, right) => for row, first in @operands(left) {
      for column, second in @operands(right) {
        value = first.value().combine(operation, second.value())
        recipe = block.first_recipe + row * @operands(right).size + column
        if value.is_usable() { entries.push(Entry.new(value, recipe)) }
      }
    }
  }
}
