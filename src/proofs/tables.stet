// What a recipe stands for, and why no two candidates share one.
part of tables

// The operands' lengths leave room for the operation, and just one has the family's name.
spec fn Form.makes(self, id: LevelId) -> Bool {
  match self {
    :unary(_, part) => part.family == id.family and part.length + 1 == id.length
    :binary(_, left, right) => left.length + right.length + 1 == id.length
      and ((left.family, right.family) == (id.family, :numbers)
        or (left.family, right.family) == (:numbers, id.family))
  }
}

// The recipe for a form's operands, given the forms that are listed before it.
spec fn Tables.recipe_of(self, earlier: [Form], form: Form, left_at: Int, right_at: Int) -> Int {
  @first_recipe(earlier) + @offset_of(form, left_at, right_at)
}

spec fn Tables.first_recipe(self, earlier: [Form]) -> Int {
  1 + earlier.sum(form => @pair_count(form))
}

spec fn Tables.offset_of(self, form: Form, left_at: Int, right_at: Int) -> Int {
  left_at * @right_count(form) + right_at
}

// The block applies the form's operation to its operands, whichever of them its runs go along, and
// numbers each result by those operands' positions.
spec fn Tables.is_block(self, block: Block, form: Form, first: Int) -> Bool {
  opaque

  Block { source, numbering } = block
  match form {
    :unary(operation, part) => source == Source.lone(part, Step.of_unary(operation))
      and every at: Size { numbering.number(0, at) == first + @offset_of(form, at, 0) }
    :binary(operation, left, right) => {
      is_fixed_left = source.along != left
      source.step == Step.of_binary(operation, is_fixed_left)
        and (source.along, source.fixed)
          == (if is_fixed_left { (right, left) } else { (left, right) })
        and every i: Size {
          every j: Size {
            first + @offset_of(form, i, j)
              == if is_fixed_left { numbering.number(i, j) } else { numbering.number(j, i) }
          }
        }
    }
  }
}

spec fn Numbering.number(self, run: Int, position: Int) -> Int {
  @first + run * @per_run + position * @per_entry
}

spec fn Tables.pair_count(self, form: Form) -> Int {
  claim result >= 0

  @left_count(form) * @right_count(form)
}

spec fn Tables.left_count(self, form: Form) -> Int {
  match form {
    :unary(_, left) | :binary(_, left, _) => @size_of(left)
  }
}

spec fn Tables.right_count(self, form: Form) -> Int {
  if form is :binary(_, _, right) { @size_of(right) } else { 1 }
}

// A level that hasn't been built has no entries.
spec fn Tables.size_of(self, id: LevelId) -> Int {
  claim result >= 0

  given = @given.get(Int(id.family)) else return 0
  if 1 <= id.length <= given.size { return given[id.length - 1].size }
  own = @levels.get(Int(id.family)) else return 0
  at = id.length - 1 - given.size
  if 0 <= at < own.size { own[at].size } else { 0 }
}

// A recipe that's `offset` into one form's can't also be another form's, or other operands'.
proof fn recipes_are_distinct(
  tables: Tables,
  forms: [Form],
  at: Int,
  offset: Int,
  k: Int,
  i: Int,
  j: Int,
) {
  require 0 <= at < forms.size, 0 <= k < forms.size
  require at == 0 or offset >= 0, offset < tables.pair_count(forms[at])
  require 0 <= i < tables.left_count(forms[k]), 0 <= j < tables.right_count(forms[k])
  require tables.first_recipe(forms[..at]) + offset == tables.recipe_of(forms[..k], forms[k], i, j)
  claim k == at
  claim i == offset / tables.right_count(forms[k]) and j == offset % tables.right_count(forms[k])
}
