// Builds the tables of values, shortest expressions first.
//
// A level is built in shards, each of which has a span of values to itself. A thread makes, sorts
// and thins its shard while it's in the cache, and there's nothing to merge afterward.
part excerpts, proofs/tables

import parallel
import cpu/simd512
import ./entry { Candidates, Entry, already_known }
import ./estimate { Estimate, all_values }
import ./expression { Binary, Digit, Expression, Unary }
import ./level { Level, row_size }
import ./precise { Precise }
import ./runs { Piece, Runs }
import ./step { Step }

// An expression uses the size exactly once, or pi exactly once, or else only digits.
pub type Family = size | pi | numbers

// Names the level that has one family's expressions of one length. A level has the values that no
// shorter expression of its family has.
pub data LevelId { family: Family, length: Int }

// The expression has the level's length, and uses its family's name once and no other.
pub spec fn LevelId.describes(self, expression: Expression) -> Bool {
  expression.symbols() == @length
    and expression.mentions(:size) == Int(@family == :size)
    and expression.mentions(:pi) == Int(@family == :pi)
}

// One operation, applied to every entry of a level or to every pair from two levels.
type Form = unary(Unary, LevelId) | binary(Binary, LevelId, LevelId)

// An entry's operation, and its operands' positions in their levels. A lone operand is the left
// one.
data Origin { form: Form, left_at: Int, right_at: Int }

// Names some runs, whose levels needn't have been built yet.
data Source { step: Step, along: LevelId, fixed: LevelId }

// A form's expressions are numbered from `first`, in order of their left operand's position and
// then their right one's. That's `per_run` from one run to the next, and `per_entry` along a run.
data Numbering { first: Int, per_run: Int, per_entry: Int }

data Block { source: Source, numbering: Numbering }

// Some of a level's expressions, as runs along a whole level and then a step with no other
// operand.
pub data Stream { id: LevelId, runs: Runs, last_step: Step }

// How many entries of an existing level go to each job. It only affects the speed.
pub type ShardSize = Int where it >= 1

// For each family, it has a level for each length from 1 up: first those that it was given, and
// then its own. Those beyond the family's whole length are excerpts.
pub type Tables {
  given: [List<Level>],
  levels: List<List<Level>>,
  whole_lengths: [Int; 3],
  shard_size: ShardSize,
}

pub const nothing_given: List<List<Level>> = [[], [], []]

// `given` is what `without_size` returned for some other tables.
pub fn Tables.new(
  size: Precise,
  shard_size: ShardSize,
  given: [List<Level>] = nothing_given,
) -> Tables {
  var tables = Tables { given, levels: [[], [], []], whole_lengths: [1; 3], shard_size }
  for at, family in Family.all {
    if given[at].is_empty() { tables.levels[at].push(first_level(family, size)) }
    tables.whole_lengths[at] = max(given[at].size, 1)
  }

  tables
}

fn first_level(family: Family, size: Precise) -> Level {
  values: List<Precise> = match family {
    :size => [size]
    :pi => [Precise.pi()]
    :numbers => List.filled_by(9, at => Precise.near(F64(at + 1)))
  }

  Level.new([List.filled_by(values.size, at => Entry.new(values[at], at + 1))])
}

// Returns each family's whole levels, if they don't depend on the size.
pub fn Tables.without_size(self) -> List<List<Level>> {
  Family.all.map(family => {
    count = if family == :size { 0 } else { @whole_length(family) }
    List.filled_by(count, at => copy @level(LevelId { family, length: at + 1 }))
  })
}

// Builds whatever is missing for a family to have whole levels of up to `length` symbols.
pub fn Tables.extend(edit self, family: Family, length: Int) {
  @drop_excerpts()

  // A number that's joined to a side leaves room for the name and an operation.
  if family != :numbers { @extend(:numbers, length - 2) }
  for next in @whole_length(family) + 1..=length {
    level = @build(LevelId { family, length: next })
    @levels[Int(family)].push(level)
    @whole_lengths[Int(family)] = next
  }
}

pub fn Tables.whole_length(self, family: Family) -> Int { @whole_lengths[Int(family)] }

pub fn Tables.is_whole(self, id: LevelId) -> Bool { id.length <= @whole_length(id.family) }

// Guesses how many entries a level has, to within a factor of two or so.
pub fn usual_size(length: Int) -> Int { 7.pow(length - 1) / 2 }

pub inline fn Tables.level(self, id: LevelId) -> read Level {
  (family, at) = (Int(id.family), id.length - 1)
  if at < @given[family].size { return @given[family][at] }
  @levels[family][at - @given[family].size]
}

// Returns streams that have all of a level's entries, and many repeats if it isn't whole. The
// levels that are two symbols shorter have to be whole.
pub fn Tables.streams(self, id: LevelId) -> List<Stream> {
  if @is_whole(id) {
    return [Stream { id, runs: @runs(Source.lone(id, :keep)), last_step: :keep }]
  }

  var streams = List<Stream>()
  for form in forms_of(id) {
    source = form.source()
    if @is_whole(source.along) {
      streams.push(Stream { id, runs: @runs(source), last_step: :keep })
      continue
    }

    for inner in forms_of(source.along) {
      // A square and a root cancel, which leaves a value that's already known.
      if inner is :unary(operation, _) and Step.of_unary(operation) != source.step { continue }
      streams.push(Stream { id, runs: @runs(inner.source()), last_step: source.step })
    }
  }

  streams
}

// Follows an entry's recipe back to the size, pi and digits that it was made from.
pub fn Tables.expression(self, id: LevelId, position: Int) -> Expression {
  claim id.describes(result)

  recipe = @level(id).recipe(position)
  if id.length == 1 {
    return match id.family {
      :size => :size
      :pi => :pi
      :numbers => :digit(Digit(recipe))
    }
  }

  Origin { form, left_at, right_at } = @origin(forms_of(id), recipe)
  match form {
    :unary(operation, part) => :unary(operation, @expression(part, left_at))
    :binary(operation, left, right) => {
      :binary(operation, @expression(left, left_at), @expression(right, right_at))
    }
  }
}

fn Tables.origin(self, forms: [Form], recipe: Int) -> Origin {
  claim forms.has(result.form)

  // It finds the very form and operands that the recipe was made from.
  claim every k, form in forms {
    every left_at in 0..@left_count(form) {
      every right_at in 0..@right_count(form) {
        if recipe == @recipe_of(forms[..k], form, left_at, right_at) {
          result.form == form and result.left_at == left_at and result.right_at == right_at
        }
      }
    }
  }

  var offset = recipe - 1
  for at, form in forms {
    invariant offset == recipe - @first_recipe(forms[..at]) and (at == 0 or offset >= 0)

    count = @count(form)
    if offset < count {
      right_count = if form is :binary(_, _, right) { @level(right).size } else { 1 }
      origin = Origin { form, left_at: offset / right_count, right_at: offset % right_count }
      prove every k, other in forms {
        every i in 0..@left_count(other) {
          every j in 0..@right_count(other) {
            if recipe == @recipe_of(forms[..k], other, i, j) {
              k == at and i == origin.left_at and j == origin.right_at
            }
          }
        }
      } by {
        recipes_are_distinct(self, forms, at, offset, k, i, j)
      }

      return origin
    }

    offset -= count
  }

  panic("a recipe is beyond its level's last form")
}

inline fn Tables.count(self, form: Form) -> Int {
  claim result == @pair_count(form)

  match form {
    :unary(_, part) => @level(part).size
    :binary(_, left, right) => @level(left).size * @level(right).size
  }
}

fn Tables.drop_excerpts(edit self) {
  for family, edit levels in @levels {
    levels.truncate(@whole_lengths[family] - @given[family].size)
  }
}

// At 12, recipes would come close to outgrowing their 32 bits.
pub const longest_level = 11

type Forms { id: LevelId, list: List<Form> }
  claim every form in @list { form.makes(@id) }

const all_forms: List<List<Forms>> = Family.all.map(family => {
  List.filled_by(longest_level, at => list_forms(LevelId { family, length: at + 1 }))
})

fn forms_of(id: LevelId) -> [Form] {
  claim every form in result { form.makes(id) }

  forms = all_forms[Int(id.family)][id.length - 1]
  if forms.id != id { panic("the forms are listed out of order") }
  forms.list
}

// Lists the ways to make a level's expressions. Where several give the same value, the first is how
// it's written, so changing this order changes what's printed.
fn list_forms(id: LevelId) -> Forms {
  var forms = List<Form>()
  for operation in Binary.all {
    for number_length in 1..id.length - 1 {
      own = LevelId { family: id.family, length: id.length - 1 - number_length }
      number = LevelId { family: :numbers, length: number_length }
      commutes = operation is :add | :multiply

      // Two numbers that commute have already been listed the other way around.
      if commutes and id.family == :numbers and own.length < number.length { continue }
      forms.push(:binary(operation, own, number))
      if not commutes and id.family != :numbers { forms.push(:binary(operation, number, own)) }
    }
  }

  for operation in Unary.all {
    forms.push(:unary(operation, LevelId { family: id.family, length: id.length - 1 }))
  }

  Forms { id, list: forms }
}

// The runs go along the longer operand.
fn Form.source(self) -> Source {
  match self {
    :unary(operation, part) => Source.lone(part, Step.of_unary(operation))
    :binary(operation, left, right) => {
      is_fixed_left = left.length < right.length
      (along, fixed) = if is_fixed_left { (right, left) } else { (left, right) }
      Source { step: Step.of_binary(operation, is_fixed_left), along, fixed }
    }
  }
}

// For a step that ignores its other operand, any level with one entry will do.
fn Source.lone(along: LevelId, step: Step) -> Source {
  Source { step, along, fixed: LevelId { family: :pi, length: 1 } }
}

fn Tables.runs(self, source: Source) -> Runs {
  Runs { step: source.step, along: @level(source.along), fixed: @level(source.fixed) }
}

// A level's candidates include the shorter levels' values, which rule some out.
fn known_sources(id: LevelId) -> List<Source> {
  List.filled_by(id.length - 1, at => Source.lone(LevelId { ..id, length: at + 1 }, :keep))
}

// Lists all of a level's candidates, with their recipes.
fn Tables.blocks_of(self, id: LevelId) -> List<Block> {
  // After the shorter levels, it has a block for each form, with the recipes that `origin` reads.
  spec forms = forms_of(id)
  claim result.size == id.length - 1 + forms.size
  claim every k, form in forms {
    @is_block(result[id.length - 1 + k], form, @first_recipe(forms[..k]))
  }

  known = Numbering { first: already_known, per_run: 0, per_entry: 0 }
  var blocks = known_sources(id).map(source => Block { source, numbering: known }), first = 1
  for at, form in forms_of(id) {
    invariant blocks.size == id.length - 1 + at and first == @first_recipe(forms[..at])

    blocks.push(@block_of(form, first))
    first += @count(form)
  }

  if u32.of(first) is none { panic("the recipes don't fit in 32 bits") }
  blocks
}

fn Tables.block_of(self, form: Form, first: Int) -> Block {
  claim @is_block(result, form, first)

  source = form.source()
  numbering = match form {
    :unary(_, _) => Numbering { first, per_run: 0, per_entry: 1 }
    :binary(_, left, right) if left == source.along => Numbering {
      first,
      per_run: 1,
      per_entry: @level(right).size,
    }
    :binary(_, _, right) => Numbering { first, per_run: @level(right).size, per_entry: 1 }
  }

  Block { source, numbering }
}

inline fn Numbering.recipe(self, run: Int, position: Int) -> u32 {
  claim result == @number(run, position)

  u32(@first + run * @per_run + position * @per_entry)
}

fn Tables.build(self, id: LevelId) -> Level {
  blocks = @blocks_of(id)
  cuts = cuts_of(@level(LevelId { ..id, length: id.length - 1 }), @shard_size)
  Level.in_waves(cuts.size - 1, forms_of(id).sum(form => @count(form)), at => {
    // A shard has the entries that start in it. It looks further, for others with their values.
    (start, end) = (cuts[at], cuts[at + 1])
    span = Estimate { low: start, high: furthest_reach(end) }
    entries = @candidates_around(blocks, span).new_values(span)
    entries.into_filtered(entry => start <= entry.value().low < end)
  })
}

// Divides the range of values at some of the previous level's entries. That makes shards of similar
// sizes. They're far enough apart that a shard only looks into the next one.
fn cuts_of(previous: Level, shard_size: ShardSize) -> List<F64> {
  claim result.first() == all_values.low and result.last() == all_values.high

  var cuts: List<F64> = [all_values.low]
  for at in shard_size..previous.size by shard_size {
    cut = previous.value(at).low
    if cut > furthest_reach(cuts[cuts.size - 1]) { cuts.push(cut) }
  }

  cuts.push(all_values.high)
  cuts
}

// No usable estimate that starts at `low` ends above this.
fn furthest_reach(low: F64) -> F64 { Estimate.of_bits(low.bits(), u32.max_value()).high }

// Works out every candidate that overlaps the span, and a few that don't.
simd fn Tables.candidates_around(self, blocks: [Block], span: Estimate) -> Candidates {
  simd512.enable()
  var pieces = List<Piece>(), bounds: List<Int> = [0]
  for block in blocks {
    @runs(block.source).add_pieces(edit pieces, span)
    bounds.push(pieces.size)
  }

  // A piece's last row may reach past its end, and the next piece then writes over that part,
  // whose recipes may have wrapped.
  total = pieces.sum(piece => piece.size())
  var candidates = Candidates.new(total + row_size), count = 0
  for index, Block { source, numbering } in blocks {
    runs = @runs(source)
    runs.step.specialize(step => {
      for Piece { run, start, end } in pieces[bounds[index]..bounds[index + 1]] {
        fixed = runs.fixed.precise(run)
        for at in Int(start)..Int(end) by row_size {
          (row, offsets) = (runs.along.row(at), runs.along.row_offsets(at))
          recipe = numbering.recipe(run, at)
          candidates.put_row(
            count + at - start,
            k => step.apply_precisely(
              Precise { estimate: row.value(k), offset: offsets[k] },
              fixed,
            ),
            k => recipe +% u32.wrap(k) *% u32.wrap(numbering.per_entry),
          )
        }

        count += end - start
      }
    })
  }

  candidates.truncate(total)
  candidates
}
