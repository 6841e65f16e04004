import math
import ./model
import ./plain { Term }
import ./truth { NearlySimple, every_expression, fraction, one, true_value }

// The number as it's written, which its float is only near to.
fn decimal(size: F64) -> Precise { Precise.of(fraction("{size}")) }

fn tables_for(size: F64, length: Int, shard_size: ShardSize = 50) -> Tables {
  var tables = Tables.new(decimal(size), shard_size)
  tables.extend(:size, length)
  tables.extend(:pi, length)
  tables
}

fn Tables.terms(self, family: Family, length: Int) -> List<Term> {
  id = LevelId { family, length }
  level = @level(id)
  List.filled_by(level.size, at => Term {
    value: level.precise(at),
    expression: @expression(id, at),
  })
}

fn Tables.written(self, family: Family, length: Int) -> List<Text> {
  @terms(family, length).map(term => term.expression.written())
}

test "a level is in order of value, and leaves out what's been seen before" {
  expect tables_for(42.0, 2).written(:size, 2) == ["sqrt(size)", "size^2"]
  expect tables_for(1.0, 2).written(:size, 2).is_empty()
  expect tables_for(42.0, 4).written(:numbers, 2).first_items(3)
    == ["sqrt(2)", "sqrt(3)", "sqrt(5)"]
}

test "each entry points back to an expression of its length, family and value" {
  size = each(1.0, 9.5, 42.0)
  tables = tables_for(size, 5)
  for family in [Family.size, Family.pi] {
    for length in 1..=5 {
      for Term { value, expression } in tables.terms(family, length) {
        text = expression.written()
        expect expression.length() == length
        expect model.is_close(model.evaluate(expression, size), value.estimate.low)
        expect text.count(family.name) == 1 and text.count("size") + text.count("pi") == 1
      }
    }
  }
}

// Returns the values at `length` that the model has at no shorter one, in order and once each.
fn first_seen(values: [List<F64>], length: Int) -> List<F64> {
  var all = List<(F64, Int)>(), distinct = List<(F64, Int)>()
  for own in 1..=length { all.extend(values[own].map(value => (value, own))) }
  for (value, own) in all.sorted_by(((value, _)) => value) {
    if edit distinct.last() is some(last) and model.is_close(last.0, value) {
      last.1 = min(last.1, own)
    } else {
      distinct.push((value, own))
    }
  }

  distinct.filter(((_, own)) => own == length).map(((value, _)) => value)
}

test "each level has exactly the values that first appear at its length" {
  size = each(0.001, 1.0, 7.0, 9.5, 42.0, 1000.0, 1e6)
  tables = tables_for(size, 5)
  for (family, name) in [(Family.size, size), (Family.pi, math.pi)] {
    values = model.values_by_length(name, 5)
    for length in 1..=5 {
      expected = first_seen(values, length)
      found = tables.level(LevelId { family, length }).values()
      expect found.size == expected.size
      for at, value in found { expect model.is_close(value.low, expected[at]) }
    }
  }
}

// Every expression's true value has to be that of an entry that's no longer, to 22 places.
fn expect_none_lost(size: Str, longest: Int) {
  (exact, close) = (fraction(size), fraction("1e-22"))
  var tables = Tables.new(Precise.of(exact), 50)
  tables.extend(:size, longest)
  var terms = List<Term>()
  for length in 1..=longest {
    terms.append(tables.terms(:size, length))
    var kept = terms.map(term => true_value(term.expression, exact))
    kept.sort_with((a, b) => a.low.compare(b.low) < 0)
    lost = every_expression(length, exact).filter(expression => {
      value = true_value(expression, exact)
      at = kept.partition_point(other => other.low.compare(value.low) < 0)
      neighbors = kept[max(at - 1, 0)..min(at + 1, kept.size)]
      not neighbors.any(other => other.distance(value).is_at_most(close, one()) == true)
    })

    expect lost.map(expression => expression.written()) == []
  }
}

test "no value is lost to another, however simple the size nearly is" (size: NearlySimple) {
  expect_none_lost(size.written(), 4)
}

test "nor is one lost from a longer level, or for a size that's nearly a root" {
  expect_none_lost(each("42.666666666666664", "1.4142135623730951", "1.618033988749895"), 5)
}

test "the tables don't depend on how they're split, and no two entries have one value" {
  size = each(1.0, 7.0, 38.5, 1.0000000000000002, 7.000000000000001, 6561.002)
  whole = tables_for(size, 6, shard_size: 1_000_000)
  expect tables_for(size, 6, shard_size: each(1, 3, 64)).levels == whole.levels
  for levels in whole.levels {
    places = levels.flat_map(level => List.filled_by(level.size, at => level.precise(at).place()))
    all = places.sorted_by(place => place.low)
    for at in 1..all.size { expect all[at - 1].high < all[at].low }
  }
}

test "the tables have the plain version's estimates and expressions" {
  size = each(0.001, 1.0, 7.0, 9.5, 42.0, 1e6, 7.000000000000001, 6561.002)
  tables = tables_for(size, 6)
  (sides, numbers) = (plain.sides(:size, decimal(size), 6), plain.numbers(4))
  for length in 1..=6 { expect tables.terms(:size, length) == sides[length] }
  for length in 1..=4 { expect tables.terms(:numbers, length) == numbers[length] }
}

// Requests spans around some of a level's own entries, and compares the excerpt with the level.
fn expect_exact_excerpt(size: F64, id: LevelId, picks: [u16], blur: F64, margin: F64) {
  var whole = Tables.new(decimal(size), 1000)
  whole.extend(id.family, id.length)
  all = whole.terms(id.family, id.length)
  spans = picks.map(pick => all[Int(pick) * all.size / 65_536].value.estimate.blurred(blur))

  var tables = Tables.new(decimal(size), 1000)
  tables.provide([Request { id, spans }], margin)
  expect tables.whole_length(id.family) < id.length
  expect tables.terms(id.family, id.length)
    == all.filter(term => spans.any(span => span.overlaps(term.value.estimate)))
}

test "an excerpt has the whole level's entries in its spans" (picks: [u16; 8], halves: u8) {
  id = LevelId { family: Family.all[Int(halves % 3)], length: 5 }
  expect_exact_excerpt(F64(halves) / 2.0 + 0.5, id, picks, 0.01, first_margin)
}

test "so does an excerpt that's made from others, even if the first margin is too narrow" {
  id = LevelId { family: each(Family.size, Family.numbers), length: 7 }
  picks = List.filled_by(12, at => u16(at * 5957))
  expect_exact_excerpt(
    each(1.0, 42.0, 7.000000000000001),
    id,
    picks,
    0.0,
    each(first_margin, 1e-17),
  )
}

// Such a repeat reaches far beyond the entry that's kept for it, so the margin has to grow.
test "an excerpt at the end of a blurred repeat doesn't take it for a new value" {
  id = LevelId { family: :size, length: 6 }
  size = each(42.0, 1000.0)
  whole = tables_for(size, id.length)
  var candidates = Candidates.new(0)
  for block in whole.blocks_of(id) { whole.add_candidates(edit candidates, block, [all_values]) }
  values = List.filled_by(candidates.lows.size, at => Estimate {
    low: F64.from_bits(candidates.lows[at]),
    high: F64.from_bits(candidates.highs[at]),
  })

  entries = whole.level(id).values()
  widest =
    values.filter(value => value.is_usable()).sorted_by(value => value.width()).last_items(200)
  for value in widest {
    span = Estimate { low: value.high, high: value.high }
    var tables = Tables.new(decimal(size), 1000)
    tables.provide([Request { id, spans: [span] }], 1e-17)
    expect tables.level(id).values() == entries.filter(entry => entry.overlaps(span))
  }
}

test "a request for much of a level builds it whole" {
  var tables = Tables.new(decimal(42.0), 1000)
  spans = List.filled_by(1000, at => Estimate.around(F64(at + 1)))
  tables.provide([Request { id: LevelId { family: :pi, length: 5 }, spans }])
  expect tables.whole_length(:pi) == 5
}
