// Builds just the parts of the long levels that a search is about to look at.
//
// An excerpt has exactly the entries of its level that overlap some spans, written as the whole
// level would write them. Undoing each operation says which spans of the shorter levels those come
// from. So the spans are worked out from the longest level down, and the excerpts are then built
// from the shortest up.
part of tables

// Asks for a level's entries that overlap any of the spans.
pub data Request { id: LevelId, spans: List<Estimate> }

// An excerpt that's to be built. Its spans are in order, and more than two margins apart.
data Excerpt { id: LevelId, spans: List<Estimate>, sources: List<Source> }

// Whether an entry is kept depends on the others with its value, which may be anywhere in its
// estimate. So an excerpt looks beyond its spans by this share of the value, or more if it has to.
const first_margin = 1e-9

// About how many runs can be searched in the time that it takes to build an entry, to sort a span,
// and to start a job.
const searches_per_entry = 10
const searches_per_span = 25
const searches_per_job = 16_384

// Replaces any earlier excerpts, so that each level has at least the entries that are requested.
pub fn Tables.provide(edit self, requests: [Request], least_margin: F64 = first_margin) {
  var margin = least_margin
  while not @build_excerpts(@plan(requests, margin), margin) { margin *= 100.0 }
}

// Lists the excerpts, each before those that it's made from. If one would cost more than its whole
// level, that's built in its place.
fn Tables.plan(edit self, requests: [Request], margin: F64) -> List<Excerpt> {
  @drop_excerpts()
  longest = requests.map(request => request.id.length).max() else 0

  // An operation's shorter operand has to be whole.
  for family in Family.all { @extend(family, (longest - 1) / 2) }

  var excerpts = List<Excerpt>()
  for family in Family.all {
    for length in reverse @whole_length(family) + 1..=longest {
      id = LevelId { family, length }
      sources = known_sources(id) + forms_of(id).map(form => form.source())
      searches = @span_count(id, requests, excerpts) * (@run_count(sources) + searches_per_span)
      if searches > usual_size(length) * searches_per_entry {
        @extend(family, length)
        break
      }

      spans = merged(@spans_needed(id, requests, excerpts, margin), margin)
      excerpts.push(Excerpt { id, spans, sources })
    }
  }

  excerpts
}

fn Tables.run_count(self, sources: [Source]) -> Int {
  sources.sum(source => @level(source.fixed).size)
}

// It's the size of what `spans_needed` returns.
fn Tables.span_count(self, id: LevelId, requests: [Request], longer: [Excerpt]) -> Int {
  var count = requests.sum(request => if request.id == id { request.spans.size } else { 0 })
  for excerpt in longer {
    for source in excerpt.sources {
      if source.along == id { count += @level(source.fixed).size * excerpt.spans.size }
    }
  }

  count
}

fn Tables.spans_needed(
  self,
  id: LevelId,
  requests: [Request],
  longer: [Excerpt],
  margin: F64,
) -> List<Estimate> {
  var spans = List<Estimate>()
  for request in requests {
    if request.id == id { spans.extend(request.spans) }
  }

  for excerpt in longer {
    for source in excerpt.sources {
      if source.along != id { continue }
      for fixed in @level(source.fixed).values() {
        for span in excerpt.spans { spans.push(source.step.undo(padded(span, margin), fixed)) }
      }
    }
  }

  spans
}

// Sorts the spans that can have entries, and joins those whose margins would meet.
fn merged(take spans: List<Estimate>, margin: F64) -> List<Estimate> {
  spans.retain(span => span.overlaps(all_values))
  for edit span in spans { span = span.intersection(all_values) }
  spans.sort_by_int(span => Int(span.low.bits()))

  var joined = List<Estimate>()
  for span in spans {
    if edit joined.last() is some(last) and padded(last, margin).overlaps(padded(span, margin)) {
      last = last.hull(span)
    } else {
      joined.push(span)
    }
  }

  joined
}

inline fn padded(span: Estimate, margin: F64) -> Estimate {
  Estimate { low: span.low * (1.0 - margin), high: span.high * (1.0 + margin) }.intersection(
    all_values
  )
}

// Returns false if the margin turns out to be too narrow.
fn Tables.build_excerpts(edit self, excerpts: [Excerpt], margin: F64) -> Bool {
  for Excerpt { id, spans, sources } in reverse excerpts {
    blocks = @blocks_of(id)
    jobs = spans.chunks(searches_per_job / @run_count(sources) + 1).list()
    shards = parallel.map(
      jobs,
      job => @entries_in(job, blocks, margin) else fail NarrowMargin {},
    ) catch _ {
      return false
    }

    @levels[Int(id.family)].push(Level.new(shards))
  }

  true
}

type NarrowMargin {}

// Returns none if an estimate may reach from a span to beyond its margin.
fn Tables.entries_in(self, spans: [Estimate], blocks: [Block], margin: F64) -> List<Entry>? {
  searched = spans.map(span => padded(span, margin))
  var candidates = Candidates.new(0)
  for block in blocks { @add_candidates(edit candidates, block, searched) }

  if candidates.widest() > margin / 2.0 { return none }
  reach = searched[0].hull(searched[searched.size - 1])
  candidates.new_values(reach).into_filtered(entry => {
    value = entry.value()
    spans.get(spans.partition_point(span => span.high < value.low)) is some(span)
      and span.overlaps(value)
  })
}

fn Tables.add_candidates(self, edit candidates: Candidates, block: Block, spans: [Estimate]) {
  runs = @runs(block.source)
  var pieces = List<Piece>()
  runs.add_narrow_pieces(edit pieces, spans)
  for Piece { run, start, end } in pieces {
    for at in start..end {
      candidates.push(runs.precise(run, at), block.numbering.recipe(run, at))
    }
  }
}
