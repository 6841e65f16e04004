// What's true of the clusters as candidates are added to them.
part of entry

// The cluster of just one candidate.
spec fn Candidates.alone(self, at: u32) -> Cluster {
  Cluster {
    low: @place_of(at).low,
    high: @place_of(at).high,
    first: (u64(@recipes.get(at) else 0) <<% 32) | u64(at),
  }
}

// It has no gaps, and its first candidate is inside it.
spec fn Candidates.is_cluster(self, cluster: Cluster, span: Estimate) -> Bool {
  at = u32.wrap(cluster.first)
  @is_wanted(at, span)
    and at < @recipes.size
    and @recipes[at] == cluster.first >> 32
    and 0 < cluster.low <= @place_of(at).low <= @place_of(at).high <= cluster.high
    and @bridge(cluster.low, cluster.high, span)
}

// Those from 1 to `count` are clusters, in order and apart.
spec fn Candidates.are_clusters(self, clusters: [Cluster], count: Int, span: Estimate) -> Bool {
  0 <= count < clusters.size
    and clusters[0] == nothing
    and (every i in 1..count + 1 { @is_cluster(clusters[i], span) })
    and (every j in 0..count + 1 {
      every i in 0..j { clusters[i].high < clusters[j].low }
    })
}

spec fn Cluster.includes(self, other: Cluster) -> Bool {
  @low <= other.low and other.high <= @high and @first <= other.first
}

spec fn is_among(cluster: Cluster, clusters: [Cluster], count: Int) -> Bool {
  any i in 1..min(count + 1, clusters.size) { clusters[i].includes(cluster) }
}

// A position is never all ones, so nor is a wanted candidate's key.
proof fn key_keeps_position(rank: u64, at: u32, bits: Shift) {
  require at + 1 < 1 << bits

  spec key = u32.wrap(rank <<% bits) | at
  claim key != u32.max_value() and key & ~(u32.max_value() <<% bits) == at
}

proof fn alone_is_a_cluster(candidates: Candidates, at: u32, span: Estimate) {
  require candidates.is_wanted(at, span), at < candidates.recipes.size
  claim candidates.is_cluster(candidates.alone(at), span)
}

// The clusters from `start` up to `end` give way to one that joins them with `added`.
proof fn replaced(
  candidates: Candidates,
  span: Estimate,
  before: [Cluster],
  count: Int,
  start: Int,
  end: Int,
  added: Cluster,
  joined: Cluster,
  after: [Cluster],
) {
  spec new_count = count + 1 - (end - start)

  require candidates.are_clusters(before, count, span), candidates.is_cluster(joined, span)
  require 1 <= start <= end <= count + 1, new_count < after.size
  require joined.includes(added), every i in start..end { joined.includes(before[i]) }
  require before[start - 1].high < joined.low, end > count or joined.high < before[end].low
  require every i in 0..start { after[i] == before[i] }
  require after[start] == joined
  require every i in start + 1..new_count + 1 { after[i] == before[i + end - start - 1] }

  claim candidates.are_clusters(after, new_count, span)
  claim is_among(added, after, new_count)
  claim every other: Cluster {
    if is_among(other, before, count) { is_among(other, after, new_count) }
  }
}

// They're in order and apart, and have every wanted candidate.
spec fn Candidates.are_all_clusters(self, clusters: [Cluster], span: Estimate) -> Bool {
  @are_clusters(clusters, clusters.size - 1, span)
    and every at: u32 {
      if @is_wanted(at, span) { is_among(@alone(at), clusters, clusters.size - 1) }
    }
    and every at in 0..@lows.size {
      if @is_wanted(at, span) { at <= u32.max_value() }
    }
}

// No place reaches from the end of a cluster to the next point.
proof fn gap_after(candidates: Candidates, clusters: [Cluster], i: Int, span: Estimate) {
  require candidates.are_all_clusters(clusters, span), 0 <= i < clusters.size
  claim not candidates.cover(clusters[i].high, span)
}

// A known value's recipe comes before all others, so it would be its cluster's first.
proof fn first_is_new(
  candidates: Candidates,
  clusters: [Cluster],
  i: Int,
  entry: Entry,
  span: Estimate,
) {
  require candidates.are_all_clusters(clusters, span), 1 <= i < clusters.size
  require entry.place() == candidates.place_of(u32.wrap(clusters[i].first))
  claim if clusters[i].first >> 32 != already_known { candidates.is_new(entry, span) }

  gap_after(candidates, clusters, i - 1, span)
  gap_after(candidates, clusters, i, span)
}
