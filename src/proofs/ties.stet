// Why `find_conflict` refuses a tie just when no order of layers fits it.
//
// Ranks never fall along a step, and rise along one that goes down a core. So if a point leads to
// another with no way back, they can't be one layer. If neither leads to the other, the higher one
// can be moved down to meet the lower, along with all that it leads to.
part of ties

pub spec fn Tie.joins(self, first: Point, second: Point) -> Bool {
  (@a == first and @b == second) or (@a == second and @b == first)
}

// Whether the next position is in the same core.
pub spec fn Points.continues(self, at: Int) -> Bool {
  0 <= at < @all.size - 1 and @all[at].core == @all[at + 1].core
}

pub spec fn Points.are_tied(self, ties: [Tie], from: Int, to: Int) -> Bool {
  0 <= from < @all.size
    and 0 <= to < @all.size
    and any tie in ties { tie.joins(@all[from], @all[to]) }
}

spec fn Points.is_step(self, ties: [Tie], from: Int, to: Int) -> Bool {
  @are_tied(ties, from, to) or (@continues(from) and to == from + 1)
}

spec fn Points.has_steps(self, ties: [Tie], steps: [(Int, Int)]) -> Bool {
  (every step in steps { @is_step(ties, step.0, step.1) }) and every from in 0..@all.size {
    every to in 0..@all.size {
      if @is_step(ties, from, to) { steps.has((from, to)) }
    }
  }
}

spec fn is_found(found: [u32], at: Int) -> Bool {
  any node in found { Int(node) == at }
}

// Whether `found` is just what `start` leads to, each after the position that leads to it.
spec fn is_search(steps: [(Int, Int)], start: Int, found: [u32]) -> Bool {
  is_found(found, start)
    and (every step in steps {
      if is_found(found, step.0) { is_found(found, step.1) }
    })
    and every i in 0..found.size {
      Int(found[i]) == start or any j in 0..i { steps.has((Int(found[j]), Int(found[i]))) }
    }
}

// A ranking that has a rank for each position.
pub spec fn Points.are_ranked(self, ties: [Tie], ranks: [Int]) -> Bool {
  ranks.size == @all.size
    and (every at in 0..@all.size { ranks[at] >= 0 })
    and (every at in 0..@all.size {
      if @continues(at) { ranks[at] < ranks[at + 1] }
    })
    and every from in 0..@all.size {
      every to in 0..@all.size {
        if @are_tied(ties, from, to) { ranks[from] == ranks[to] }
      }
    }
}

// More than any offset, in micrometres.
const rank_spacing = 200_000_000_000

// Ranks every point, even one with no entry, by the last entry above it and the distance below.
spec fn rank_by(entries: [Ranked], point: Point) -> Int {
  claim result >= point.offset.units

  entry = entries.last() else return point.offset.units
  others = rank_by(entries[..entries.size - 1], point)
  if entry.point.core != point.core or entry.point.offset > point.offset { return others }
  max(others, (entry.rank + 1) * rank_spacing + point.offset.units - entry.point.offset.units)
}

proof fn rank_grows(entries: [Ranked], upper: Point, lower: Point) {
  require upper.core == lower.core, upper.offset < lower.offset
  claim rank_by(entries, upper) < rank_by(entries, lower)

  if entries.size > 0 { rank_grows(entries[..entries.size - 1], upper, lower) }
}

proof fn one_layer_has_one_rank(ranking: Ranking, a: Point, b: Point) {
  require ranking.keeps_order(), ranking.is_one_layer(a, b)
  claim rank_by(ranking.entries, a) == rank_by(ranking.entries, b)

  prove every entry in ranking.entries {
    rank_by(ranking.entries, entry.point) == (entry.rank + 1) * rank_spacing
  }
}

pub spec fn Points.ranks_by(self, ranking: Ranking) -> [Int] {
  @all.map(point => rank_by(ranking.entries, point))
}

pub proof fn ranking_ranks_points(points: Points, ties: [Tie], ranking: Ranking) {
  require ranking.fits(ties)
  claim points.are_ranked(ties, points.ranks_by(ranking))

  entries = ranking.entries
  prove every tie in ties { rank_by(entries, tie.a) == rank_by(entries, tie.b) } by {
    one_layer_has_one_rank(ranking, tie.a, tie.b)
  }

  prove every at in 0..points.all.size {
    if points.continues(at) {
      rank_by(entries, points.all[at]) < rank_by(entries, points.all[at + 1])
    }
  } by {
    rank_grows(entries, points.all[at], points.all[at + 1])
  }
}

proof fn level_ranks_allow(points: Points, ties: [Tie], ranks: [Int], a: Int, b: Int) {
  require points.covers(ties), points.are_ranked(ties, ranks)
  require 0 <= a < points.all.size, 0 <= b < points.all.size, ranks[a] == ranks[b]
  claim ties_allow(ties, points.all[a], points.all[b])

  size = points.all.size
  entries = range_list(0, size).map(at => Ranked { point: points.all[at], rank: ranks[at] })
  ranking = Ranking { entries }
  prove every at in 0..size {
    entries[at].point == points.all[at] and entries[at].rank == ranks[at]
  }

  prove every lower in 0..size {
    every upper in 0..lower {
      if points.all[upper].core == points.all[lower].core { ranks[upper] < ranks[lower] }
    }
  }

  prove ranking.keeps_order()
}

// What `start` leads to has no lower rank, and if it has the same rank, it leads back.
proof fn search_descends(
  points: Points,
  ties: [Tie],
  steps: [(Int, Int)],
  ranks: [Int],
  start: Int,
  found: [u32],
  back: [u32],
  i: Int,
) {
  require points.has_steps(ties, steps), points.are_ranked(ties, ranks)
  require 0 <= start < points.all.size, is_search(steps, start, found), 0 <= i < found.size
  require every step in steps {
    if is_found(back, step.0) { is_found(back, step.1) }
  }

  claim found[i] < ranks.size and ranks[found[i]] >= ranks[start]
  claim if ranks[found[i]] == ranks[start] and is_found(back, found[i]) { is_found(back, start) }
  decreases i

  if found[..i].find_where(node => steps.has((Int(node), Int(found[i])))) is some(j) {
    search_descends(points, ties, steps, ranks, start, found, back, j)
    (from, to) = (Int(found[j]), Int(found[i]))
    prove if points.are_tied(ties, from, to) { steps.has((to, from)) }
  }
}

proof fn moving_down_allows(
  points: Points,
  ties: [Tie],
  steps: [(Int, Int)],
  ranks: [Int],
  upper: Int,
  lower: Int,
  found: [u32],
) {
  require points.covers(ties), points.has_steps(ties, steps), points.are_ranked(ties, ranks)
  require 0 <= upper < ranks.size, 0 <= lower < ranks.size, ranks[upper] <= ranks[lower]
  require is_search(steps, upper, found), not is_found(found, lower)
  claim ties_allow(ties, points.all[upper], points.all[lower])

  size = ranks.size
  drop = ranks[lower] - ranks[upper]
  moved = range_list(0, size).map(at => ranks[at] + if is_found(found, at) { drop } else { 0 })

  prove every at in 0..size {
    if points.continues(at) { moved[at] < moved[at + 1] }
  } by {
    prove steps.has((at, at + 1))
  }

  prove every from in 0..size {
    every to in 0..size {
      if points.are_tied(ties, from, to) { moved[from] == moved[to] }
    }
  }

  level_ranks_allow(points, ties, moved, upper, lower)
}

proof fn searches_decide(
  points: Points,
  ties: [Tie],
  steps: [(Int, Int)],
  a: Int,
  b: Int,
  from_a: [u32],
  from_b: [u32],
) {
  require points.covers(ties), points.has_steps(ties, steps)
  require 0 <= a < points.all.size, 0 <= b < points.all.size
  require is_search(steps, a, from_a), is_search(steps, b, from_b)
  claim if ties_agree(ties) {
    (is_found(from_a, b) == is_found(from_b, a)) == ties_allow(ties, points.all[a], points.all[b])
  }

  is_accepted = is_found(from_a, b) == is_found(from_b, a)
  (first, second) = (points.all[a], points.all[b])
  prove every ranking: Ranking {
    if ranking.fits(ties) {
      if is_accepted {
        ties_allow(ties, first, second)
      } else {
        not ranking.is_one_layer(first, second)
      }
    }
  } by {
    ranks = points.ranks_by(ranking)
    ranking_ranks_points(points, ties, ranking)
    if ranking.is_one_layer(first, second) { one_layer_has_one_rank(ranking, first, second) }
    if from_a.find_where(node => Int(node) == b) is some(i) {
      search_descends(points, ties, steps, ranks, a, from_a, from_b, i)
    }

    if from_b.find_where(node => Int(node) == a) is some(i) {
      search_descends(points, ties, steps, ranks, b, from_b, from_a, i)
    }

    if is_accepted {
      if is_found(from_a, b) {
        level_ranks_allow(points, ties, ranks, a, b)
      } else if ranks[a] <= ranks[b] {
        moving_down_allows(points, ties, steps, ranks, a, b, from_a)
      } else {
        moving_down_allows(points, ties, steps, ranks, b, a, from_b)
      }
    }
  }
}

pub proof fn no_ties_agree() {
  claim ties_agree([])

  prove Ranking { entries: [] }.fits([])
}

// The two terms that the claims use for the rule mean the same.
pub proof fn one_more_agrees(ties: [Tie], tie: Tie) {
  claim ties_allow(ties, tie.a, tie.b) == ties_agree(ties + [tie])
}
