// How much of a change in the headline is due to each category, in percentage points.
import json { Json }
import server/store
import ./categories { Category, Code, headline }
import ./chain { Level, Points }
import ./rates { Percent }

// A bulletin explains the headline's change over each of these.
pub table Span | months: Int {
  monthly      | 1
  annual       | 12
}

// How many index points a category has added to the headline over some period.
pub data Move { code: Code, points: Points }

pub data Part { code: Code, contribution: Percent }

// A group's total, split among its children. The headline's total is its rate of change, and any
// other group's is its contribution to that.
pub type Breakdown {
  pub readonly code: Code,
  pub readonly total: Percent,
  pub readonly parts: List<Part>,
  pub readonly rounding_remainder: Percent,
}
  claim @parts.sum(part => part.contribution.units) + @rounding_remainder.units == @total.units

  // The remainder can't hide a mistake: it's at most half of the last place for each figure shown.
  claim -(@parts.size + 1) <= 2 * @rounding_remainder.units <= @parts.size + 1

pub Breakdown is Json
pub Breakdown is store.Row

// Each part is rounded by itself, and none is nudged to make the sum come out.
pub fn Breakdown.new(code: Code, base: Level, moves: [Move]) -> Breakdown {
  claim result.code == code and result.parts.size == moves.size
  claim rates.is_nearest(result.total, moves.sum(move => move.points.units), base)
  claim result.total.units == rates.rounded(moves.sum(move => move.points.units), base)
  claim every at in 0..moves.size {
    result.parts[at].code == moves[at].code
      and rates.is_nearest(result.parts[at].contribution, moves[at].points.units, base)
  }

  var parts = List<Part>(), moved: Points = 0, shown: Percent = 0
  for at, move in moves {
    invariant parts.size == at and moved.units == moves[..at].sum(it => it.points.units)
    invariant -at * base.units
      <= 2 * (shown.units * base.units - moved.units * 10_000)
      <= at * base.units

    contribution = rates.percent_of(move.points, base)
    parts.push(Part { code: move.code, contribution })
    moved += move.points
    shown += contribution
  }

  total = rates.percent_of(moved, base)
  Breakdown { code, total, parts, rounding_remainder: total - shown }
}

pub fn by_category(breakdowns: [Breakdown]) -> Map<Code, Percent> {
  Map.of(breakdowns.flat_map(group => group.parts), part => (part.code, part.contribution))
}

// Each group's children, and how many points each has added.
type Totals = Map<Code, Map<Code, Points>>

spec fn total_of(totals: Totals, group: Code) -> Int {
  if totals.get(group) is some(children) {
    children.values().sum(points => points.units)
  } else {
    0
  }
}

// Adds an item's move at each level of the tree above it.
fn add_up(edit totals: Totals, ancestors: [Code], move: Move) {
  claim if ancestors.count(it => it == headline) == 1 {
    totals.has(headline)
      and total_of(totals, headline) == total_of(old totals, headline) + move.points.units
  }

  for at, group in ancestors {
    invariant if ancestors[..at].count(it => it == headline) == 0 {
      total_of(totals, headline) == total_of(old totals, headline)
    }

    invariant if ancestors[..at].count(it => it == headline) == 1 {
      totals.has(headline)
        and total_of(totals, headline) == total_of(old totals, headline) + move.points.units
    }

    child = ancestors.get(at + 1) else move.code
    totals.get_or_insert(group, Map()).get_or_insert(child, 0) += move.points
  }
}

fn breakdown_of(group: Code, base: Level, children: Map<Code, Points>) -> Breakdown {
  claim result.code == group
  claim result.total.units == rates.rounded(children.values().sum(points => points.units), base)

  moves = children.map((code, points) => Move { code, points })
  Breakdown.new(group, base, moves.sorted_by(move => move.code[..]))
}

// Totals the items' moves up the tree. An item may have several, one for each year of the period.
// Returns the headline's breakdown, and then each other group's in the order of their codes.
pub fn break_down(tree: Map<Code, Category>, base: Level, item_moves: [Move]) -> List<Breakdown> {
  proved require item_moves.size > 0
  proved require every move in item_moves { categories.is_under_headline(tree, move.code) }
  claim result.first() is some(top)
    and top.code == headline
    and top.total.units == rates.rounded(item_moves.sum(move => move.points.units), base)

  var totals = Totals()
  for at, move in item_moves {
    invariant total_of(totals, headline) == item_moves[..at].sum(it => it.points.units)

    add_up(edit totals, categories.find(tree, move.code).ancestors, move)
  }

  groups = totals.keys().filter(group => group != headline).sorted()
  [breakdown_of(headline, base, totals[headline])]
    + groups.map(group => breakdown_of(group, base, totals[group]))
}
