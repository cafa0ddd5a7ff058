// How much of a change in the headline is due to each category, in percentage points.
import json { Json }
import server/store
import ./categories { Category, Code, headline }
import ./chain { Level, Points }
import ./rates { Percent }

// How many index points a category has added to the headline over some period.
pub data Move { code: Code, points: Points }

pub data Part { code: Code, contribution: Percent }

// A group's total, split among its children. The headline's total is its rate of change, and any
// other group's is its contribution to that.
pub type Breakdown {
  pub readonly code: Code,
  pub readonly total: Percent,
  pub readonly parts: List<Part>,
  pub readonly rounding_remainder: Percent,
}
  claim @parts.sum(part => part.contribution.units) + @rounding_remainder.units == @total.units

  // The remainder can't hide a mistake: it's at most half of the last place for each figure shown.
  claim -(@parts.size + 1) <= 2 * @rounding_remainder.units <= @parts.size + 1

pub Breakdown is Json
pub Breakdown is store.Row

// Each part is rounded by itself, and none is nudged to make the sum come out.
pub fn Breakdown.new(code: Code, base: Level, moves: [Move]) -> Breakdown {
  claim result.code == code and result.parts.size == moves.size
  claim rates.is_nearest(result.total, moves.sum(move => move.points.units), base)
  claim every at in 0..moves.size {
    result.parts[at].code == moves[at].code
      and rates.is_nearest(result.parts[at].contribution, moves[at].points.units, base)
  }

  var parts = List<Part>(), moved: Points = 0, shown: Percent = 0
  for at, move in moves {
    invariant parts.size == at and moved.units == moves[..at].sum(it => it.points.units)
    invariant -at * base.units
      <= 2 * (shown.units * base.units - moved.units * 10_000)
      <= at * base.units

    contribution = rates.percent_of(move.points, base)
    parts.push(Part { code: move.code, contribution })
    moved += move.points
    shown += contribution
  }

  total = rates.percent_of(moved, base)
  Breakdown { code, total, parts, rounding_remainder: total - shown }
}

// Totals the items' moves up the tree. An item may have several, one for each year of the period.
// Returns the headline's breakdown, and then each other group's in the order of their codes.
pub fn break_down(tree: Map<Code, Category>, base: Level, item_moves: [Move]) -> List<Breakdown> {
  var totals = Map<Code, Points>()
  for move in item_moves {
    totals.get_or_insert(move.code, 0) += move.points
    for group in categories.find(tree, move.code).ancestors {
      totals.get_or_insert(group, 0) += move.points
    }
  }

  var children = Map<Code, List<Move>>()
  for code, points in totals {
    parent = categories.find(tree, code).parent() else continue
    children.get_or_insert(parent, []).push(Move { code, points })
  }

  children
    .map((group, moves) => Breakdown.new(group, base, moves.sorted_by(move => move.code[..])))
    .sorted_by(breakdown => (breakdown.code != headline, breakdown.code[..]))
}
