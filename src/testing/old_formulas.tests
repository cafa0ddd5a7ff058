// Makes releases as earlier versions saved them, for reruns.tests. This has its own copy of
// their formulas, in millionths of a point, for a model whose prices are all reported.
import ../categories { Code, headline }
import ../chain { Level, Points }
import ../contributions { Breakdown, Move }
import ../index { Weighting }
import ../preparing
import ../release { Release }
import ./model { Model, items, year_of }
import ./sample { month_at }

// A version that `restarts` gave a returning category 100. One that `splits_levels` took an item's
// move to be the difference between its parts of two levels, which can round a tie either way.
// They're listed oldest first, and the last differs from today's only in saving no version.
pub table Version | restarts: Bool | splits_levels: Bool {
  restarting      | true           | true
  level_splitting | false          | true
  unversioned     | false          | false
}

fn nearest(numerator: Int, denominator: Int) -> Int {
  (2 * numerator + denominator) / (2 * denominator)
}

// The part of a category's level in month `at` that's due to its first `count` items.
fn running_total(world: Model, basket: [Int], count: Int, link: Level, year: Int, at: Int) -> Int {
  weighted = basket[..count].sum(item => {
    moved = nearest(link.units * world.prices[at][item], world.prices[12 * year][item])
    world.weights[year][item] * moved
  })

  nearest(weighted, basket.sum(item => world.weights[year][item]))
}

fn restarting_levels(world: Model, code: Code, last: Int) -> List<Level?> {
  var levels = List<Level?>.filled(last + 1, none)
  for at in 1..=last {
    year = year_of(at)
    basket = world.basket(code, year)
    if basket.is_empty() { continue }
    link = levels[12 * year] else chain.base_level
    levels[12 * year] = link
    levels[at] = Points.units(running_total(world, basket, basket.size, link, year, at))
  }

  levels
}

fn split_levels(world: Model, made: Release, last: Int, months: Int) -> List<Breakdown> {
  from = last - months
  if from < 0 { return [] }
  levels = made.histories[headline].figures.series.levels.filter_map(level => level)
  var moves = List<Move>()
  for year in from / 12..=year_of(last) {
    (basket, link) = (world.basket(headline, year), levels[12 * year])
    for count, item in basket {
      parts = [max(from, 12 * year), min(last, 12 * year + 12)].map(at => {
        running_total(world, basket, count + 1, link, year, at)
          - running_total(world, basket, count, link, year, at)
      })

      moves.push(Move { code: items[item], points: Points.units(parts[1] - parts[0]) })
    }
  }

  contributions.break_down(made.weighting.tree, levels[from], moves)
}

// The bulletin's lines are left as today's, since no account reads them.
pub fn Version.prepare(self, world: Model, last: Int) -> Release {
  var made = preparing.prepare(world.draft(last), none, month_at(last), "")
  Weighting { first_year, years, tree, .. } = copy made.weighting
  made.weighting = Weighting { first_year, years, tree }  // They saved no more than this.
  if @restarts {
    for code in made.histories.keys() {
      made.histories[code].figures.series.levels = restarting_levels(world, code, last)
    }
  }

  if @splits_levels {
    made.bulletin.monthly_contributions = split_levels(world, made, last, 1)
    made.bulletin.annual_contributions = split_levels(world, made, last, 12)
  }

  made
}
