// Weights as they're published: each category's share of the headline's weight, and the share of
// its own weight whose prices were estimated.
import time { YearMonth }
import ./categories { Code, headline }
import ./chain { Weight }
import ./index { PriceTable, Weighting }
import ./rates { Share }

// One year's weights, totaled up the tree. A category that's out of the basket has no entry.
pub type Totals = Map<Code, i128>

pub fn totals_by_year(weighting: Weighting) -> List<Totals> {
  weighting.years.map(weights => totals_of(weighting, weights))
}

fn totals_of(weighting: Weighting, weights: Map<Code, Weight>) -> Totals {
  claim every code: Code {
    result.has(code) == any item, _ in weights { weighting.is_under(item, code) }
  }

  var totals = Totals()
  for item, weight in weights {
    invariant every code: Code {
      totals.has(code)
        == any done, _ in weights { not _rest.has(done) and weighting.is_under(done, code) }
    }

    spec before = totals
    codes = categories.find(weighting.tree, item).ancestors + [item]
    for at, code in codes {
      invariant every other: Code {
        totals.has(other) == (before.has(other) or codes[..at].has(other))
      }

      totals.get_or_insert(code, 0) += weight.units
    }
  }

  totals
}

fn share_of(part: i128, whole: i128) -> Share {
  Share.units(Int((2 * part * Share(100).units + whole) / (2 * whole)))
}

// A category's share of the headline's weight in each year.
pub fn weights_of(totals: [Totals], code: Code) -> List<Share?> {
  totals.map(year => year.get(code).map(total => share_of(total, year[headline])))
}

spec fn has_estimate(
  weighting: Weighting,
  estimated: PriceTable,
  code: Code,
  month: YearMonth,
) -> Bool {
  estimated.get(month) is some(made) and any item, _ in made { weighting.is_under(item, code) }
}

// Whether a category has a share in just those months in which one of its items was estimated.
pub spec fn counts_estimates(
  weighting: Weighting,
  estimated: PriceTable,
  last: YearMonth,
  code: Code,
  shares: [Share?],
) -> Bool {
  every at, month in weighting.base().through(last) {
    (shares.get(at) is some(some(_))) == has_estimate(weighting, estimated, code, month)
  }
}

spec fn has_share(found: Map<Code, List<Share?>>, code: Code, at: Int) -> Bool {
  found.get(code) is some(shares) and shares.get(at) is some(some(_))
}

// How much of a category's own weight was estimated in each month, for those that have an estimate.
pub fn estimated_weights_of(
  weighting: Weighting,
  totals: [Totals],
  estimated: PriceTable,
  last: YearMonth,
) -> Map<Code, List<Share?>> {
  proved require every month, made in estimated {
    every item, _ in made { weighting.has_weight(item, month.year) }
  }

  claim every code: Code {
    counts_estimates(weighting, estimated, last, code, result.get(code) else [])
  }

  months = weighting.base().through(last)
  var found = Map<Code, List<Share?>>()
  for at, month in months {
    invariant every code: Code {
      every other in 0..months.size {
        has_share(found, code, other)
          == (other < at and has_estimate(weighting, estimated, code, months[other]))
      }
    }

    made = estimated.get(month) else continue
    year = month.year - weighting.first_year
    var weights = copy weighting.years[year]
    weights.retain((item, _) => made.has(item))
    parts = totals_of(weighting, weights)
    prove every item: Code { weights.has(item) == made.has(item) }
    prove every code: Code {
      parts.has(code) == has_estimate(weighting, estimated, code, month)
    }

    for code, part in parts {
      invariant every category: Code {
        every other in 0..months.size {
          has_share(found, category, other)
            == ((other < at or (other == at and not _rest.has(category)))
              and has_estimate(weighting, estimated, category, months[other]))
        }
      }

      edit shares = found.get_or_insert_by(code, () => List.filled(months.size, none))
      shares[at] = share_of(part, totals[year][code])
    }
  }

  found
}
