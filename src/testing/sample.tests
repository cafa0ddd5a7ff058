// A small index for tests, whose base is December 2024.
import time { YearMonth }
import ../categories { Category, Code }
import ../chain { Amount, Price, Weight }
import ../index { PriceTable, Weighting }
import ../reruns

const items: List<Code> = ["bread", "milk", "rent"]

pub fn month_at(at: Int) -> YearMonth {
  YearMonth { year: 2024, month: 12 }.plus_months(at) else panic("that's in the calendar")
}

// Bread and milk are food. Each row has a number for each of `items`, and a weight of 0 leaves its
// item out of that year.
pub fn weighting_of(rows: [[Int; 3]]) -> Weighting {
  var tree = Map<Code, Category>(), years = List<Map<Code, Weight>>()
  tree["all"] = categories.root
  tree["food"] = Category { name: "Food", kind: :group, ancestors: ["all"] }
  tree["bread"] = Category { name: "Bread", kind: :item, ancestors: ["all", "food"] }
  tree["milk"] = Category { name: "Milk", kind: :item, ancestors: ["all", "food"] }
  tree["rent"] = Category { name: "Rent", kind: :item, ancestors: ["all"] }
  for row in rows {
    var weights = Map<Code, Weight>()
    for at, code in items {
      if row[at] > 0 { weights[code] = Amount(row[at]) }
    }

    years.push(weights)
  }

  Weighting { first_year: 2025, years, tree, version: reruns.current_version }
}

pub fn prices_of(rows: [[Int; 3]]) -> PriceTable {
  var prices = Map<YearMonth, Map<Code, Price>>()
  for month, row in rows {
    for at, code in items {
      prices.get_or_insert(month_at(month), Map())[code] = Amount(row[at])
    }
  }

  prices
}
