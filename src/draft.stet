// What the analysts are working on. None of it is public.
import error
import time { YearMonth }
import server/store
import ./categories { Category, Code, Kind, Name, headline }
import ./chain { Price, Weight }
import ./release { Release }

pub const max_categories = 1_000
pub const max_depth = 8

// This bounds how much a draft can hold.
pub type Year = Int where 1900 <= it <= 2199

// How often each price has been removed since the server started. A preparation can't outlast the
// server, so these aren't saved.
pub type Removals = Map<YearMonth, Map<Code, Int>>

pub type Draft {
  pub readonly categories: store.Table<Code, Category> = store.Table(),
  pub readonly weights: store.Table<Int, Map<Code, Weight>> = store.Table(),  // by year
  pub readonly prices: store.Table<YearMonth, Map<Code, Price>> = store.Table(),
  removals: store.Table<YearMonth, Map<Code, Int>, store.Unsaved> = store.Table(),
}

pub Draft is store.Tables

pub fn Draft.new() -> Draft { Draft {} }

pub fn Draft.is_unchanged(self, before: Draft) -> Bool {
  // A new table won't compile until it's listed here.
  Draft { categories: tree, weights, prices, removals } = self
  tree.all_changes(before.categories, (_, _, _) => false)
    and weights.all_changes(before.weights, (_, _, _) => false)
    and prices.all_changes(before.prices, (_, _, _) => false)
    and removals.all_changes(before.removals, (_, _, _) => false)
}

pub fn Draft.category(self, code: Code) -> Category? {
  if code == headline { categories.root } else { @categories.get(code) }
}

// Adds a category, or renames or moves one that's already there.
pub fn Draft.set_category(edit self, code: Code, name: Name, kind: Kind, parent: Code) {
  if code == headline {
    fail error.conflict("the headline can't be changed", code: "headline")
  }

  above = @category(parent) else fail error.conflict("there's no such parent", code: "bad_parent")
  if above.kind is :item {
    fail error.conflict("the parent is an item", code: "bad_parent")
  }

  ancestors = above.ancestors + [parent]
  if ancestors.size > max_depth {
    fail error.conflict("the tree has at most {max_depth} levels", code: "too_deep")
  }

  if @categories.get(code) is some(current) {
    if current.kind != kind {
      fail error.conflict("a kind can't change", code: "kind_is_fixed")
    }

    // This keeps every list of ancestors true, and rules out a cycle.
    if kind is :group and current.ancestors != ancestors {
      fail error.conflict("only an item can be moved", code: "group_is_fixed")
    }
  } else if @categories.size() >= max_categories {
    fail error.conflict("there are at most {max_categories} categories", code: "too_many")
  }

  @categories.put(code, Category { name, kind, ancestors })
}

fn Draft.is_in_use(self, code: Code) -> Bool {
  for row in @categories.all() {
    if row.value().ancestors.has(code) { return true }
  }

  for row in @weights.all() {
    if row.value().has(code) { return true }
  }

  for row in @prices.all() {
    if row.value().has(code) { return true }
  }

  false
}

pub fn Draft.remove_category(edit self, code: Code) {
  if code == headline {
    fail error.conflict("the headline can't be changed", code: "headline")
  }

  if not @categories.has(code) { fail error.not_found() }
  if @is_in_use(code) {
    fail error.conflict("it has children, weights or prices", code: "in_use")
  }

  @categories.remove(code)
}

fn Draft.require_item(self, code: Code, field: Str) {
  if @categories.get(code)?.kind != some(:item) {
    refusal = error.conflict("only an item can have a price or a weight", code: "not_an_item")
    fail error.with_field(refusal, "{field}.{code}")
  }
}

// Replaces a year's weights. An item that has none is out of that year's basket.
pub fn Draft.set_weights(edit self, year: Year, weights: Map<Code, Weight>) {
  if weights.is_empty() {
    fail error.bad_request("a year needs a weight", code: "no_weights")
  }

  for code, _ in weights { @require_item(code, "weights") }
  @weights.put(year, weights)
}

pub fn Draft.remove_weights(edit self, year: Year) {
  if not @weights.has(year) { fail error.not_found() }
  @weights.remove(year)
}

// Changes only the prices that are listed, so that several analysts can share a month. A none
// removes one. Returns the items that have lost their price.
pub fn Draft.change_prices(edit self, month: YearMonth, changes: Map<Code, Price?>) -> List<Code> {
  claim @prices.differs_only_at(old @prices, month)
  claim if succeeds {
    every item: Code {
      result.has(item)
        == ((old @prices).row(month)?.get(item) is not none
          and @prices.row(month)?.get(item) is none)
    }
  }

  is_link = month.month == 12 and Year.of(month.year + 1) is not none
  if Year.of(month.year) is none and not is_link {
    fail error.not_found("months run from 1899-12 to 2199-12")
  }

  var prices = @prices.get(month) else Map<Code, Price>(), removed = List<Code>()
  for code, change in changes {
    invariant every item: Code {
      was = @prices.row(month)?.get(item)
      removed.has(item) == (was is not none and not prices.has(item))
        and (not _rest.has(item) or prices.get(item) == was)
    }

    @require_item(code, "prices")
    if change is some(price) {
      prices[code] = price
    } else if prices.swap_remove(code) is not none {
      removed.push(code)
    }
  }

  if prices.is_empty() { @prices.remove(month) } else { @prices.put(month, prices) }
  if not removed.is_empty() { @count_removals(month, removed) }
  removed
}

fn Draft.count_removals(edit self, month: YearMonth, items: [Code]) {
  var counts = @removals.get(month) else Map<Code, Int>()
  for item in items { counts.increment(item) }
  @removals.put(month, counts)
}

pub fn Draft.removals_so_far(self) -> Removals { @removals.all().to_map() }

// Whether a price that a release uses has been removed since `seen`, even if it's back by now.
pub fn Draft.has_removed_price_of(self, release: Release, seen: Removals) -> Bool {
  @removals_so_far().any((month, counts) => {
    counts.any(
      (item, count) => seen.get(month)?.get(item) != count and release.uses_price(item, month)
    )
  })
}
