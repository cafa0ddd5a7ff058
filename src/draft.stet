// What the analysts are working on. None of it is public.
import error
import server/store
import ./categories { Category, Code, Kind, Name, headline }

pub const max_categories = 1_000
pub const max_depth = 8

pub type Draft { pub readonly categories: store.Table<Code, Category> = store.Table() }
pub Draft is store.Tables

pub fn Draft.new() -> Draft { Draft {} }

pub fn Draft.is_unchanged(self, before: Draft) -> Bool {
  Draft { categories: tree } = self  // A new table won't compile until it's listed here.
  tree.all_changes(before.categories, (_, _, _) => false)
}

pub fn Draft.category(self, code: Code) -> Category? {
  if code == headline { categories.root } else { @categories.get(code) }
}

// Adds a category, or renames or moves one that's already there.
pub fn Draft.set_category(edit self, code: Code, name: Name, kind: Kind, parent: Code) {
  if code == headline {
    fail error.conflict("the headline can't be changed", code: "headline")
  }

  above = @category(parent) else fail error.conflict("there's no such parent", code: "bad_parent")
  if above.kind is :item {
    fail error.conflict("the parent is an item", code: "bad_parent")
  }

  ancestors = above.ancestors + [parent]
  if ancestors.size > max_depth {
    fail error.conflict("the tree has at most {max_depth} levels", code: "too_deep")
  }

  if @categories.get(code) is some(current) {
    if current.kind != kind {
      fail error.conflict("a kind can't change", code: "kind_is_fixed")
    }

    // This keeps every list of ancestors true, and rules out a cycle.
    if kind is :group and current.ancestors != ancestors {
      fail error.conflict("only an item can be moved", code: "group_is_fixed")
    }
  } else if @categories.size() >= max_categories {
    fail error.conflict("there are at most {max_categories} categories", code: "too_many")
  }

  @categories.put(code, Category { name, kind, ancestors })
}
