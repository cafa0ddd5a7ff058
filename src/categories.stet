// The category tree. Its root is the headline, its branches are groups and its leaves are items.
import json { Json }

const code_bytes = ascii_set("abcdefghijklmnopqrstuvwxyz0123456789._-")

fn is_code(text: Str) -> Bool {
  1 <= text.size <= 40
    and text.bytes.all(byte => code_bytes.has(byte))
    and not text.starts_with(".")
}

pub type Code = Text where is_code(it), "must be 1 to 40 of a-z, 0-9, _, - and ., with no . first"
pub type Name = Text where 1 <= it.size <= 200

// The root's code. The root is always there.
pub const headline: Code = "all"

// Only an item has prices and weights, and only a group has children.
pub type Kind = group | item
pub Kind is Json

// `ancestors` runs from the headline down to the parent.
pub data Category { name: Name, kind: Kind, ancestors: List<Code> }

pub const root = Category { name: "All items", kind: :group, ancestors: [] }

pub fn Category.parent(self) -> Code? { @ancestors.last() }

// Looks up a category that's known to be in the tree.
pub fn find(tree: Map<Code, Category>, code: Code) -> read Category {
  tree.get(code) else panic("a tree has every weighted item, and all that are above it")
}

// Whether a category is in the tree, with the headline above it just once.
pub fn is_under_headline(tree: Map<Code, Category>, code: Code) -> Bool {
  code != headline
    and tree.get(code) is some(category)
    and category.ancestors.count(it => it == headline) == 1
}
