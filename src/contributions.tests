fn category(kind: categories.Kind, take ancestors: List<Code>) -> Category {
  Category { name: "Any", kind, ancestors }
}

fn figures(breakdown: Breakdown) -> Text {
  parts = breakdown.parts.map(part => "{part.code} {part.contribution}").join(", ")
  "{breakdown.code} {breakdown.total}: {parts}, rounding {breakdown.rounding_remainder}"
}

test "three thirds leave a remainder, which is shown" {
  moves = [
    Move { code: "a", points: 0.333333 },
    Move { code: "b", points: 0.333334 },
    Move { code: "c", points: 0.333333 },
  ]
  expect figures(Breakdown.new("all", 100, moves))
    == "all 1.00: a 0.33, b 0.33, c 0.33, rounding 0.01"
}

test "moves are totaled up the tree, and each group is broken down in turn" {
  var tree = Map<Code, Category>()
  tree["all"] = categories.root
  tree["1"] = category(:group, ["all"])
  tree["bread"] = category(:item, ["all", "1"])
  tree["milk"] = category(:item, ["all", "1"])
  tree["rent"] = category(:item, ["all"])
  moves = [
    Move { code: "rent", points: -1 },
    Move { code: "milk", points: 0.01 },
    Move { code: "bread", points: 2 },
    Move { code: "bread", points: 1.01 },
  ]
  expect break_down(tree, 200, moves).map(figures) == [
    "all 1.01: 1 1.51, rent -0.50, rounding 0.00",
    "1 1.51: bread 1.51, milk 0.01, rounding -0.01",
  ]
}
