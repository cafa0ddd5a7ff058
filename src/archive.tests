import ./embargo { Embargo }
import ./testing/sample { month_at, prices_of, weighting_of }

// The next release would take that number, and the stray piece would go out with it.
test "a piece that's filed under no release has no source" {
  Release { bulletin, weighting, histories } =
    release.build(weighting_of([[1, 1, 1]]), prices_of([[1, 1, 1], [2, 1, 1]]), month_at(1), "")
  var archive = Archive.new()
  expect Embargo.new().is_source_of(Archive.new(), archive)
  match each(0..3) {
    0 => archive.bulletins.insert(1, bulletin)
    1 => archive.weightings.insert(1, weighting)
    else => archive.histories.insert((1, "rent"), histories["rent"])
  }

  expect not Embargo.new().is_source_of(Archive.new(), archive)
}
