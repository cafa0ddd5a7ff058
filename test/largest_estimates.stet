// Runs the largest index with the most estimates. Replacing its releases too would take about a
// minute, so that's left to slow/largest_replacements.stet.
import ./helpers/largest_index { Plan }
import ./helpers/largest_tree { items }

fn main() {
  largest_index.run("most-estimates", Plan { late_items: items - 1, replaces: false })
}
