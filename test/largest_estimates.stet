// Runs the largest index with the most estimates. Replacing its releases too would take about a
// minute, so that's left to slow/largest_estimates.sh.
import ./largest

fn main() {
  largest.run("most-estimates", late: largest.items - 1, replaces: false)
}
