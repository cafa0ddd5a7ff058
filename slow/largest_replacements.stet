// Runs the largest index with the most donors and then with the most estimates, and replaces each
// release once. Run it with run.sh.
import /test/helpers/largest_index { Plan }
import /test/helpers/largest_tree { items }

fn main() {
  largest_index.run("most-donors", Plan { late_items: 1, replaces: true })
  largest_index.run("most-estimates", Plan { late_items: items - 1, replaces: true })
}
