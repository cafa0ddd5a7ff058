// Runs the largest index with every price reported, and replaces each release once.
import ./helpers/largest_index { Plan }

fn main() {
  largest_index.run("all-reported", Plan { late_items: 0, replaces: true })
}
