// Times the load that the package is tuned for. Build this with optimization.
//
// It builds a file browser and a threaded discussion of a million nodes each, one insert at a time,
// and uses each as a scrolling list. That's 4 million actions, all mixed together:
// - 300,000 frames that scroll by a few rows, and 300,000 that jump to a random row. A frame reads
//   60 rows, their values and the top row's ancestors.
// - A million conversions from a row to its node, and a million from a node to its row.
// - 500,000 collapses and as many expands, of branches both small and huge.
// - 100,000 each of reveals, moves, inserts and removals of small branches.
//
// plans.stet has the two shapes, and session.stet has the actions.
//
// With no argument it runs the mixed load on both outlines. `parts` times each action by itself,
// `tiny` runs the mix on many outlines of 250 nodes, and `scattered` runs it on a discussion whose
// threads all grow at once.
import random
import ./plans { Plan }
import ./session { Action, Session }

const node_count = 1_000_000
const repeats = 100_000

fn time_mix(name: Str, plan: Plan, rounds: Size) {
  var building = 0ms, using = 0ms, checksum = 0
  for round in 0..rounds {
    start = Clock.monotonic()
    var session = Session.build(plan, round)
    built = Clock.monotonic()
    session.run_mix(plan, repeats * plan.nodes.size / node_count)
    building += built - start
    using += Clock.monotonic() - built
    checksum +%= session.checksum
  }

  Console.print("{name}: built in {building.ms()} ms, and used in {using.ms()} ms")
  Console.print("  checksum {checksum}")
}

fn time_parts(name: Str, plan: Plan) {
  var session = Session.build(plan, 0)
  depths = session.tree.rows(0, node_count).map(row => row.depth)
  Console.print(
    "{name}: {depths.size} rows, with a mean depth of {depths.sum() / depths.size}"
      + " and a greatest of {depths.max() else 0}"
  )

  // Short turns keep the collapses from hiding most of the rows.
  var totals = List.filled(Action.all.size, 0ms)
  for _ in 0..repeats / 200 {
    for action in Action.all {
      start = Clock.monotonic()
      for _ in 0..action.share * 200 { session.act(plan, action) }
      totals[Int(action)] += Clock.monotonic() - start
    }
  }

  for action in Action.all {
    total = totals[Int(action)]
    nanoseconds = total.micros() * 1000 / (action.share * repeats)
    Console.print(
      "  {action.name.pad_end(12)}{"{nanoseconds}".pad_start(6)} ns each, {total.ms()} ms"
    )
  }

  Console.print("  It ends with {session.tree.row_count()} rows of {session.tree.size} nodes.")
}

fn main() {
  var rng = random.new(1)
  match Env.args() {
    [] => {
      time_mix("file browser", plans.file_browser(node_count, edit rng), 2)
      time_mix("discussion", plans.discussion(node_count, 1, edit rng), 2)
    }
    ["parts"] => {
      time_parts("file browser", plans.file_browser(node_count, edit rng))
      time_parts("discussion", plans.discussion(node_count, 1, edit rng))
    }
    ["tiny"] => {
      time_mix("tiny file browser", plans.file_browser(250, edit rng), 4000)
      time_mix("tiny discussion", plans.discussion(250, 1, edit rng), 4000)
    }
    ["scattered"] => time_mix("scattered", plans.discussion(node_count, 20_000, edit rng), 1)
    else => panic("the argument is parts, tiny or scattered, or else there's none")
  }
}
