// Builds a file browser and a discussion of a million nodes each, and gives each the 4 million
// mixed reads and edits that bench/load.stet times. The checksums cover every answer, and were
// recorded with the package's first version, which had siblings in binary trees and its row numbers
// proved.
import random
import /bench/plans { Plan }
import /bench/session { Session }
import ./helpers { check, node_count }

fn check_load(name: Str, plan: Plan, expected: Int) {
  var session = Session.build(plan, 0)
  session.run_mix(plan, 100_000)
  check(session.checksum == expected, "the {name}'s checksum, {session.checksum}")
}

fn main() {
  var rng = random.new(1)
  check_load("file browser", plans.file_browser(node_count, edit rng), -3696695359043796067)
  check_load("discussion", plans.discussion(node_count, 1, edit rng), -3414108491618829605)
}
