// Runs the ticket's load at its full size. The checksums cover every answer, and were recorded with
// the package's first version, which kept siblings in binary trees and had its row numbers proved.
import random
import /bench/plans { Plan }
import /bench/session { Session }

fn check(name: Str, plan: Plan, expected: Int) {
  var session = Session.build(plan, 0)
  session.run_mix(plan, 100_000)
  if session.checksum != expected { panic("the {name} has the checksum {session.checksum}") }
}

fn main() {
  var rng = random.new(1)
  check("file browser", plans.file_browser(1_000_000, edit rng), -3696695359043796067)
  check("discussion", plans.discussion(1_000_000, 1, edit rng), -3414108491618829605)
}
