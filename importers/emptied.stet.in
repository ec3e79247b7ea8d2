// A program with one claim of its own, which relies on the package's.
import local/outline { Outline }

fn start_over(edit names: Outline<Text>) {
  claim names.size == 0

  _ = names.clear()
}

fn main() {
  var names = Outline<Text>.new()
  _ = names.insert(:end, "a")
  start_over(edit names)
  Console.print("{names.size}")
}
