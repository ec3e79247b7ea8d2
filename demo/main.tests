import system { FakeLog, FakeStdout }

test "the demo draws each screen" {
  set_time_limit(120s)
  var stdout = FakeStdout.new()
  code = with Console = edit stdout, Log = FakeLog.new() { main() }
  expect code == 0
  expect stdout.out.utf8_lossy() == """
    In /photos/2015
     90088 │  │  ├─ 2015-0998.jpg
     90089 │  │  ├─ 2015-0999.jpg
     90090 │  │  └─ 2015-1000.jpg
     90091 │  ├─ ▾ 2016
     90092 │  │  ├─ 2016-0001.jpg
     90093 │  │  ├─ 2016-0002.jpg

    Collapse photos
    Removed 100100 at row 1
    In /
         0 ├─ ▸ photos
         1 └─ todo.txt

    Reveal 2015-1000.jpg
    Added 100100 at row 1

    Move it to the top
    Removed 1 at row 90090
    Added 1 at row 0
    In /
         0 ├─ 2015-1000.jpg
         1 ├─ ▾ photos
         2 │  ├─ ▾ 1926
         3 │  │  ├─ 1926-0001.jpg
         4 │  │  ├─ 1926-0002.jpg
         5 │  │  ├─ 1926-0003.jpg

    Search for 69-0720
    Removed 1 at row 0
    Removed 43043 at row 2
    Removed 719 at row 43046
    Removed 56336 at row 43766
    In /
         0 └─ ▾ (photos)
         1    └─ ▾ (1969)
         2       └─ 1969-0720.jpg

    Clear the search
    Added 1 at row 0
    Added 43043 at row 2
    Added 719 at row 43046
    Added 56336 at row 43766
    In /photos/1969
     43763 │  │  ├─ 1969-0718.jpg
     43764 │  │  ├─ 1969-0719.jpg
     43765 │  │  ├─ 1969-0720.jpg
     43766 │  │  ├─ 1969-0721.jpg
     43767 │  │  ├─ 1969-0722.jpg
     43768 │  │  ├─ 1969-0723.jpg

    """
}
