import system { FakeLog, FakeStdout }

test "the demo prints what it promises" {
  var stdout = FakeStdout.new()
  code = with Console = edit stdout, Log = FakeLog.new() { main() }
  expect code == 0
  expect stdout.out.utf8_lossy().lines() == [
    "The town and country only have to be given once:",
    "  row 1: Kouter, 9000, Gand, Belgium",
    "  row 2: Graslei, 9000, Gand, Belgium",
    "A row that disagrees is refused:",
    "  the rule (zip) -> (town) is broken, since row 1 has another town",
    "One change reaches every row:",
    "  row 1: Kouter, 9000, Ghent, Belgium",
    "  row 2: Graslei, 9000, Ghent, Belgium",
    "A correction can mend any cell:",
    "  row 2: Korenlei, 9000, Ghent, Belgium",
    "A reassigned row takes the facts of its new cells, and never a guess:",
    "  nothing is known for town, country",
    "  row 1: Kouter, 7000, Mons, Belgium",
    "  row 1: Kouter, 9000, Ghent, Belgium",
    "A fact lasts as long as its last row:",
    "  without row 1, the town for 9000 is Ghent",
    "  without row 2, the town for 9000 is unknown",
    "The latest removal can be undone, once:",
    "  row 2: Korenlei, 9000, Ghent, Belgium",
    "  there's no removal to undo",
    "Is this enough to identify a row?",
    "  zip: false",
    "  street and zip: true",
  ]
}
