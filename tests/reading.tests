// Completing cells and finding rows.

import deptable { Conflict }
import ./helpers { addresses, cells, completed, town_rule }

test "complete gives what some cells imply, and doesn't guess the rest" {
  var book = addresses()
  row = book.insert(cells("street=Kouter zip=9000 town=Ghent country=BE"))
  expect completed(book, "zip=9000") == "zip=9000 town=Ghent country=BE"
  expect completed(book, "town=Ghent zip=9030") == "zip=9030 town=Ghent country=BE"

  // Only one row has these, but no rule says that another couldn't.
  expect completed(book, "street=Kouter country=BE") == "street=Kouter country=BE"
  expect completed(book, "zip=2000") == "zip=2000" and completed(book, "") == ""
  expect completed(book, "zip=9000 country=FR") fails Conflict {
    rule: town_rule,
    row,
    column: "country",
  }
}

fn streets_with(text: Str) -> Text {
  book = addresses("Kouter Graslei Dorp Meir")
  book.find(cells(text)).filter_map(id => (try book.get(id))["street"]).join(" ")
}

test streets_with {
  "zip=9000"                => "Kouter Graslei"
  "town=Ghent"              => "Kouter Graslei Dorp"
  "town=Ghent street=Dorp"  => "Dorp"
  "zip=9000 street=Graslei" => "Graslei"
  "street=Meir"             => "Meir"
  ""                        => "Kouter Graslei Dorp Meir"
  "zip=9000 street=Meir"    => ""
  "zip=9000 country=FR"     => ""
  "zip=1000"                => ""
}
