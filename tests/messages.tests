// The texts of the failures.

import deptable {
  Duplicate, Incomplete, NotDetermined, NothingRemoved, RepeatedColumn, UnknownColumn, UnknownFact,
  UnknownRow,
}
import ./helpers { addresses, cells }

test "each refusal can be shown to a person" {
  expect "{Incomplete { columns: ["zip", "town"] }}" == "nothing is known for zip, town"
  expect "{NotDetermined { column: "zip" }}" == "the given columns don't determine zip"
  expect "{UnknownFact {}}" == "no row has the given cells"
  expect "{UnknownColumn { column: "city" }}" == "the table has no column named city"
  expect "{RepeatedColumn { column: "zip" }}" == "the column zip is given twice"
  ids = addresses("Kouter Graslei Dorp Meir").ids()
  expect "{Duplicate { row: ids[0], other: ids[2] }}" == "row 1 and row 3 would be identical"
  expect "{UnknownRow { row: ids[3] }}" == "the table has no row 4"
  expect "{NothingRemoved {}}" == "there's no removal to undo"
}
