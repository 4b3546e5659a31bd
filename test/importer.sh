#!/bin/sh
# Adds the package to a new program, and proves and runs that program.
#
# A program proves the claims that it relies on again, for its own type of cell and without the
# package's saved proofs. So a proof that passes in this project can still fail for its users.
set -eu

package=$PWD
folder=$(mktemp -d)
trap 'rm -rf "$folder"' EXIT

cd "$folder"
stet new app tool empty
cd app
stet add "$package" local/deptable

cat > src/main.stet <<'END'
import local/deptable { Rule, Table }

// No code in the package has this type of cell.
type Cell = code(u32) | name(Text) | place(Int, Int)

// The program's own claims have to follow from the package's.
fn offer(edit book: Table<Cell>, cells: [(Text, Cell)]) -> Bool {
  claim result or identical(book, old book)

  _ = book.insert(cells) catch _ { return false }
  true
}

fn main() {
  var book = Table<Cell>.new(["house", "zip", "town"], [Rule(["zip"], ["town"])])
  id = book.insert([("house", :place(1, 2)), ("zip", :code(9000)), ("town", :name("Gand"))])
  is_added = offer(edit book, [("house", :place(3, 4)), ("zip", :code(9000))])
  changed = book.change([("zip", :code(9000))], [("town", :name("Ghent"))])
  book.remove(id)
  found = book.find([("town", :name("Ghent"))])
  is_known = book.complete([("zip", :code(9000))]).has("town")
  Console.print("{is_added} {changed} {found == book.ids()} {book.get(id) is none} {is_known}")
  Console.print("{book.size()} {book.identifies(["zip"])}")
}
END

stet prove
stet run > printed
printf 'true 2 true true true\n1 false\n' | diff - printed
