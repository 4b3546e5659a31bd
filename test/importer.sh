#!/bin/sh
# Adds the package to a new program, and proves and runs that program.
#
# A program proves the claims that it relies on again, for its own type of cell and without the
# package's saved proofs. So a proof that passes in this project can still fail for its users.
set -eu

package=$PWD
folder=$(mktemp -d)
trap 'rm -rf "$folder"' EXIT

cd "$folder"
stet new app tool empty
cd app
stet add "$package" local/deptable

cat > src/main.stet <<'END'
import local/deptable { Conflict, RowId, Rule, Table }

// No code in the package has this type of cell, or any other that contains itself.
type Cell = code(u32) | name(Text) | parts(List<Cell>)

// The program's own claims have to follow from the package's.
fn add(edit book: Table<Cell>, cells: [(Text, Cell)]) -> RowId {
  claim if succeeds { book.find(cells).has(result) } else { identical(book, old book) }

  book.insert(cells)
}

fn amend(edit book: Table<Cell>, given: [(Text, Cell)], new: [(Text, Cell)]) -> Size {
  claim never panics except ["deep values"]
  claim every id: RowId { book.ids().has(id) == (old book).ids().has(id) }

  book.change(given, new)
}

fn rename(edit book: Table<Cell>, given: [(Text, Cell)], new: [(Text, Cell)]) {
  claim never panics except ["deep values"]
  claim every id: RowId { book.ids().has(id) == (old book).ids().has(id) }

  book.correct(given, new)
}

fn move_all(edit book: Table<Cell>, given: [(Text, Cell)], new: [(Text, Cell)]) -> Size {
  claim never panics except ["deep values"]
  claim if succeeds { result > 0 } else { identical(book, old book) }

  book.reassign(given, new)
}

fn move_one(edit book: Table<Cell>, id: RowId, new: [(Text, Cell)]) {
  claim never panics except ["deep values"]
  claim every other: RowId { book.ids().has(other) == (old book).ids().has(other) }

  book.reassign_row(id, new)
}

fn forget(edit book: Table<Cell>, id: RowId) {
  claim book.get(id) is none

  book.remove(id)
}

fn recall(edit book: Table<Cell>) -> RowId {
  claim never panics except ["deep values"]
  claim if succeeds { book.get(result) is not none } else { identical(book, old book) }
  claim every id: RowId { book.ids().has(id) or not (old book).ids().has(id) }

  book.undo_remove()
}

fn contradicted_row(book: Table<Cell>, cells: [(Text, Cell)]) -> RowId? {
  claim if result is some(id) { book.get(id) is not none }

  _ = book.complete(cells) catch e { return if e is Conflict(conflict) { conflict.row } else { none } }
  none
}

fn main() {
  var book = Table<Cell>.new(["house", "zip", "town"], [Rule(["zip"], ["town"])])
  first = add(edit book, [("house", :code(1)), ("zip", :code(9000)), ("town", :name("Gand"))])
  second = add(edit book, [("house", :parts([:code(1), :name("b")])), ("zip", :code(9000))])
  changed = amend(edit book, [("zip", :code(9000))], [("town", :name("Ghent"))])
  rename(edit book, [("town", :name("Ghent"))], [("town", :name("Gent"))])
  moved = move_all(edit book, [("house", :code(1))], [("zip", :code(2000)), ("town", :name("Antwerp"))])
  move_one(edit book, first, [("zip", :code(9000))])
  forget(edit book, second)
  is_back = recall(edit book) == second
  forget(edit book, first)
  is_named = contradicted_row(book, [("zip", :code(9000)), ("town", :name("Gand"))]) == second
  Console.print("{changed} {moved} {is_back} {is_named} {book.size()} {book.identifies(["zip"])}")
}
END

stet prove
stet run > printed
echo '2 1 true true 1 false' | diff - printed
