#!/bin/sh
# Proves a program that makes every call, and again after each change to its type of cell. Run it
# from the project's top.
#
# The search is brief after such a change, so it can miss a proof that test/importer.sh finds.
set -eu

package=$PWD
folder=$(mktemp -d)
trap 'rm -rf "$folder"' EXIT

cd "$folder"
stet new app tool empty
cd app
stet add "$package" local/deptable

# Takes a type of cell, and a value of it.
prove_with() {
  echo "Cells of $1"
  cat > src/main.stet <<END
import local/deptable { Rule, Table }

pub type Reading = number(Int) | word(Text) | blank
pub data Record { number: Int, words: List<Text> }
pub type Tree = leaf(u32) | branches(List<Tree>)

fn main() {
  cell: $1 = $2
  var table = Table<$1>.new(["a", "b", "c"], [Rule(["b"], ["c"])])
  id = table.insert([("a", cell), ("b", cell), ("c", cell)])
  _ = table.size()
  _ = table.ids()
  _ = table.columns()
  _ = table.rules()
  _ = table.get(id)
  _ = table.find([("a", cell)])
  _ = table.complete([("a", cell)])
  _ = table.identifies(["a"])
  table.change([("b", cell)], [("c", cell)])
  table.correct([("a", cell)], [("b", cell)])
  table.reassign([("a", cell)], [("a", cell)])
  table.reassign_row(id, [("a", cell)])
  table.remove(id)
  table.undo_remove()
}
END
  stet prove
}

prove_with Int 1
prove_with Text '"x"'
prove_with u32 1
prove_with 'Text?' none

# One of each other kind of type, and then one that has been proved before.
prove_with Bool true
prove_with 'List<u8>' '[1]'
prove_with '(Int, Text)' '(1, "x")'
prove_with Reading :blank
prove_with Record 'Record { number: 1, words: [] }'
prove_with Tree ':leaf(1)'
prove_with Int 1
