// Gives each call random lists of columns, and checks that it's refused for the first bad one.

import deptable { RepeatedColumn, Rule, Table, UnknownColumn }
import random

const declared: List<Text> = ["street", "zip", "town", "country"]

type Fault = unknown(Text) | repeated(Text)

fn first_fault(names: [Text], columns: [Text] = declared) -> Fault? {
  for at, name in names {
    if not columns.has(name) { return :unknown(name) }
    if names[..at].has(name) { return :repeated(name) }
  }

  none
}

// For lists in which a column may be repeated.
fn first_unknown(names: [Text], columns: [Text] = declared) -> Fault? {
  :unknown(try names.first_where(name => not columns.has(name)))
}

// Returns none if the call succeeds, or fails for some other reason.
fn fault_of<T, E>(call: fn() -> T fails UnknownColumn | RepeatedColumn | E) -> Fault? {
  _ = call() catch e {
    return match e {
      UnknownColumn(which) => :unknown(which.column)
      RepeatedColumn(which) => :repeated(which.column)
      else => none
    }
  }

  none
}

fn some_names(edit rng: random.Rng) -> List<Text> {
  all = declared + declared + ["city", "hue"]
  List.filled_by(rng.below(5), _ => all[rng.below(all.size)])
}

test "each call is refused for its first unknown or repeated column" (seed: u64) {
  var rng = random.new(seed)
  var book = Table<Int>.new(declared, [Rule(["zip"], ["town"]), Rule(["town"], ["country"])])
  id = book.insert(declared.map(name => (name, 0)))
  for _ in 0..30 {
    (first, second, third) = (some_names(edit rng), some_names(edit rng), some_names(edit rng))
    given = first.map(name => (name, rng.below(2)))
    new = second.map(name => (name, rng.below(2)))
    expect fault_of(() => book.change(given, new)) == first_fault(first + second)

    in_either = first_fault(first) else first_fault(second)
    expect fault_of(() => book.correct(given, new)) == in_either
    expect fault_of(() => book.reassign(given, new)) == in_either
    expect fault_of(() => book.reassign_row(id, new)) == first_fault(second)
    expect fault_of(() => book.insert(given)) == first_fault(first)
    expect fault_of(() => book.complete(given)) == first_fault(first)
    expect fault_of(() => book.find(given)) == first_fault(first)
    expect fault_of(() => book.identifies(first)) == first_unknown(first)
    expect fault_of(() => Table<Int>.new(first, [Rule(second, third)]))
      == (first_fault(first, first) else first_unknown(second + third, first))
  }
}
