// Workloads in which a thousand rows pass through one fact after another, and leave a few behind.

import deptable { RowId, Rule, Table }
import random

fn boxes() -> Table<Int> {
  Table<Int>.new(["item", "box", "port", "sea"], [Rule(["box"], ["port"]), Rule(["port"], ["sea"])])
}

// A box of a thousand items goes from port to port, and one other box stays behind in each.
pub fn ship_box(port_count: Size) {
  var cargo = boxes()
  for item in 0..1000 {
    _ = cargo.insert([("item", item), ("box", -1), ("port", -1), ("sea", 0)])
  }

  for port in 0..port_count {
    _ = cargo.insert([("item", 0), ("box", port), ("port", port), ("sea", 0)])
    cargo.change([("box", -1)], [("port", port)])
  }
}

// The same, but each round draws how the items get to the next port, and how many stay behind.
pub fn come_and_go(port_count: Size) {
  var rng = random.new(1), cargo = boxes(), ids = List<RowId>(), box_count = 0
  for port in 0..port_count {
    for item in 0..rng.below(3) {
      _ = cargo.insert([("item", item), ("box", -1 - port), ("port", port), ("sea", 0)])
    }

    if port > 0 and rng.below(2) == 0 {
      for box in 0..box_count { cargo.change([("box", box)], [("port", port)]) }
    } else {
      rng.shuffle(edit ids)
      for id in ids { cargo.remove(id) }
      box_count = 1 + rng.below(10)
      ids = List.filled_by(1000, item => {
        cargo.insert([("item", item), ("box", item % box_count), ("port", port), ("sea", 0)])
      })
    }
  }
}
