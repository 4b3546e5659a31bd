// What follows from a table's rules alone, whatever rows it has.
//
// Here a column is its position, and a set of columns is a list with a Bool for each position.

pub data Dependency { determining: List<Size>, determined: List<Size> }

// Returns the given columns, along with all that they determine, directly or through other columns.
pub fn closure(dependencies: [Dependency], take given: List<Bool>) -> List<Bool> {
  proved require every dependency in dependencies { dependency.fits(given.size) }
  claim never panics
  claim terminates

  // The result is the smallest closed set that includes the given columns.
  claim includes(result, old given) and is_closed(dependencies, result)
  claim every other: List<Bool> {
    if includes(other, old given) and is_closed(dependencies, other) { includes(other, result) }
  }

  spread(dependencies, given, none)
}

// Returns the closure, or just a part of it if that has the `goal` column.
pub fn spread(dependencies: [Dependency], take given: List<Bool>, goal: Size?) -> List<Bool> {
  proved require every dependency in dependencies { dependency.fits(given.size) }
  proved require if goal is some(column) { column < given.size }
  claim never panics
  claim terminates
  claim includes(result, old given)
  claim is_closed(dependencies, result) or (goal is some(column) and result.get(column) == true)
  claim every other: List<Bool> {
    if includes(other, old given) and is_closed(dependencies, other) { includes(other, result) }
  }

  // Making a table takes a closure for each column. So after its first try, a rule is only tried
  // again when one of its own determining columns becomes known.
  users = users_by_column(dependencies, given.size)
  var known = given, to_try = List<Size>.filled_by(dependencies.size, at => at)
  while to_try.pop() is some(next) {
    decreases (known.count_of(false), to_try.size)
    invariant are_within(to_try, dependencies.size)
    invariant every at, rule in dependencies { to_try.has(at) or not adds_to(rule, known) }

    if goal is some(column) and known[column] { return known }
    if not dependencies[next].determining.all(column => known[column]) { continue }
    spec before = known
    spec waiting = to_try.size
    for done, column in dependencies[next].determined {
      invariant known.count_of(false) < before.count_of(false)
        or (known == before and to_try.size == waiting)
      invariant covers(known, dependencies[next].determined[..done])
      invariant are_within(to_try, dependencies.size)
      invariant every at, rule in dependencies {
        at == next or to_try.has(at) or not adds_to(rule, known)
      }

      if known[column] { continue }
      known[column] = true
      to_try.extend(users[column])
    }
  }

  known
}

// Returns, for each column, the positions of the rules that have it among their determining ones.
fn users_by_column(dependencies: [Dependency], width: Size) -> List<List<Size>> {
  proved require every dependency in dependencies { dependency.fits(width) }
  claim result.size == width and every users in result { are_within(users, dependencies.size) }
  claim every at, dependency in dependencies {
    every column in dependency.determining { result[column].has(at) }
  }

  var users = List.filled(width, List<Size>())
  for at, dependency in dependencies {
    for column in dependency.determining { users[column].push(at) }
  }

  users
}

// Returns the closure of the columns in a list.
pub fn closure_of(dependencies: [Dependency], columns: [Size], width: Size) -> List<Bool> {
  proved require are_within(columns, width)
  proved require every dependency in dependencies { dependency.fits(width) }
  claim result.size == width
  claim every column in 0..width {
    result[column] == leads_to(dependencies, columns, column, width)
  }

  closure(dependencies, List.filled_by(width, column => columns.has(column)))
}

pub fn determines_all(dependencies: [Dependency], given: [Bool]) -> Bool {
  proved require every dependency in dependencies { dependency.fits(given.size) }
  claim result == is_superkey(dependencies, given)

  closure(dependencies, given).all(is_known => is_known)
}

// Returns columns that determine all the others, and of which none can be spared.
pub fn minimal_key(dependencies: [Dependency], width: Size) -> List<Size> {
  proved require every dependency in dependencies { dependency.fits(width) }
  claim is_minimal_key(dependencies, result, width)

  var kept = List.filled(width, true)
  for column in reverse 0..width {
    invariant kept.size == width and is_superkey(dependencies, kept)
    invariant every later in column..width {
      not kept[later] or is_needed(dependencies, kept, later)
    }

    kept[column] = false
    if not determines_all(dependencies, kept) { kept[column] = true }
  }

  var key = List<Size>()
  for column in 0..width {
    invariant are_within(key, column) and covers(kept, key) and has_no_repeats(key)
    invariant every earlier in 0..column { key.has(earlier) or not kept[earlier] }

    if kept[column] { key.push(column) }
  }

  key
}

// Says whether two sets have a column in common.
pub fn overlap(a: [Bool], b: [Bool]) -> Bool {
  proved require a.size == b.size
  claim result == any column in 0..a.size { a[column] and b[column] }

  for column, is_in_a in a {
    if is_in_a and b[column] { return true }
  }

  false
}

pub inline fn has_one_of(set: [Bool], columns: [Size]) -> Bool {
  proved require are_within(columns, set.size)
  claim never panics
  claim result == any column in columns { set[column] }

  columns.any(column => set[column])
}

// Says whether this has any column of a set, on either side.
pub inline fn Dependency.touches(self, set: [Bool]) -> Bool {
  proved require @fits(set.size)
  claim never panics
  claim result != @avoids(set)

  has_one_of(set, @determining) or has_one_of(set, @determined)
}

// The claims are written in these terms.

pub spec fn are_within(columns: [Size], width: Int) -> Bool {
  every column in columns { column < width }
}

pub spec fn Dependency.fits(self, width: Int) -> Bool {
  are_within(@determining, width) and are_within(@determined, width)
}

pub spec fn covers(set: [Bool], columns: [Size]) -> Bool {
  every column in columns { column < set.size and set[column] }
}

pub spec fn has_none_of(set: [Bool], columns: [Size]) -> Bool {
  every column in columns { column < set.size and not set[column] }
}

pub spec fn Dependency.avoids(self, set: [Bool]) -> Bool {
  has_none_of(set, @determining) and has_none_of(set, @determined)
}

pub spec fn includes(set: [Bool], subset: [Bool]) -> Bool {
  set.size == subset.size and every column in 0..set.size { set[column] or not subset[column] }
}

spec fn adds_to(dependency: Dependency, set: [Bool]) -> Bool {
  covers(set, dependency.determining) and not covers(set, dependency.determined)
}

// Whether two rows could agree on just these columns, without breaking a rule.
pub spec fn is_closed(dependencies: [Dependency], set: [Bool]) -> Bool {
  every dependency in dependencies {
    if covers(set, dependency.determining) { covers(set, dependency.determined) }
  }
}

// Whether two rows that keep the rules, and agree on the given columns, have to agree on them all.
pub spec fn is_superkey(dependencies: [Dependency], given: [Bool]) -> Bool {
  every agreed: List<Bool> {
    if includes(agreed, given) and is_closed(dependencies, agreed) {
      every is_agreed in agreed { is_agreed }
    }
  }
}

// Whether two such rows have to agree on this column.
pub spec fn determines(dependencies: [Dependency], given: [Bool], column: Int) -> Bool {
  every agreed: List<Bool> {
    if includes(agreed, given) and is_closed(dependencies, agreed) { agreed.get(column) == true }
  }
}

// The same, for the columns in a list.
pub spec fn leads_to(dependencies: [Dependency], columns: [Size], column: Int, width: Int) -> Bool {
  every agreed: List<Bool> {
    if agreed.size == width and covers(agreed, columns) and is_closed(dependencies, agreed) {
      agreed.get(column) == true
    }
  }
}

// Whether the columns in a list are a superkey.
pub spec fn is_key_list(dependencies: [Dependency], key: [Size], width: Int) -> Bool {
  are_within(key, width) and every agreed: List<Bool> {
    if agreed.size == width and covers(agreed, key) and is_closed(dependencies, agreed) {
      every is_agreed in agreed { is_agreed }
    }
  }
}

pub spec fn has_no_repeats(columns: [Size]) -> Bool {
  every a in 0..columns.size {
    every b in 0..a { columns[a] != columns[b] }
  }
}

// Whether two rows could differ in this column, and agree on the rest of the set.
spec fn is_needed(dependencies: [Dependency], set: [Bool], column: Int) -> Bool {
  any agreed: List<Bool> {
    agreed.size == set.size and is_closed(dependencies, agreed) and every other in 0..set.size {
      if set[other] { agreed[other] == (other != column) }
    }
  }
}

// Whether these columns determine all the others, and none of them is determined by the rest.
pub spec fn is_minimal_key(dependencies: [Dependency], key: [Size], width: Int) -> Bool {
  is_key_list(dependencies, key, width) and has_no_repeats(key) and every column in key {
    any agreed: List<Bool> {
      agreed.size == width
        and is_closed(dependencies, agreed)
        and every other in key { agreed[other] == (other != column) }
    }
  }
}

// The most items that a list in a program can have. A proof's lists have no limit, and a lemma has
// to state this one itself, or else it's proved here but not in a program that adds the package.
pub const max_list_size = 1 << 48

pub proof fn key_covers_all(dependencies: [Dependency], key: [Size], agreed: List<Bool>) {
  require agreed.size <= max_list_size
  require is_key_list(dependencies, key, agreed.size)
  require covers(agreed, key), is_closed(dependencies, agreed)
  claim every column in 0..agreed.size { agreed[column] }
}
