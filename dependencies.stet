// What follows from a table's rules alone, whatever rows it has.
//
// Here a column is its position, and a set of columns is a list with a Bool for each position.

pub data Dependency { determining: List<Size>, determined: List<Size> }

// Returns the given columns, along with all that they determine, directly or through other columns.
pub fn closure(dependencies: [Dependency], given: [Bool]) -> List<Bool> {
  var known = copy given
  while dependencies.first_where(dependency => adds_to(dependency, known)) is some(dependency) {
    for column in dependency.determined { known[column] = true }
  }

  known
}

fn adds_to(dependency: Dependency, known: [Bool]) -> Bool {
  dependency.determining.all(column => known[column])
    and not dependency.determined.all(column => known[column])
}

pub fn determines_all(dependencies: [Dependency], given: [Bool]) -> Bool {
  closure(dependencies, given).all(is_known => is_known)
}

// Returns columns that determine all the others, and of which none can be spared.
pub fn minimal_key(dependencies: [Dependency], width: Size) -> List<Size> {
  var kept = List.filled(width, true)
  for column in reverse 0..width {
    kept[column] = false
    if not determines_all(dependencies, kept) { kept[column] = true }
  }

  var key = List<Size>()
  for column in 0..width {
    if kept[column] { key.push(column) }
  }

  key
}
