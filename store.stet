// A table's rows, with columns and rules known by their positions.
//
// Only a row's key is stored for it: the cells of a minimal set of columns that determine the rest.
// Its other cells are stored once for each fact, and are looked up when the row is read.

import ./dependencies { Dependency, closure, minimal_key }
import ./facts { Clash, Index, cells_at, fill, known_cells_at }
import ./row_keys { RowId, RowKeys }

pub type Store<Cell: Key + Copy + Owned> {
  pub readonly width: Size,
  key_columns: List<Size>,
  rows: RowKeys<Cell>,
  indexes: List<Index<Cell>>,
}
  claim every index in @indexes { index.rule.fits(@width) }

// Nothing gives these columns a value.
pub data Gaps { columns: List<Size> }

// The ways that some cells can fail to describe a change to a fact.
pub type NotAChange = on_both_sides(Size) | not_determined(Size) | unknown_fact

pub fn Store.new(width: Size, rules: [Dependency]) -> Store<Cell> {
  proved require every rule in rules { rule.fits(width) }
  claim result.width == width

  Store {
    width,
    key_columns: minimal_key(rules, width),
    rows: RowKeys.new(),
    indexes: rules.map(rule => Index<Cell> { rule }),
  }
}

pub fn Store.size(self) -> Size { @rows.ids.size }

pub fn Store.ids(self) -> List<RowId> { @rows.ids.keys() }

pub fn Store.get(self, id: RowId) -> List<Cell>? { @expand(try @rows.key_of(id)) }

// Returns all the cells of the stored row that has this key.
fn Store.expand(self, key: [Cell]) -> List<Cell> {
  var partial = List<Cell?>.filled(@width, none)
  for at, column in @key_columns { partial[column] = some(key[at]) }
  without_gaps(fill(@indexes, partial)) catch _ { panic("the facts settle each stored row") }
}

// Returns the rows that have all of these cells.
pub fn Store.find(self, wanted: [Cell?]) -> List<RowId> {
  @candidates(wanted).filter(id => @get(id) is some(row) and has_cells(row, wanted))
}

// Returns as few rows as the indexes allow, among which are all that have these cells.
fn Store.candidates(self, wanted: [Cell?]) -> List<RowId> {
  if known_cells_at(wanted, @key_columns) is some(key) {
    return if @rows.id_of(key) is some(id) { [id] } else { [] }
  }

  var fewest: read Set<RowId> = @rows.ids
  for index in @indexes {
    determining = known_cells_at(wanted, index.rule.determining) else continue
    fact = index.facts.get(determining) else return []
    if fact.rows.size < fewest.size { fewest = fact.rows }
  }

  fewest.keys()
}

fn has_cells<Cell: Key>(row: [Cell], wanted: [Cell?]) -> Bool {
  for column, cell in wanted {
    if cell is some(known) and row[column] != known { return false }
  }

  true
}

pub fn Store.complete(self, take partial: List<Cell?>) -> List<Cell?> fails Clash {
  fill(@indexes, partial)
}

pub fn Store.insert(edit self, take partial: List<Cell?>) -> RowId fails Clash | Gaps {
  row = without_gaps(fill(@indexes, partial))

  // The row contradicts no fact, so a row that has the same key has the same cells throughout.
  key = cells_at(row, @key_columns)
  if @rows.id_of(key) is some(id) { return id }

  id = @rows.add(key)
  for edit index in @indexes { index.attach(id, row) }
  id
}

pub fn Store.remove(edit self, id: RowId) -> Bool {
  row = @get(id) else return false
  for edit index in @indexes { index.detach(id, row) }
  @rows.remove(id)
  true
}

// Puts the cells of `new` in each row that has those of `wanted`, and returns how many rows that
// is.
pub fn Store.change(edit self, wanted: [Cell?], new: [Cell?]) -> Size fails Clash | NotAChange {
  @check_determined(wanted, new)
  (rule, determining) = @sole_fact(wanted, new) else return @change_rows(wanted, new)
  @indexes[rule].rewrite(determining, new) else fail NotAChange.unknown_fact
}

// If a change is to just one fact, and its columns are stored nowhere else, no row has to be
// visited and none can object. Returns that fact's rule and its determining cells.
fn Store.sole_fact(self, wanted: [Cell?], new: [Cell?]) -> (Size, List<Cell>)? {
  if has_any(new, @key_columns) { return none }
  rule = try @indexes.find_where(index => affects(new, index.rule))
  if @indexes[rule + 1..].any(index => affects(new, index.rule)) { return none }

  // Any other wanted cell might pick only some of the fact's rows.
  columns = @indexes[rule].rule.determining
  for column, cell in wanted {
    if cell is not none and not columns.has(column) { return none }
  }

  (rule, try known_cells_at(wanted, columns))
}

fn Store.change_rows(edit self, wanted: [Cell?], new: [Cell?]) -> Size fails Clash | NotAChange {
  before = Map.of(@find(wanted), id => (id, @get(id) else panic("a row that was found is there")))
  if before.is_empty() { fail NotAChange.unknown_fact }
  var after = Map<RowId, List<Cell>>()
  for id, row in before { after[id] = overwritten(row, new) }

  // These rows all had the same cells in the changed columns, since `wanted` determines those. So
  // they can't come to contradict or equal each other, and only the other rows can object.
  for rule, index in @indexes {
    if not affects(new, index.rule) { continue }
    if index.objection(after) is some((row, column)) { fail Clash { rule, row, column } }
  }

  for edit index in @indexes {
    if not affects(new, index.rule) { continue }

    // The old facts have to be gone before the new ones can take their place.
    for id, row in before { index.detach(id, row) }
    for id, row in after { index.attach(id, row) }
  }

  if has_any(new, @key_columns) {
    for id, row in after { @rows.replace_key(id, cells_at(row, @key_columns)) }
  }

  after.size
}

fn Store.check_determined(self, wanted: [Cell?], new: [Cell?]) fails NotAChange {
  require wanted.size == @width

  determined = closure(@indexes.map(index => index.rule), wanted.map(cell => cell is not none))
  for column, cell in new {
    if cell is none { continue }
    if wanted[column] is not none { fail :on_both_sides(column) }
    if not determined[column] { fail :not_determined(column) }
  }
}

fn has_any<Cell>(partial: [Cell?], columns: [Size]) -> Bool {
  columns.any(column => partial[column] is not none)
}

fn affects<Cell>(new: [Cell?], rule: Dependency) -> Bool {
  has_any(new, rule.determining) or has_any(new, rule.determined)
}

fn overwritten<Cell: Copy + Owned>(row: [Cell], new: [Cell?]) -> List<Cell> {
  List.filled_by(row.size, column => new[column] else row[column])
}

fn without_gaps<Cell: Owned>(take partial: List<Cell?>) -> List<Cell> fails Gaps {
  var row = List<Cell>(), gaps = List<Size>()
  row.reserve(partial.size)
  for column, cell in take partial {
    if take cell is some(known) { row.push(known) } else { gaps.push(column) }
  }

  if not gaps.is_empty() { fail Gaps { columns: gaps } }
  row
}
