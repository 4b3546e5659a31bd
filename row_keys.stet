// The ids of a table's rows, and the few cells that are stored for each row.

import ./row_cells { overwritten }
import ./row_terms { overwrite }

// Refers to a row for as long as it's in its table. A table never gives one id to two rows, but
// nothing ties an id to one table, so use it only with the table that it came from.
pub type RowId { pub readonly number: Int }

pub RowId is Equal, Ordered

pub RowId is Shown {
  fn text(self) -> Text { "row {@number}" }
}

// An edit would make these two rows identical. `row` is the older one.
pub data Duplicate { row: RowId, other: RowId }

pub fn Duplicate.between(a: RowId, b: RowId) -> Duplicate {
  if a < b { Duplicate { row: a, other: b } } else { Duplicate { row: b, other: a } }
}

pub Duplicate is Shown {
  fn text(self) -> Text { "{@row} and {@other} would be identical" }
}

// A map from ids to keys and back. An id and its key have the same position in their sets, so
// neither has to be stored a second time.
pub type RowKeys<Cell: Key + Copy + Owned> {
  pub readonly ids: Set<RowId> = Set(),
  keys: Set<List<Cell>> = Set(),
  pub readonly last_number: Int = 0,
}
  claim @ids.size == @keys.size
  claim every id in @ids { id.number <= @last_number }

pub fn RowKeys.new() -> RowKeys<Cell> {
  claim every id: RowId { result.key_of(id) is none }

  RowKeys {}
}

pub fn RowKeys.key_of(self, id: RowId) -> [Cell]? {
  claim (result is not none) == @ids.has(id)

  @keys.key_at(try @ids.position(id))
}

pub fn RowKeys.id_of(self, key: [Cell]) -> RowId? {
  claim if result is some(id) { @key_of(id) == key }
  claim every id: RowId {
    if @key_of(id) == key { result == id }
  }

  @ids.key_at(try @keys.position(key))
}

pub inline fn RowKeys.new_id(edit self) -> RowId {
  claim result.number == @last_number and @last_number > old @last_number
  claim @key_of(result) is none and every id: RowId { @key_of(id) == (old self).key_of(id) }

  @last_number = @last_number.checked_add(1) else out_of_ids()
  RowId { number: @last_number }
}

pub fn out_of_ids() -> never { panic("a table has given out every id") }

// Adds a key under an id that has been given out, and that no row has now.
pub fn RowKeys.add(edit self, id: RowId, take key: List<Cell>) {
  proved require @key_of(id) is none, id.number <= @last_number
  proved require every other: RowId { @key_of(other) != key }
  claim @key_of(id) == old key and @last_number == old @last_number
  claim every other: RowId { other == id or @key_of(other) == (old self).key_of(other) }

  prove @id_of(key) is none
  @keys.put(key)
  @ids.put(id)
}

pub fn RowKeys.remove(edit self, id: RowId) {
  proved require @key_of(id) is not none
  claim @key_of(id) is none and @last_number == old @last_number
  claim every other: RowId { other == id or @key_of(other) == (old self).key_of(other) }

  key = copy @keys.key_at(@ids.position(id) else panic("a row that's removed is there"))

  // Each set moves its last item into the gap, so they stay in step.
  @keys.swap_remove(key)
  @ids.swap_remove(id)
}

// Puts the cells of `new` in the keys of these rows. It goes one row at a time, and so needs no
// memory for their new keys. But each of those has to be free, both before the edit and after it.
pub fn RowKeys.overwrite_keys(edit self, ids: [RowId], new: [Cell?]) {
  proved require ids.all_distinct(id => id), @can_overwrite(ids, new)
  claim @last_number == old @last_number
  claim every id: RowId { @key_of(id) == (old self).overwritten_key(ids, new, id) }

  for done, id in ids {
    invariant every other: RowId {
      if ids[..done].has(other) {
        @key_of(other) == (old self).overwritten_key(ids, new, other)
      } else {
        @key_of(other) == (old self).key_of(other)
      }
    }

    key = overwritten(@key_of(id) else panic("a row that's edited is there"), new)
    prove (old self).overwritten_key(ids, new, id) == key
    @remove(id)
    @add(id, key)
  }
}

// Gives these rows new keys all at once, so one may take a key that another gives up. It holds
// each new key twice while it looks for duplicates, so use `overwrite_keys` if there can't be any.
pub fn RowKeys.replace_keys(edit self, new_keys: Map<RowId, List<Cell>>) fails Duplicate {
  proved require every id, _ in new_keys { @key_of(id) is not none }
  claim @last_number == old @last_number
  claim if fails { identical(self, old self) }
  claim if fails Duplicate(e) {
    e.row < e.other and (old self).would_share(new_keys, e.row, e.other)
  }

  claim if succeeds {
    every id: RowId { @key_of(id) == (old self).next_key(new_keys, id) }
  }

  if @sharers(new_keys) is some((a, b)) { fail Duplicate.between(a, b) }

  for id, _ in new_keys {
    invariant every other: RowId {
      if new_keys.has(other) and not _rest.has(other) {
        @key_of(other) is none
      } else {
        @key_of(other) == (old self).key_of(other)
      }
    }

    @remove(id)
  }

  for id, key in new_keys {
    invariant every other: RowId {
      if _rest.has(other) {
        @key_of(other) is none
      } else {
        @key_of(other) == (old self).next_key(new_keys, other)
      }
    }

    @add(id, key)
  }
}

// Looks for two rows that would have the same key, if these rows had these keys.
fn RowKeys.sharers(self, new_keys: Map<RowId, List<Cell>>) -> (RowId, RowId)? {
  claim if result is some((a, b)) {
    @would_share(new_keys, a, b)
  } else {
    every a, _ in new_keys {
      every b: RowId { not @would_share(new_keys, a, b) }
    }
  }

  var owners = Map<List<Cell>, RowId>()
  for id, key in new_keys {
    invariant every owned, owner in owners { new_keys.get(owner) == owned and not _rest.has(owner) }
    invariant every done, owned in new_keys {
      _rest.has(done)
        or (owners.get(owned) == done
          and every other: RowId { @key_of(other) != owned or new_keys.has(other) })
    }

    if @id_of(key) is some(other) and not new_keys.has(other) { return (id, other) }
    if owners.put(key, id) is some(other) { return (id, other) }
  }

  none
}

// The claims are written in these terms.

// The key that a row would have, if some rows were given the cells of `new`.
pub spec fn RowKeys.overwritten_key(self, ids: [RowId], new: [Cell?], id: RowId) -> [Cell]? {
  key = try @key_of(id)
  if ids.has(id) and key.size == new.size { overwrite(key, new) } else { key }
}

// Whether each of these rows would get a key that no other row has, or is to get.
pub spec fn RowKeys.can_overwrite(self, ids: [RowId], new: [Cell?]) -> Bool {
  opaque

  every id in ids {
    @key_of(id)?.size == new.size and every other: RowId {
      other == id
        or (@overwritten_key(ids, new, id) != @key_of(other)
          and @overwritten_key(ids, new, id) != @overwritten_key(ids, new, other))
    }
  }
}

// The key that a row would have, if some rows were given new ones.
pub spec fn RowKeys.next_key(self, new_keys: Map<RowId, List<Cell>>, id: RowId) -> [Cell]? {
  if new_keys.get(id) is some(key) { key } else { @key_of(id) }
}

pub spec fn RowKeys.would_share(
  self,
  new_keys: Map<RowId, List<Cell>>,
  a: RowId,
  b: RowId,
) -> Bool {
  a != b and @next_key(new_keys, a) is some(key) and @next_key(new_keys, b) == key
}
