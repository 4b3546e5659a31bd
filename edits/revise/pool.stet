// Numbers lists of items, and keeps each different item and each different list just once.

import ../../rules/dependencies { are_within }

pub type Pool<Item: Key + Copy + Owned> {
  items: Set<Item> = Set(),
  lists: Set<List<Size>> = Set(),  // These hold positions in `items`.
}
  claim every list in @lists { are_within(list, @items.size) }

pub fn Pool.new() -> Pool<Item> { Pool {} }

// Returns the list's number.
pub fn Pool.add(edit self, list: [Item]) -> Size {
  claim @holds(result, list)
  claim every number: Size {
    every earlier: List<Item> {
      if (old self).holds(number, earlier) { @holds(number, earlier) }
    }
  }

  @items.extend(list)
  positions: List<Size> = list.map(item => @items.position(item) else panic("it was just added"))
  @lists.add(positions)
  @lists.position(positions) else panic("it was just added")
}

// Returns an item of the list that has this number.
pub fn Pool.item(self, number: Size, at: Size) -> read Item {
  @items.key_at(@lists.key_at(number)[at])
}

pub spec fn Pool.holds(self, number: Size, list: [Item]) -> Bool {
  number < @lists.size
    and @lists.key_at(number).size == list.size
    and every at, item in list { @items.position(item) == @lists.key_at(number)[at] }
}
