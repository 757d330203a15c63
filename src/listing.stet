// The rows of a list, in the order that they're drawn, and which of them is selected.

pub type Listing<T: Owned> {
  // The whole App is copied at each key, so these are shared.
  pub readonly items: Frozen<List<T>>,
  pub readonly row: Size = 0,
}

pub fn Listing.empty() -> Listing<T> { Listing { items: Frozen.of(List<T>()) } }

pub fn Listing.selected(self) -> read T? { @items.get(@row) }

// Selects that row, or the last if there aren't so many.
pub fn Listing.select(edit self, row: Size) { @row = min(row, max(@items.size - 1, 0)) }

// The selection keeps its row, whatever is there now.
pub fn Listing.set_items(edit self, take items: List<T>) {
  @items = Frozen.of(items)
  @select(@row)
}

// Selects what was selected in an earlier listing, if it's still here.
pub fn Listing.follow<T: Equal>(edit self, earlier: Listing<T>) {
  if earlier.selected() is some(item) and @items.find(item) is some(row) { @row = row }
}
