// Finds who can still reach a wrapper for one of a realm's objects.
part of heap

// Some cells of an object of the holder's, which are still to be looked at.
type Unvisited { holder: RealmId, start: Place, end: Place }

type Census { owner: RealmId, seen: Marks, held: Map<RealmId, List<Place>> = Map() }

// Returns the realms that hold any of the owner's objects, in order, each with how many it holds.
pub fn Heap.holders(self, roots: [Root], owner: RealmId) -> List<(RealmId, Int)> {
  var census = Census { owner, seen: Marks(0, @cells.top) }
  var pending = roots.filter_map(root => @visit(edit census, root.holder, root.value))
  while pending.pop() is some(next) {
    var rest = next
    while rest.start < rest.end {
      value = @cells.get(rest.start)
      rest.start += 1
      contents = @visit(edit census, rest.holder, value) else continue
      if rest.start < rest.end { pending.push(rest) }
      rest = contents
    }
  }

  for _, edit places in census.held {
    places.sort_by_int(place => place)
    places.dedup()
  }

  census.held.map((holder, places) => (holder, places.size)).sorted_by(((holder, _)) => u32(holder))
}

// Counts a value, and returns its contents if they are new.
inline fn Heap.visit(self, edit census: Census, holder: RealmId, value: Value) -> Unvisited? {
  if not value.is_object() { return none }
  place = value.place()
  var owner = holder
  if value.is_wrapper() {
    owner = @owner(place)
    if owner == census.owner { census.held.get_or_insert(holder, []).push(place) }
    if not @is_connected(owner) { return none }
  }

  if census.seen.has(place) { return none }
  census.seen.add(place, 1)
  Unvisited {
    holder: owner,
    start: place + contents_offset,
    end: place + @cell_count(@cells.get(place)),
  }
}
