// Finds who can still reach a wrapper for one of a realm's objects.
//
// A realm's objects lead to another's only through wrappers. So the search skips all the objects of
// a realm that has never stored one that could lead to the realm in question.
part of heap

// Realms share the 64 bits, so a set may seem to have more of them than it does.
type RealmSet = u64

inline fn realm_set(id: Int) -> RealmSet { u64(1) << (id & 63) }

// `put` does this for each value that goes into one of the owner's objects.
inline fn Heap.note_stored(edit self, owner: RealmId, value: Value) {
  claim if (old self).is_sound() { @is_sound() }
  claim if (old self).is_sound() and @can_hold(owner, value) { @has_noted(owner, value) }
  claim if (old self).is_sound() and @can_hold(owner, value) {
    @stored_owners == (old self).notes_with(owner, value)
  }

  if value.is_wrapper() {
    @stored_owners[u32(owner)] |= realm_set(u32(@owner(value.place())))
  }
}

// Some cells of an object of the holder's, which are still to be looked at.
type Unvisited { holder: RealmId, start: Place, end: Place }

// A wrapper's object is seldom in the cache, so this many are fetched before any is looked at.
const wrapper_batch = 256

type Census {
  leads: RealmSet,  // The realms whose wrappers may matter.
  seen: Marks,
  pending: List<Unvisited> = [],
  wrappers: List<Root> = [],
  held: Map<RealmId, List<Place>> = Map(),
}

// Returns the realms that hold any of the owner's objects, in order, each with how many it holds.
pub fn Heap.holders(self, roots: [Root], owner: RealmId) -> List<(RealmId, Int)> {
  var census = Census { leads: @leads_to(owner), seen: Marks(0, @cells.top) }
  for Root { holder, value } in roots {
    if value.is_local() and @stored_owners[u32(holder)] & census.leads == 0 { continue }
    if @visit(edit census, holder, value) is some(contents) { census.pending.push(contents) }
  }

  while not census.pending.is_empty() or not census.wrappers.is_empty() {
    @find_wrappers(edit census)
    @follow_wrappers(edit census, owner)
  }

  for _, edit places in census.held {
    places.sort_by_int(place => place)
    places.dedup()
  }

  census.held.map((holder, places) => (holder, places.size)).sorted_by(((holder, _)) => u32(holder))
}

// Returns the owner, and each realm whose objects may lead to the owner's.
fn Heap.leads_to(self, owner: RealmId) -> RealmSet {
  var leads = realm_set(u32(owner))
  loop {
    before = leads
    for id, owners in @stored_owners {
      if owners & leads != 0 and @connected[id] { leads |= realm_set(id) }
    }

    if leads == before { return leads }
  }
}

fn Heap.find_wrappers(self, edit census: Census) {
  while census.wrappers.size < wrapper_batch and census.pending.pop() is some(next) {
    var rest = next
    while rest.start < rest.end {
      if census.wrappers.size >= wrapper_batch { return census.pending.push(rest) }
      value = @cells.get(rest.start)
      rest.start += 1
      contents = @visit(edit census, rest.holder, value) else continue
      if rest.start < rest.end { census.pending.push(rest) }
      rest = contents
    }
  }
}

fn Heap.follow_wrappers(self, edit census: Census, wanted: RealmId) {
  for Root { holder, value } in census.wrappers {
    owner = @owner(value.place())
    if owner == wanted { census.held.get_or_insert(holder, []).push(value.place()) }
    if @stored_owners[u32(owner)] & census.leads == 0 or not @is_connected(owner) { continue }
    if @enter(edit census.seen, owner, value.place()) is some(contents) {
      census.pending.push(contents)
    }
  }

  census.wrappers.clear()
}

// Returns the contents of a local object that is new, and puts a wrapper aside.
inline fn Heap.visit(self, edit census: Census, holder: RealmId, value: Value) -> Unvisited? {
  if not value.is_object() { return none }
  if value.is_local() { return @enter(edit census.seen, holder, value.place()) }
  @cells.narrow.prefetch(value.place() + owner_offset)
  census.wrappers.push(Root { holder, value })
  none
}

inline fn Heap.enter(self, edit seen: Marks, owner: RealmId, place: Place) -> Unvisited? {
  if seen.has(place) { return none }
  seen.add(place, 1)
  Unvisited {
    holder: owner,
    start: place + contents_offset,
    end: place + @cell_count(@cells.get(place)),
  }
}
