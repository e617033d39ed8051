// The objects that the host has been handed, and which of them it still holds.
//
// An object keeps its ticket for as long as it lives, even while the host doesn't hold it. That is
// why the host gets the same handle each time. A view has its object's ticket.
import ./membrane { Place, Value }

// The generation tells an object from the earlier ones that had its slot.
pub type Ticket { slot: Size, generation: Int }

Ticket is Equal

// `scope` is the one that holds the object. Scope 0 lasts as long as the runtime, and each running
// host function has another. `object` is a view if the host has only ever been handed views of it.
type Slot { object: Value, generation: Int = 0, scope: Size? = none }

pub type Handles {
  slots: List<Slot> = [],
  taken: List<Size> = [],

  // Most objects are handed over once, soon after they are made. One that is newer than all the
  // others can't have a slot yet, so `slot_of` is only brought up to date when an older one comes.
  newest: Place = -1,
  slot_of: Map<Place, Size> = Map(),  // It covers the start of `taken`.
  vacant: List<Size> = [],
  scopes: List<Set<Size>> = [],  // The slots that each scope after the first has been given.
}

pub fn Handles.new() -> Handles { Handles {} }

// Holds the object at least until the innermost scope is closed.
pub fn Handles.hold(edit self, object: Value) -> Ticket {
  index = @find(object) else @add(object)
  edit slot = @slots[index]
  if not object.is_view() { slot.object = object }
  if slot.scope is none {
    slot.scope = @scopes.size
    if edit @scopes.last() is some(scope) { scope.add(index) }
  }

  Ticket { slot: index, generation: slot.generation }
}

fn Handles.find(edit self, object: Value) -> Size? {
  if object.place() > @newest { return none }
  for index in @taken[@slot_of.size..] { @slot_of[@slots[index].object.place()] = index }
  @slot_of.get(object.place())
}

fn Handles.add(edit self, object: Value) -> Size {
  index = @vacant.pop() else @slots.size
  if index == @slots.size { @slots.push(Slot { object }) } else { @slots[index].object = object }
  @taken.push(index)
  @newest = max(@newest, object.place())
  index
}

// Returns the object, if the host holds it.
pub fn Handles.held(self, ticket: Ticket) -> Value? {
  slot = try @slots.get(ticket.slot)
  if slot.generation == ticket.generation and slot.scope is not none { slot.object } else { none }
}

pub fn Handles.keep(edit self, ticket: Ticket) {
  if @held(ticket) is not none { @slots[ticket.slot].scope = 0 }
}

pub fn Handles.release(edit self, ticket: Ticket) {
  if @held(ticket) is not none { @slots[ticket.slot].scope = none }
}

pub fn Handles.open_scope(edit self) { @scopes.push(Set()) }
pub fn Handles.open_scope_count(self) -> Size { @scopes.size }

pub fn Handles.close_scope(edit self) {
  closed = @scopes.size
  for index in @scopes.pop() else panic("a scope is open") {
    if @slots[index].scope == closed { @slots[index].scope = none }
  }
}

pub fn Handles.each_held(self, visit: fn(Value)) {
  for index in @taken {
    if @slots[index].scope is not none { visit(@slots[index].object) }
  }
}

pub fn Handles.count(self) -> Size { @taken.size }

// Follows a collection. `survivor` says what became of an object, or none if it was freed.
pub fn Handles.update(edit self, survivor: fn(Value) -> Value?) {
  @slot_of.clear()
  @newest = -1
  @taken.retain(index => {
    edit slot = @slots[index]
    slot.object = survivor(slot.object) else {
      slot.generation += 1
      @vacant.push(index)
      return false
    }

    @newest = max(@newest, slot.object.place())
    true
  })
}
