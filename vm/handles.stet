// The objects that the host has been handed, and which of them it still holds.
//
// An object keeps its ticket for as long as it lives, even while the host doesn't hold it. That is
// why the host gets the same handle each time.
import ./membrane { Value }

// The generation tells an object from the earlier ones that had its slot.
pub type Ticket { slot: Size, generation: Int }

Ticket is Equal

// `scope` is the one that holds the object. Scope 0 lasts as long as the runtime, and each running
// host function has another.
type Slot { object: Value, generation: Int = 0, scope: Size? = none }

pub type Handles {
  slots: List<Slot> = [],
  slot_of: Map<Value, Size> = Map(),
  vacant: List<Size> = [],
  scopes: List<Set<Size>> = [],  // The slots that each scope after the first has been given.
}

pub fn Handles.new() -> Handles { Handles {} }

// Holds the object at least until the innermost scope is closed.
pub fn Handles.hold(edit self, object: Value) -> Ticket {
  index = copy @slot_of.get_or_insert_by(object, () => {
    if @vacant.pop() is some(reused) { return reused }
    @slots.push(Slot { object })
    @slots.size - 1
  })

  edit slot = @slots[index]
  slot.object = object
  if slot.scope is none {
    slot.scope = @scopes.size
    if edit @scopes.last() is some(scope) { scope.add(index) }
  }

  Ticket { slot: index, generation: slot.generation }
}

// Returns the object, if the host holds it.
pub fn Handles.held(self, ticket: Ticket) -> Value? {
  slot = try @slots.get(ticket.slot)
  if slot.generation == ticket.generation and slot.scope is not none { slot.object } else { none }
}

pub fn Handles.keep(edit self, ticket: Ticket) {
  if @held(ticket) is not none { @slots[ticket.slot].scope = 0 }
}

pub fn Handles.release(edit self, ticket: Ticket) {
  if @held(ticket) is not none { @slots[ticket.slot].scope = none }
}

pub fn Handles.open_scope(edit self) { @scopes.push(Set()) }
pub fn Handles.open_scope_count(self) -> Size { @scopes.size }

pub fn Handles.close_scope(edit self) {
  closed = @scopes.size
  for index in @scopes.pop() else panic("a scope is open") {
    if @slots[index].scope == closed { @slots[index].scope = none }
  }
}

pub fn Handles.each_held(self, visit: fn(Value)) {
  for object, index in @slot_of {
    if @slots[index].scope is not none { visit(object) }
  }
}

pub fn Handles.count(self) -> Size { @slot_of.size }

// Follows a collection. `survivor` says what became of an object, or none if it was freed.
pub fn Handles.update(edit self, survivor: fn(Value) -> Value?) {
  var kept = List<Size>()
  for object, index in @slot_of {
    if survivor(object) is some(moved) {
      @slots[index].object = moved
      kept.push(index)
    } else {
      @slots[index].generation += 1
      @vacant.push(index)
    }
  }

  @slot_of.clear()
  for index in kept { @slot_of[@slots[index].object] = index }
}
