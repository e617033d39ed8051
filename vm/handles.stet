// The objects that the host has been handed, and which of them it still holds.
//
// An object keeps its ticket for as long as it lives, even while the host doesn't hold it. That is
// why the host gets the same handle each time. A view has its object's ticket.
import ./membrane { Place, Value }

// Tickets are numbered in order, which tells an object from the earlier ones that had its slot.
pub type Ticket { slot: Size, serial: Int }

Ticket is Equal

// `scope` is the one that holds the object. Scope 0 lasts as long as the runtime, and each running
// host function has another. `object` is a view if the host has only ever been handed views of it.
type Slot { object: Value, serial: Int, scope: Size? = none }

// It has the slots that it has been given, and the serial that was next when it was opened.
type Scope { slots: Set<Size> = Set(), first_serial: Int }

pub type Handles {
  slots: List<Slot> = [],
  taken: List<Size> = [],

  // Most objects are handed over once, soon after they are made. One that is newer than all the
  // others can't have a slot yet, so `slot_of` is only brought up to date when an older one comes.
  newest: Place = -1,
  slot_of: Map<Place, Size> = Map(),  // It covers the start of `taken`.
  vacant: List<Size> = [],
  scopes: List<Scope> = [],  // Those after the first.
  next_serial: Int = 0,
}

pub fn Handles.new() -> Handles { Handles {} }

// Holds the object at least until the innermost scope is closed.
pub fn Handles.hold(edit self, object: Value) -> Ticket {
  index = @find(object) else @add(object)
  edit slot = @slots[index]
  if not object.is_view() { slot.object = object }
  if slot.scope is none {
    slot.scope = @scopes.size
    if edit @scopes.last() is some(scope) { scope.slots.add(index) }
  }

  Ticket { slot: index, serial: slot.serial }
}

fn Handles.find(edit self, object: Value) -> Size? {
  if object.place() > @newest { return none }
  for index in @taken[@slot_of.size..] { @slot_of[@slots[index].object.place()] = index }
  @slot_of.get(object.place())
}

fn Handles.add(edit self, object: Value) -> Size {
  index = @vacant.pop() else @slots.size
  slot = Slot { object, serial: @next_serial }
  if index == @slots.size { @slots.push(slot) } else { @slots[index] = slot }
  @next_serial += 1
  @taken.push(index)
  @newest = max(@newest, object.place())
  index
}

// Returns the object, if the host holds it.
pub fn Handles.held(self, ticket: Ticket) -> Value? {
  slot = try @slots.get(ticket.slot)
  if slot.serial == ticket.serial and slot.scope is not none { slot.object } else { none }
}

pub fn Handles.keep(edit self, ticket: Ticket) {
  if @held(ticket) is not none { @slots[ticket.slot].scope = 0 }
}

pub fn Handles.release(edit self, ticket: Ticket) {
  if @held(ticket) is not none { @slots[ticket.slot].scope = none }
}

// Whether the host was first handed the object after the innermost scope was opened.
pub fn Handles.is_new(self, ticket: Ticket) -> Bool {
  @scopes.last() is some(scope) and ticket.serial >= scope.first_serial
}

pub fn Handles.open_scope(edit self) { @scopes.push(Scope { first_serial: @next_serial }) }
pub fn Handles.open_scope_count(self) -> Size { @scopes.size }

pub fn Handles.close_scope(edit self) {
  closed = @scopes.size
  scope = @scopes.pop() else panic("a scope is open")
  for index in scope.slots {
    if @slots[index].scope == closed { @slots[index].scope = none }
  }
}

pub fn Handles.each_held(self, visit: fn(Value)) {
  for index in @taken {
    if @slots[index].scope is not none { visit(@slots[index].object) }
  }
}

pub fn Handles.count(self) -> Size { @taken.size }

// Follows a collection. `survivor` says what became of an object, or none if it was freed.
pub fn Handles.update(edit self, survivor: fn(Value) -> Value?) {
  @slot_of.clear()
  @newest = -1
  @taken.retain(index => {
    edit slot = @slots[index]
    slot.object = survivor(slot.object) else {
      @vacant.push(index)
      return false
    }

    @newest = max(@newest, slot.object.place())
    true
  })
}
