// The objects that the host holds.
import ./membrane { Value }

// The first scope lasts as long as the runtime, and each running host function has another.
pub type Pins { scopes: List<Set<Value>> = [Set()] }

pub fn Pins.new() -> Pins { Pins {} }

pub fn Pins.has(self, object: Value) -> Bool { @scopes.any(scope => scope.has(object)) }

// Holds the object at least until the innermost scope is closed.
pub fn Pins.add(edit self, object: Value) {
  if not @has(object) { @scopes[@scopes.size - 1].add(object) }
}

pub fn Pins.keep(edit self, object: Value) { @scopes[0].add(object) }

pub fn Pins.remove(edit self, object: Value) {
  for edit scope in @scopes { _ = scope.swap_remove(object) }
}

pub fn Pins.open_scope(edit self) { @scopes.push(Set()) }
pub fn Pins.close_scope(edit self) { _ = @scopes.pop() }
pub fn Pins.open_scope_count(self) -> Size { @scopes.size - 1 }

pub fn Pins.each(self, visit: fn(Value)) {
  for scope in @scopes {
    for object in scope { visit(object) }
  }
}
