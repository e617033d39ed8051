// A bytecode runtime where mini apps share live objects through wrappers that preserve identity,
// and that can all be cut off in a single step.
//
// This module is the host's side. The calls that build a program are in membranes/syntax.

pub module

import ./syntax { Definition }
import ./vm/bytecode { Bytecode, Hint }
import ./vm/compiler
import ./vm/handles { Ticket }
import ./vm/heap { Field, Gift, Pace }
import ./vm/machine { Limits, Machine, Outcome, Request }
import ./vm/membrane { RealmId, Value, false_value, host, nil_value, true_value }

pub type BuildError = compiler.BuildError
pub type Mistake = compiler.Mistake
pub type Fault = membrane.Fault

// A compiled mini app. It can be loaded any number of times, into any runtime.
pub type Program { bytecode: Bytecode }

pub fn Program.new(definitions: [Definition]) -> Program fails BuildError {
  Program { bytecode: compiler.compile(definitions) }
}

// Two runtimes number their realms and objects alike, so each also has a random id.
type RuntimeId = distinct Int

// A loaded mini app. Any runtime but the one that it came from panics if it is given this.
pub type Realm { runtime: RuntimeId, id: RealmId }
  claim @id != host

Realm is Equal

// Someone who can own or hold an object.
pub type Party = host | app(Realm)

// The host's wrapper for an object, or its view of one. Handles are equal exactly when their
// objects are the same one, though each has its own access. Any runtime but the one that it came
// from panics if it is given this.
//
// The host holds each object that it is handed until it calls `release`. But one that it first gets
// inside a host function is let go when that returns, unless it calls `keep`.
pub type Handle { runtime: RuntimeId, ticket: Ticket, owner_id: RealmId, is_view: Bool }

Handle is Equal {
  fn equals(self, other: Self) -> Bool { @id() == other.id() }
}

// Two handles have the same id exactly when they are equal. Unlike a handle, it can be a Map's key.
pub type ObjectId { runtime: RuntimeId, ticket: Ticket }

ObjectId is Equal

pub fn Handle.id(self) -> ObjectId { ObjectId { runtime: @runtime, ticket: @ticket } }

pub type HostValue = nil | bool(Bool) | int(Int) | text(Text) | fault(Fault) | object(Handle)

pub type Error =
  | fault(Fault)       // A fault was thrown, and nothing caught it.
  | thrown(HostValue)  // A mini app threw something else, and nothing caught it.
  | released           // The host used a handle that it no longer holds.
  | out_of_steps
  | no_such_global(Text)
  | not_served(Text)  // A host function was called during a call that was given no `serve`.

Error is Shown {
  fn text(self) -> Text {
    match self {
      :fault(fault) => fault.message
      :thrown(:text(message)) => "a mini app threw an error: {message}"
      :thrown(_) => "a mini app threw an error"
      :released => "the handle was released"
      :out_of_steps => "the call took more steps than Options.max_steps"
      :no_such_global(name) => "the mini app defines nothing named {name}"
      :not_served(name) => "nothing serves the host function {name}"
    }
  }
}

pub data Options {
  // A call that would go deeper throws the fault `too_deep`. Each level takes under 3 KB. But a
  // visit that has started may always go 100 calls deep itself, or this deep if that is less.
  max_call_depth: Size = 10_000,

  // The limit for host functions that call back into mini apps. Each level takes native stack.
  max_host_depth: Size = 200,

  // Each call and each pass of a loop is a step. One call by the host, with all that it leads to,
  // fails with `:out_of_steps` if it needs more. That lets the host get back control from a mini
  // app that is stuck, and disconnect it.
  max_steps: Size? = none,

  // Before it fails, each visit in progress may take this many more steps of its own, but can't
  // call another realm. A visit is a call into a mini app from outside it, with its local calls.
  finishing_steps: Size = 1000,

  // A mini app's operation throws the fault `out_of_memory` rather than take `memory_used` above
  // this many bytes. It may do so from when half of them are taken by more than garbage. All mini
  // apps share the limit. The host is never refused, but what a host function returns or throws
  // counts against its caller. After ten refusals in one of the host's calls, garbage may count
  // against the rest of it, though removing an item from a list earns one more collection.
  max_memory: Size? = none,

  // Garbage is collected when `memory_used` has grown by this share, and by at least this much.
  // In a large heap, that of recent objects is collected up to four times as often.
  collect_after_percent: u16 = 100,
  collect_after_bytes: Size = 1 << 20,
}

// It is unique so that a realm can't be disconnected in a copy by mistake.
pub unique type Runtime {
  id: RuntimeId,
  machine: Machine,
  options: Options,
  names: List<Text> = ["host"],
}
  // Only `disconnect` disconnects a realm, and nothing connects it again. The other exceptions lend
  // the runtime to `serve`, which could replace it with another. All else that they do is covered.
  claim every method except [disconnect, call, invoke, run, run_host_function] {
    @machine.keeps_connections(old @machine)
  }

pub fn Runtime.new(options: Options = Options {}) -> Runtime uses Random {
  limits = Limits {
    max_call_depth: options.max_call_depth,
    finishing_steps: options.finishing_steps,
    max_bytes: options.max_memory,
  }

  pace = Pace {
    growth_percent: options.collect_after_percent,
    min_bytes: options.collect_after_bytes,
  }

  Runtime { id: RuntimeId(Random.below(Int.max_value())), machine: Machine(limits, pace), options }
}

fn Runtime.realm_id(self, realm: Realm) -> RealmId {
  if realm.runtime == @id { realm.id } else { panic("the realm is another runtime's") }
}

fn Runtime.ticket(self, handle: Handle) -> Ticket {
  if handle.runtime == @id { handle.ticket } else { panic("the handle is another runtime's") }
}

// ---- Realms

// Makes a new realm for the program, and runs none of its code. The name is only for reports.
pub fn Runtime.load(edit self, take name: Text, program: Program) -> Realm {
  claim @is_connected(result)
  claim not (old @machine.heap).is_live(result.id) and not (old @machine.heap).is_cut_off(result.id)

  @collect_if_due()
  @names.push(name)
  Realm { runtime: @id, id: @machine.load(program.bytecode) }
}

// Cuts off all of the realm's objects for good, in constant time. Doing it again changes nothing.
pub fn Runtime.disconnect(edit self, realm: Realm) {
  claim not @is_connected(realm)
  claim @machine.heap.has_only_cut_off(old @machine.heap, realm.id)
  claim never allocates
  claim never frees

  @machine.heap.disconnect(@realm_id(realm))
}

pub fn Runtime.is_connected(self, realm: Realm) -> Bool {
  @machine.heap.is_connected(@realm_id(realm))
}

// `objects` counts the different objects that the holder has wrappers or views for.
pub data Holding { holder: Party, objects: Size }

// Lists who else has a wrapper or a view for one of the realm's objects: the host, and then mini
// apps in the order that they were loaded. It works before or after a disconnect. So that a wrapper
// in garbage doesn't count, it may search every live object. It also goes through every realm that
// was ever loaded.
pub fn Runtime.holders(self, realm: Realm) -> List<Holding> {
  @machine.holders(@realm_id(realm))
    .map(((holder, objects)) => Holding { holder: party(@id, holder), objects })
}

pub fn Runtime.name(self, party: Party) -> Str {
  @names[u32(if party is :app(realm) { @realm_id(realm) } else { host })]
}

pub fn Handle.owner(self) -> Party { party(@runtime, @owner_id) }

fn party(runtime: RuntimeId, id: RealmId) -> Party {
  if id == host { :host } else { :app(Realm { runtime, id }) }
}

// Reads one of the program's definitions.
pub fn Runtime.global(edit self, realm: Realm, name: Str) -> HostValue fails Error {
  @export_value(@find_global(realm, name))
}

fn Runtime.find_global(self, realm: Realm, name: Str) -> Value fails Error {
  found = @machine.global(@realm_id(realm), name) catch fault { fail Error.fault(fault) }
  found else fail Error.no_such_global(name)
}

// ---- Calls

// A call of a function that `new_function` made.
pub data HostCall { name: Text, caller: Party, arguments: List<HostValue> }

// Makes a function that the host owns. Its calls go to the `serve` of the call that is running.
pub fn Runtime.new_function(edit self, name: Str, arity: u8) -> HostValue {
  @collect_if_due()
  @export_value(@machine.new_host_function(name, arity))
}

// Calls a function. `serve` runs each host function that is called on the way, and may use the
// runtime in any way, even to disconnect its caller. If it fails with `:fault` or `:thrown`, that
// is thrown to its caller, and if it passes on `:out_of_steps`, its caller gets the fault of that
// name. Any other error ends the whole call, and no mini app can catch it. A mini app gets the
// fault `out_of_memory` in place of a result or an error that doesn't fit in `max_memory`.
pub fn Runtime.call(
  edit self,
  function: HostValue,
  arguments: [HostValue],
  serve: fn(edit Runtime, HostCall) -> HostValue fails Error = serve_nothing,
) -> HostValue fails Error {
  @run(@import_subject(function), arguments, serve)
}

// Like `call`, for the function that the realm's program defines under this name.
pub fn Runtime.invoke(
  edit self,
  realm: Realm,
  name: Str,
  arguments: [HostValue],
  serve: fn(edit Runtime, HostCall) -> HostValue fails Error = serve_nothing,
) -> HostValue fails Error {
  @collect_if_due()
  @run(@find_global(realm, name), arguments, serve)
}

// What a call uses if it is given no `serve`.
pub fn serve_nothing(edit _runtime: Runtime, call: HostCall) -> HostValue fails Error {
  fail Error.not_served(call.name)
}

fn Runtime.run(
  edit self,
  function: Value,
  arguments: [HostValue],
  serve: fn(edit Runtime, HostCall) -> HostValue fails Error,
) -> HostValue fails Error {
  values = arguments.map(argument => @import_value(argument))
  is_outermost = @machine.host_depth() == 0
  if is_outermost {
    @machine.start_afresh(@options.max_steps else Int.max_value())
  }

  var progress = @machine.call(function, values)
  loop {
    match progress {
      :ended(:returned(result)) => return @export_value(result)
      :ended(:threw(error)) if error.to_fault() is some(fault) => fail Error.fault(fault)
      :ended(:threw(error)) => fail Error.thrown(@export_value(error))
      :out_of_steps => fail Error.out_of_steps
      :waiting(request) => {
        outcome = @run_host_function(request, serve) catch error {
          @machine.abandon()
          fail error
        }

        progress = @machine.answer(outcome)
      }
    }
  }
}

// Returns what the function gives its caller, and fails if the whole call has to end.
fn Runtime.run_host_function(
  edit self,
  request: Request,
  serve: fn(edit Runtime, HostCall) -> HostValue fails Error,
) -> Outcome<Gift> fails Error {
  if @machine.host_depth() > @options.max_host_depth { return :threw(Gift.fault(:too_deep)) }

  arguments = request.arguments.map(argument => @export_value(argument))
  call = HostCall { name: request.name, caller: party(@id, request.caller), arguments }
  result = serve(edit self, call) catch error {
    return :threw(match error {
      :fault(fault) => Gift.fault(fault)
      :thrown(value) => @import_gift(value)
      :out_of_steps if @machine.has_run_out => Gift.fault(:out_of_steps)
      else => fail error
    })
  }

  :returned(@import_gift(result))
}

// ---- Records and lists. The host uses them through the same membrane as a mini app does.

// Makes a record that the host owns. If a name is repeated, its last value is kept.
pub fn Runtime.new_record(edit self, fields: [(Str, HostValue)]) -> HostValue fails Error {
  @collect_if_due()
  values = Map.of(fields, ((name, value)) => (@machine.symbol(name), @import_value(value)))
  @export_value(@machine.heap.new_record(host, values.map((key, value) => Field { key, value })))
}

pub fn Runtime.new_list(edit self, items: [HostValue]) -> HostValue fails Error {
  @collect_if_due()
  values = items.map(item => @import_value(item))
  @export_value(@machine.heap.new_list(host, values))
}

pub fn Runtime.get(edit self, record: HostValue, field: Str) -> HostValue fails Error {
  (subject, key) = (@import_subject(record), @machine.known_symbol(field))
  var hint = Hint {}
  value = @machine.heap.get(host, subject, key, edit hint) catch fault { fail Error.fault(fault) }
  @export_value(value)
}

pub fn Runtime.set(edit self, record: HostValue, field: Str, value: HostValue) fails Error {
  (subject, key, stored) = (@import_subject(record), @machine.symbol(field), @import_value(value))
  var hint = Hint {}
  @machine.heap.set(host, subject, key, edit hint, stored) catch fault { fail Error.fault(fault) }
}

pub fn Runtime.item(edit self, list: HostValue, index: Int) -> HostValue fails Error {
  subject = @import_subject(list)
  at = @machine.heap.new_number(index)
  value = @machine.heap.item(host, subject, at) catch fault { fail Error.fault(fault) }
  @export_value(value)
}

pub fn Runtime.set_item(edit self, list: HostValue, index: Int, value: HostValue) fails Error {
  (subject, stored) = (@import_subject(list), @import_value(value))
  at = @machine.heap.new_number(index)
  @machine.heap.set_item(host, subject, at, stored) catch fault { fail Error.fault(fault) }
}

pub fn Runtime.push(edit self, list: HostValue, value: HostValue) fails Error {
  (subject, stored) = (@import_subject(list), @import_value(value))
  @machine.heap.push(host, subject, stored) catch fault { fail Error.fault(fault) }
}

// Takes the item out, moves the later ones down by one, and returns it. It fails as `item` would,
// and otherwise with the fault `read_only` for a view.
pub fn Runtime.remove_item(edit self, list: HostValue, index: Int) -> HostValue fails Error {
  subject = @import_subject(list)
  at = @machine.heap.new_number(index)
  value = @machine.heap.remove_item(host, subject, at) catch fault { fail Error.fault(fault) }
  @export_value(value)
}

pub fn Runtime.size(edit self, list: HostValue) -> Size fails Error {
  subject = @import_subject(list)
  @machine.heap.size(host, subject) catch fault { fail Error.fault(fault) }
}

// ---- Views. These do as a mini app's do, and don't change how long the host holds an object.

// A view of anyone's record, list or function. A view or a plain value is given back as it is.
pub fn Runtime.read_only(self, value: HostValue) -> HostValue fails Error {
  claim if succeeds and result is :object(view) { view.is_view }

  :object(handle) = value else return value
  _ = @import_handle(handle)
  :object(Handle { ..handle, is_view: true })
}

pub fn Runtime.is_read_only(self, value: HostValue) -> Bool fails Error {
  value is :object(handle) and @import_handle(handle).is_view()
}

// The original of a view of one of the host's own objects. Any other view fails with the fault
// `read_only`, or `disconnected` if it is cut. Whatever isn't a view is given back as it is.
pub fn Runtime.writable(edit self, value: HostValue) -> HostValue fails Error {
  :object(handle) = value else return value
  object = @import_handle(handle)
  @export_value(@machine.heap.writable(host, object) catch fault { fail Error.fault(fault) })
}

// ---- Memory

// Lets go of an object, however many times it was handed over, and whether or not as a view. Other
// values are ignored.
pub fn Runtime.release(edit self, value: HostValue) {
  if value is :object(handle) { @machine.handles.release(@ticket(handle)) }
}

// Holds an object until it is released, even after the host function that got it has returned.
pub fn Runtime.keep(edit self, value: HostValue) fails Error {
  :object(handle) = value else return
  if @machine.handles.held(@ticket(handle)) is none { fail Error.released }
  @machine.handles.keep(@ticket(handle))
}

// Frees what nobody can reach, and the objects and code of disconnected realms. This also happens
// by itself, as `Options` says.
pub fn Runtime.collect(edit self) { @machine.collect(:all, :tight) }

// This can only come first in an operation, since it would free or move what was just imported.
fn Runtime.collect_if_due(edit self) {
  if @machine.heap.is_collection_due() { @machine.collect(@machine.heap.extent_due()) }
}

// An estimate of the bytes that objects and programs take, including any still to be freed.
pub fn Runtime.memory_used(self) -> Int { @machine.heap.bytes_used() }

// ---- Between the host's values and the machine's. Both belong to the host's realm.

// For the first value of an operation.
fn Runtime.import_subject(edit self, value: HostValue) -> Value fails Error {
  @collect_if_due()
  @import_value(value)
}

fn Runtime.import_value(edit self, value: HostValue) -> Value fails Error {
  // Another runtime's handle is never taken for one of this one's objects.
  claim if value is :object(handle) { handle.runtime == @id }

  match value {
    :nil => nil_value
    :bool(truth) => Value.bool(truth)
    :int(n) => @machine.heap.new_number(n)
    :text(text) => @machine.heap.new_text(text)
    :fault(fault) => Value.fault(fault)
    :object(handle) => @import_handle(handle)
  }
}

// For what the innermost host function returns or throws.
fn Runtime.import_gift(edit self, take value: HostValue) -> Gift fails Error {
  match take value {
    :int(n) => :number(n)
    :text(text) => :text(text)
    :object(handle) if @is_made_in_this_call(handle) => :new_object(@import_handle(handle))
    other => :existing(@import_value(other))
  }
}

// Whether the host made the object during the innermost host function. The host is handed each of
// its own objects as it makes it, and an object keeps that ticket for life, so a new ticket means a
// new object. That isn't so of a mini app's, but those were priced when they were made.
fn Runtime.is_made_in_this_call(self, handle: Handle) -> Bool {
  handle.owner_id == host and @machine.handles.is_new(@ticket(handle))
}

fn Runtime.import_handle(self, handle: Handle) -> Value fails Error {
  claim if handle.is_view and succeeds { result.is_view_or_plain() }

  object = @machine.handles.held(@ticket(handle)) else fail Error.released
  if handle.is_view { object.read_only() } else { object }
}

fn Runtime.export_value(edit self, value: Value) -> HostValue {
  claim value.is_view() == (result is :object(handle) and handle.is_view)

  if @machine.heap.to_number(value) is some(n) { return :int(n) }
  if value.is_text() { return :text(@machine.heap.text(value)) }
  if value.is_object() {
    (ticket, owner_id) = (@machine.handles.hold(value), @machine.heap.owner(value.place()))
    return :object(Handle { runtime: @id, ticket, owner_id, is_view: value.is_view() })
  }

  if value == nil_value { return :nil }
  if value == true_value or value == false_value { return :bool(value == true_value) }
  :fault(value.to_fault() else panic("there is no other kind of value"))
}
