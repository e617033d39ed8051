// The realms' code, globals and calls in progress, and the host's way in to them.
part interpreter, quick_loop, scouting, steps, visits

import ../syntax { Operator }
import ./bytecode {
  Address, Bytecode, Call, Catcher, Entry, Instruction, Register, Sources, Stop, Symbol, Usage,
  window_size,
}
import ./division
import ./forecast { Forecast }
import ./habit { Habit }
import ./handles { Handles }
import ./heap { Callee, Extent, Gift, Heap, Pace, Root, Trim, Unusual }
import ./layout { captures_offset, contents_offset }
import ./membrane { Fault, RealmId, Value, host, nil_value }
import ./pool { Pool, Range }
import ./scout { Scene }

// Where a realm's own copy of its program is, and its globals.
type App {
  code: Range = Range {},
  globals: Range = Range {},
  catchers: List<Catcher?> = [],
  usage_indexes: List<u32> = [],
  usages: List<Usage> = [],
  global_indexes: Map<Text, u32> = Map(),
}

fn App.catcher(self, address: Size) -> Catcher? {
  catcher = try @catchers[address - @code.start]
  Catcher { ..catcher, address: catcher.address + u32(@code.start) }
}

fn App.usage(self, address: Size) -> read Usage { @usages[@usage_indexes[address - @code.start]] }

// Each takes about this much: an instruction with its tables, a global, and a name apart from its
// letters.
const instruction_bytes = 24
const global_bytes = 8
const name_bytes = 64

// What unloading it frees outside the heap.
fn App.bytes(self) -> Int {
  names = @global_indexes.map((name, _) => name_bytes + name.size).sum()
  @code.size * instruction_bytes + @globals.size * global_bytes + names
}

// The host's realm has a little code of its own, and the host acts by running it. That way its
// calls take the very same path through the membrane as a mini app's.
const host_calls: Address = 0
const host_catches: Address = 2
const host_function_starts: Address = 3
const host_function_gives: Address = 4
const host_function_throws: Address = 5

fn host_call(count: u8) -> Instruction {
  :call(Call { result: 0, window: 0, function: 0, count, arguments: [1, 2, 3, 4] })
}

fn host_app(edit code: Pool<Instruction>) -> App {
  instructions: List<Instruction> = [
    host_call(0),
    :stop(:returned),
    :stop(:threw),
    :stop(:host_function_called),
    :give(0),
    :throw(0),
  ]

  var catchers = List<Catcher?>.filled(instructions.size, none)
  catchers[host_calls] = Catcher { address: host_catches, register: 0 }

  // Its one register has the function that it calls, or a result or an error.
  App {
    code: code.add(instructions),
    catchers,
    usage_indexes: List.filled(instructions.size, u32(0)),
    usages: [Usage { count: 1, unwritten: [] }],
  }
}

// The stack has this much room from any window's start, which is enough for its callee's too.
const reach = 2 * window_size

// A call in progress. Its window starts at `base` in the stack.
pub data Frame { realm: RealmId, next: Size, base: Size }

// A call that is waiting for another, whose result goes in this register. If it called a view of
// the function, then any object that comes back to it is a view.
pub data Caller { frame: Frame, result: Register, by_view: Bool = false }

pub data Limits { max_call_depth: Size, finishing_steps: Size = 0, max_bytes: Size? = none }

pub type Machine {
  pub heap: Heap,
  pub handles: Handles = Handles(),
  steps_left: Int = Int.max_value(),
  pub readonly has_run_out: Bool = false,  // Whether a step was needed when none was left.
  finishing: Finishing? = none,            // For the last visit to have taken a step since then.
  limits: Limits,
  apps: List<App>,  // By RealmId.
  code: Pool<Instruction>,
  habits: List<Habit>,  // By address.
  globals: Pool<Value> = Pool(),
  symbols: Map<Text, Symbol> = Map(),
  stack: List<Value> = List.filled(reach, nil_value),
  callers: List<Caller> = [],  // The first `depth` are in use.
  depth: Size = 0,
  // The host's window: that of the innermost host function, or else the first.
  host_base: Size = 0,
  forecast: Forecast = Forecast(),
  scout_registers: List<Value> = [],
}

pub fn Machine.new(limits: Limits, pace: Pace) -> Machine {
  var code = Pool<Instruction>()
  apps: List<App> = [host_app(edit code)]
  habits = List.filled(code.items.size, Habit {})
  Machine { heap: Heap(pace, limits.max_bytes), limits, apps, code, habits }
}

// No realm has been disconnected, or connected again.
pub spec fn Machine.keeps_connections(self, before: Machine) -> Bool {
  every realm: RealmId {
    (not before.heap.is_cut_off(realm) or @heap.is_cut_off(realm))
      and (not before.heap.is_live(realm) or @heap.is_live(realm))
  }
}

pub fn Machine.load(edit self, program: Bytecode) -> RealmId {
  realm = @heap.add_realm()
  symbols = program.field_names.map((name, _) => @symbol(name))
  shapes = program.shapes.map(keys => @heap.shape(keys.map(key => symbols[u32(key)])))
  globals = @globals.add(List.filled(program.global_functions.size + program.texts.size, nil_value))
  code = @code.add(program.instructions)
  @habits.grow_to(@code.items.size, Habit {})
  @habits[code.start..code.start + code.size].fill(Habit {})
  for edit instruction in @code.at(code) {
    if edit instruction.target() is some(target) { target += u32(code.start) }
    match edit instruction {
      :get_global(_, index) | :set_global(index, _) => index += u32(globals.start)
      :get_field(_, _, key, _) | :set_field(_, _, key, _) => key = symbols[u32(key)]
      :new_record(_, shape) | :make_record(_, _, shape) => shape = shapes[u32(shape)]
      else => {}
    }
  }

  edit values = @globals.at(globals)
  for index, function in program.global_functions {
    Entry { address, arity } = function else continue
    values[index] =
      @heap.blank_function(realm, Entry { address: address + u32(code.start), arity }, 0)
  }

  for index, text in program.texts {
    values[program.global_functions.size + index] = @heap.new_text(text)
  }

  app = App {
    code,
    globals,
    catchers: program.catchers,
    usage_indexes: program.usage_indexes,
    usages: program.usages,
    global_indexes: program.global_indexes,
  }

  @heap.charge(app.bytes())
  @apps.push(app)
  realm
}

pub fn Machine.symbol(edit self, name: Str) -> Symbol {
  unused = Symbol(u32(@symbols.size))
  @symbols.get_or_insert(name, unused)
}

// For reading. A name that nothing has used gets a symbol that no field has, and isn't kept.
pub fn Machine.known_symbol(self, name: Str) -> Symbol {
  @symbols.get(name) else Symbol(u32(@symbols.size))
}

// Returns the global as the host sees it, or none if the realm has none of that name.
pub fn Machine.global(self, realm: RealmId, name: Str) -> Value? fails Fault {
  claim fails == @heap.is_cut_off(realm)
  claim if succeeds
      and result is some(value)
      and @heap.is_sound()
      and @apps.get(u32(realm)) is some(app)
      and every at, held in @globals.items {
        not 0 <= at - app.globals.start < app.globals.size or @heap.can_hold(realm, held)
      } {
    @heap.can_hold(host, value)
  }

  if not @heap.is_connected(realm) { fail Fault.disconnected }
  app = @apps[u32(realm)]
  @heap.cross(@globals.at(app.globals)[try app.global_indexes.get(name)], realm, host)
}

// ---- The host's calls. All of these values are the host's.

// How a call ended. A host function's ends with a Gift, which may yet be refused.
pub type Outcome<T> = returned(T) | threw(T)

// A call ends, runs out of steps, or waits for one of the host's functions. That has a scope of its
// own for handles, which lasts until the host calls `answer` or `abandon`.
pub type Progress = ended(Outcome<Value>) | waiting(Request) | out_of_steps
pub data Request { name: Text, caller: RealmId, arguments: List<Value> }

pub fn Machine.new_host_function(edit self, name: Str, arity: u8) -> Value {
  function = @heap.blank_function(host, Entry { address: host_function_starts, arity }, 1)
  text = @heap.new_text(name)
  @heap.fill(function, captures_offset, text)
  function
}

// Each of the host's calls from outside has its own steps, and its own count of refusals.
pub fn Machine.start_afresh(edit self, steps: Int) {
  (@steps_left, @has_run_out, @finishing) = (steps, false, none)
  @heap.forget_refusals()
}

pub fn Machine.call(edit self, function: Value, arguments: [Value]) -> Progress {
  claim @keeps_connections(old self)
  claim if arguments.size < window_size and result is not :waiting(_) {
    (result is :out_of_steps) == @has_run_out
  }

  claim if old @has_run_out { @has_run_out and identical(@heap, old @heap) }

  count = u8.of(arguments.size) else return :ended(:threw(Value.fault(:wrong_argument_count)))
  @stack[@host_base] = function
  @stack[@host_base + 1..@host_base + 1 + arguments.size].copy_from(arguments)
  @code.items[host_calls] = host_call(count)

  // The host has no finishing steps.
  if @steps_left == 0 { @has_run_out = true }
  if @has_run_out { return :out_of_steps }
  @run_from(host_calls)
}

// The number of host functions that are running.
pub fn Machine.host_depth(self) -> Size { @handles.open_scope_count() }

// Ends the innermost host function, and carries on with the call that was waiting for it.
pub fn Machine.answer(edit self, take outcome: Outcome<Gift>) -> Progress {
  claim @keeps_connections(old self)
  claim if result is not :waiting(_) { (result is :out_of_steps) == @has_run_out }
  claim if old @has_run_out { @has_run_out }

  // This comes first, so that what the function only used isn't held against its caller.
  @handles.close_scope()
  var next = if outcome is :returned(_) { host_function_gives } else { host_function_throws }
  (:returned(gift) | :threw(gift)) = take outcome
  value = @admit(gift) catch fault {
    next = host_function_throws
    Value.fault(fault)
  }

  @stack[@host_base] = value
  @run_from(next)
}

// Makes a value of the gift, or refuses it as it would an instruction of the function's caller.
inline fn Machine.admit(edit self, take gift: Gift) -> Value fails Fault {
  claim @keeps_connections(old self)
  claim if (old @heap).refusals.must_be_quick() and fails { identical(@heap, old @heap) }

  // Nobody will get it, so nobody is refused.
  caller = @host_function_caller()
  if not @heap.is_connected(caller) { return nil_value }

  loop {
    return @heap.admit(caller, gift) catch fault {
      // A new object may have no handle by now. The host's register keeps it alive through the
      // collection, and then says where it has moved to.
      @stack[@host_base] = if gift is :new_object(object) { object } else { nil_value }
      if not @collect_to_retry(@host_frame(host_function_gives)) { fail fault }
      if gift is :new_object(_) { gift = :new_object(@stack[@host_base]) }
      continue
    }
  }
}

// Ends the innermost host function by giving up the host's call that led to it. No catcher runs.
pub fn Machine.abandon(edit self) {
  claim @keeps_connections(old self)

  @handles.close_scope()
  while @pop_caller() is some(Caller { frame, .. }) {
    @host_base = frame.base
    if frame.realm == host { return }
  }
}

fn Machine.host_frame(self, next: Address) -> Frame {
  Frame { realm: host, next, base: @host_base }
}

fn Machine.run_from(edit self, next: Address) -> Progress {
  match @run(@host_frame(next)) {
    :returned | :threw if @has_run_out => :out_of_steps
    :returned => :ended(:returned(@stack[@host_base]))
    :threw => :ended(:threw(@stack[@host_base]))
    :host_function_called => {
      @handles.open_scope()
      :waiting(@request())
    }
  }
}

fn Machine.host_function_caller(self) -> RealmId { @callers[@depth - 1].frame.realm }

fn Machine.request(self) -> Request {
  window = @stack[@host_base..]
  callee = @heap.callee(host, window[0]) catch _ { panic("it has just been called") }
  Request {
    name: @heap.text(@heap.captured(window[0], 0)),
    caller: @host_function_caller(),
    arguments: window[1..1 + Int(callee.entry.arity)],
  }
}

// ---- Memory

// For the host to call, when all of its objects are held by handles.
pub fn Machine.collect(edit self, extent: Extent, trim: Trim = :usual) {
  @collect_in(extent, @host_frame(host_calls), 0, trim)
}

pub fn Machine.holders(self, owner: RealmId) -> List<(RealmId, Int)> {
  @heap.holders(@roots(@host_frame(host_calls), 0), owner)
}

// The frame's next instruction needs more memory than is left. This collects if that is allowed,
// and says whether to try again. Trying can't go on for ever, since each collection has to free
// something.
inline fn Machine.collect_to_retry(edit self, frame: Frame) -> Bool {
  not @heap.refusals.must_be_quick() and @collect_for_room(frame)
}

fn Machine.collect_for_room(edit self, frame: Frame) -> Bool {
  (before, used) = (@heap.bytes_used(), @clear_unwritten(frame))
  @collect_in(:all, frame, used, :tight)
  @heap.judge_collection(before)
}

// Readies a frame for the collector, and returns the number of its registers in use.
fn Machine.clear_unwritten(edit self, frame: Frame) -> Size {
  usage = @apps[u32(frame.realm)].usage(frame.next)
  for register in usage.unwritten { @stack[frame.base + register] = nil_value }
  usage.count
}

// Collects while `frame` is running, with this many registers in use.
fn Machine.collect_in(edit self, extent: Extent, frame: Frame, used: Size, trim: Trim = :usual) {
  @unload_disconnected()
  survivors = @heap.collect(extent, @roots(frame, used), @handles.count(), trim)
  @handles.update(object => if survivors.has(object) {
    some(survivors.moved(object))
  } else {
    none
  })

  for app in @apps {
    for edit value in @globals.at(app.globals) { value = survivors.moved(value) }
  }

  for window in @windows(frame, used) {
    for edit value in @stack[window.start..window.end] { value = survivors.moved(value) }
  }
}

fn Machine.unload_disconnected(edit self) {
  var unloaded = List<App>()
  for index, edit app in @apps {
    if app.globals.size > 0 and not @heap.is_connected(RealmId(u32(index))) {
      unloaded.push(replace(edit app, App {}))
    }
  }

  @heap.charge(-unloaded.sum(app => app.bytes()))
  @code.free(unloaded.map(app => app.code))
  @globals.free(unloaded.map(app => app.globals))
}

fn Machine.roots(self, running: Frame, used: Size) -> List<Root> {
  var roots = List<Root>()
  @handles.each_held(value => roots.push(Root { holder: host, value }))
  for index, app in @apps {
    holder = RealmId(u32(index))
    if not @heap.is_connected(holder) { continue }
    for value in @globals.at(app.globals) { roots.push(Root { holder, value }) }
  }

  for Window { holder, start, end } in @windows(running, used) {
    for value in @stack[start..end] { roots.push(Root { holder, value }) }
  }

  roots
}

// The part of the stack that a call is using.
type Window { holder: RealmId, start: Size, end: Size }

// A disconnected realm's windows are left out, since they will never be read again.
fn Machine.windows(self, running: Frame, used: Size) -> List<Window> {
  var windows: List<Window> = [
    Window { holder: running.realm, start: running.base, end: running.base + used },
  ]

  // A caller's registers in use are exactly those below its callee's window.
  var end = running.base
  for Caller { frame, .. } in reverse @callers[..@depth] {
    windows.push(Window { holder: frame.realm, start: frame.base, end })
    end = frame.base
  }

  windows.into_filtered(window => @heap.is_connected(window.holder))
}
