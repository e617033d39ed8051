// The interpreter. Calls between realms use the same stack and the same loop as local ones.
import ./bytecode {
  Address, Bytecode, Catcher, Entry, Instruction, Register, Stop, Symbol, window_size,
}
import ./heap { Heap, Pace, Root }
import ./layout { captures_offset }
import ./membrane { Fault, RealmId, Value, host, nil_value }
import ./handles { Handles }

// A realm's own copy of its program, and its globals.
type App {
  instructions: List<Instruction> = [],
  catchers: List<Catcher?> = [],
  global_indexes: Map<Text, u32> = Map(),
  globals: List<Value> = [],
  texts: List<Value> = [],
}

// An instruction and its catcher take about this much.
const instruction_bytes = 24

// The host's realm has a little code of its own, and the host acts by running it. That way its
// calls take the very same path through the membrane as a mini app's.
const host_calls: Address = 0
const host_catches: Address = 2
const host_function_starts: Address = 3
const host_function_gives: Address = 4
const host_function_throws: Address = 5

fn host_app() -> App {
  instructions: List<Instruction> = [
    :call(0, 0),
    :stop(:returned),
    :stop(:threw),
    :stop(:host_function_called),
    :give(0),
    :throw(0),
  ]

  var catchers = List<Catcher?>.filled(instructions.size, none)
  catchers[host_calls] = Catcher { address: host_catches, register: 0 }
  App { instructions, catchers }
}

// A call in progress. Its window starts at `base` in the stack.
type Frame { realm: RealmId, next: Address, base: Size }

pub data Limits { max_call_depth: Size }

pub type Machine {
  pub heap: Heap,
  pub handles: Handles = Handles(),
  pub steps_left: Int = Int.max_value(),
  limits: Limits,
  apps: List<App> = [host_app()],  // By RealmId.
  symbols: Map<Text, Symbol> = Map(),
  stack: List<Value> = List.filled(window_size, nil_value),
  callers: List<Frame> = [],
  // The host's window: that of the innermost host function, or else the first.
  host_base: Size = 0,
}

pub fn Machine.new(limits: Limits, pace: Pace) -> Machine { Machine { heap: Heap(pace), limits } }

pub fn Machine.load(edit self, program: Bytecode) -> RealmId {
  realm = @heap.add_realm()
  symbols = program.field_names.map((name, _) => @symbol(name))
  shapes = program.shapes.map(keys => @heap.shape(keys.map(key => symbols[u32(key)])))
  var instructions = program.instructions
  for edit instruction in instructions {
    match edit instruction {
      :get_field(_, _, key, _) | :set_field(_, _, key, _) => key = symbols[u32(key)]
      :new_record(_, shape) => shape = shapes[u32(shape)]
      else => {}
    }
  }

  globals = program.global_functions.map(function => {
    @heap.blank_function(realm, function else return nil_value, 0)
  })

  texts = program.texts.map(text => @heap.new_text(text))
  @heap.charge(instructions.size * instruction_bytes)
  @apps.push(App {
    instructions,
    catchers: program.catchers,
    global_indexes: program.global_indexes,
    globals,
    texts,
  })

  realm
}

pub fn Machine.symbol(edit self, name: Str) -> Symbol {
  unused = Symbol(u32(@symbols.size))
  @symbols.get_or_insert(name, unused)
}

// For reading. A name that nothing has used gets a symbol that no field has, and isn't kept.
pub fn Machine.known_symbol(self, name: Str) -> Symbol {
  @symbols.get(name) else Symbol(u32(@symbols.size))
}

// Returns the global as the host sees it, or none if the realm has none of that name.
pub fn Machine.global(self, realm: RealmId, name: Str) -> Value? fails Fault {
  if not @heap.is_connected(realm) { fail Fault.disconnected }
  app = @apps[u32(realm)]
  @heap.cross(app.globals[try app.global_indexes.get(name)], realm, host)
}

// ---- The host's calls. All of these values are the host's.

pub type Outcome = returned(Value) | threw(Value)

// A call ends, waits for the host to `answer` a call of one of its functions, or has been given up.
pub type Progress = ended(Outcome) | waiting(Request) | out_of_steps
pub data Request { name: Text, caller: RealmId, arguments: List<Value> }

pub fn Machine.new_host_function(edit self, name: Str, arity: u8) -> Value {
  function = @heap.blank_function(host, Entry { address: host_function_starts, arity }, 1)
  text = @heap.new_text(name)
  @heap.fill(function, captures_offset, text)
  function
}

pub fn Machine.call(edit self, function: Value, arguments: [Value]) -> Progress {
  count = u8.of(arguments.size) else return :ended(:threw(Value.fault(:wrong_argument_count)))
  @stack[@host_base] = function
  @stack[@host_base + 1..@host_base + 1 + arguments.size].copy_from(arguments)
  @apps[u32(host)].instructions[host_calls] = :call(0, count)

  // Past this point the call begins, so there is one to `abandon` if the steps run out.
  if @steps_left == 0 { return :out_of_steps }
  @run_from(host_calls)
}

// Ends the innermost host function, and carries on with the call that was waiting for it.
pub fn Machine.answer(edit self, outcome: Outcome) -> Progress {
  (:returned(value) | :threw(value)) = outcome
  @stack[@host_base] = value
  @run_from(if outcome is :returned(_) { host_function_gives } else { host_function_throws })
}

// Gives up the host's innermost call, and runs none of its catchers.
pub fn Machine.abandon(edit self) {
  while @callers.pop() is some(frame) {
    @host_base = frame.base
    if frame.realm == host { return }
  }
}

fn Machine.host_frame(self, next: Address) -> Frame {
  Frame { realm: host, next, base: @host_base }
}

fn Machine.run_from(edit self, next: Address) -> Progress {
  match @run(@host_frame(next)) {
    :returned => :ended(:returned(@stack[@host_base]))
    :threw => :ended(:threw(@stack[@host_base]))
    :host_function_called => :waiting(@request())
    :out_of_steps => {
      @abandon()
      :out_of_steps
    }
  }
}

fn Machine.request(self) -> Request {
  window = @stack[@host_base..]
  callee = @heap.callee(host, window[0]) catch _ { panic("it has just been called") }
  Request {
    name: @heap.text(@heap.captured(window[0], 0)),
    caller: @callers[@callers.size - 1].realm,
    arguments: window[1..1 + Int(callee.entry.arity)],
  }
}

// ---- Memory

// For the host to call, when all of its objects are held by handles.
pub fn Machine.collect(edit self) { @collect_in(@host_frame(host_calls), 0) }

pub fn Machine.holders(self, owner: RealmId) -> List<(RealmId, Int)> {
  @heap.holders(@roots(@host_frame(host_calls), 0), owner)
}

// Collects while `frame` is running, with this many registers in use.
fn Machine.collect_in(edit self, frame: Frame, used: Size) {
  for index in 1..@apps.size {
    if @heap.is_connected(RealmId(u32(index))) { continue }
    @heap.charge(-@apps[index].instructions.size * instruction_bytes)
    @apps[index] = App {}
  }

  survivors = @heap.collect(@roots(frame, used), @handles.count())
  @handles.update(object => if survivors.has(object) {
    some(survivors.moved(object))
  } else {
    none
  })

  for edit app in @apps {
    for edit value in app.globals { value = survivors.moved(value) }
    for edit value in app.texts { value = survivors.moved(value) }
  }

  for window in @windows(frame, used) {
    for edit value in @stack[window.start..window.end] { value = survivors.moved(value) }
  }
}

fn Machine.roots(self, running: Frame, used: Size) -> List<Root> {
  var roots = List<Root>()
  @handles.each_held(value => roots.push(Root { holder: host, value }))
  for index, app in @apps {
    holder = RealmId(u32(index))
    if not @heap.is_connected(holder) { continue }
    for value in app.globals { roots.push(Root { holder, value }) }
    for value in app.texts { roots.push(Root { holder, value }) }
  }

  for Window { holder, start, end } in @windows(running, used) {
    for value in @stack[start..end] { roots.push(Root { holder, value }) }
  }

  roots
}

// The part of the stack that a call is using.
type Window { holder: RealmId, start: Size, end: Size }

// A disconnected realm's windows are left out, since they will never be read again.
fn Machine.windows(self, running: Frame, used: Size) -> List<Window> {
  var windows: List<Window> = [
    Window { holder: running.realm, start: running.base, end: running.base + used },
  ]

  // A caller's registers in use are exactly those below its callee's window.
  var end = running.base
  for frame in reverse @callers {
    windows.push(Window { holder: frame.realm, start: frame.base, end })
    end = frame.base
  }

  windows.into_filtered(window => @heap.is_connected(window.holder))
}

// ---- Calling and returning

// Starts a call of the function in register `at`, and returns the callee's frame.
inline fn Machine.enter(edit self, caller: Frame, at: Register, count: Size) -> Frame fails Fault {
  base = caller.base + at
  callee = @heap.callee(caller.realm, @stack[base])
  if count != callee.entry.arity { fail Fault.wrong_argument_count }
  if @callers.size >= @limits.max_call_depth { fail Fault.too_deep }
  if @stack.size < base + window_size { @stack.grow_to(base + window_size, nil_value) }

  // The function is crossed along with its arguments, and so arrives as a local.
  if callee.owner != caller.realm {
    for edit value in @stack[base..base + count + 1] {
      value = @heap.cross(value, caller.realm, callee.owner)
    }
  }

  @callers.push(caller)
  Frame { realm: callee.owner, next: callee.entry.address, base }
}

// Ends a call, leaves its result where the function was, and returns the caller's frame.
inline fn Machine.leave(edit self, frame: Frame, result: Value) -> Frame {
  caller = @callers.pop() else panic("the host's frame is below every other")
  if caller.realm == frame.realm {
    @stack[frame.base] = result
    return caller
  }

  // Only the host can disconnect a realm, so a frame that was cut off is always found this way.
  if not @heap.is_connected(caller.realm) { return @unwind(caller, Value.fault(:disconnected)) }
  @stack[frame.base] = @heap.cross(result, frame.realm, caller.realm)
  caller
}

// Returns the frame of the nearest catcher, which has been given the error as its realm sees it. A
// disconnected realm catches nothing, and its caller is told that it is disconnected.
fn Machine.unwind(edit self, thrower: Frame, thrown: Value) -> Frame {
  var frame = thrower, error = thrown
  loop {
    if not @heap.is_connected(frame.realm) {
      error = Value.fault(:disconnected)
    } else if @apps[u32(frame.realm)].catchers[frame.next - 1] is some(catcher) {
      @stack[frame.base + catcher.register] = error
      return Frame { ..frame, next: catcher.address }
    }

    caller = @callers.pop() else panic("the host catches everything")
    error = @heap.cross(error, frame.realm, caller.realm)
    frame = caller
  }
}

// ---- The loop

// The instructions that need more than the current window.
type Transfer = call(Register, u8) | give(Value) | throw(Value) | collect(Size) | stop(Stop)

fn Machine.run(edit self, start: Frame) -> Stop {
  var frame = start
  loop {
    {
      edit app = @apps[u32(frame.realm)]
      edit window = @stack[frame.base..frame.base + window_size]
      match run_window(
        frame.realm,
        edit app,
        edit window,
        edit @heap,
        edit frame.next,
        edit @steps_left,
      ) {
        :call(at, count) => {
          if @steps_left == 0 { return :out_of_steps }
          @steps_left -= 1
          if @heap.is_collection_due() { @collect_in(frame, Int(at) + count + 1) }
          frame = @enter(frame, at, count)
        }
        :collect(used) => @collect_in(frame, used)
        :give(result) => frame = @leave(frame, result)
        :throw(error) => frame = @unwind(frame, error)
        :stop(stop) => {
          @host_base = frame.base
          return stop
        }
      }
    } catch fault {
      frame = @unwind(frame, Value.fault(fault))
    }
  }
}

// Runs one function's instructions, as far as its next call or return.
inline fn run_window(
  realm: RealmId,
  edit app: App,
  edit window: [Value],
  edit heap: Heap,
  edit next: Address,
  edit steps_left: Int,
) -> Transfer fails Fault {
  require window.size == window_size

  loop {
    edit instruction = app.instructions[next]
    next += 1
    match edit instruction {
      :load_nil(to) => window[to] = nil_value
      :load_bool(to, truth) => window[to] = Value.bool(truth)
      :load_int(to, n) => window[to] = heap.new_number(n)
      :load_fault(to, fault) => window[to] = Value.fault(fault)
      :load_text(to, index) => window[to] = app.texts[index]
      :move(to, from) => window[to] = window[from]
      :get_global(to, index) => window[to] = app.globals[index]
      :set_global(index, from) => app.globals[index] = window[from]

      :add(to, a, b) =>
        window[to] = fitted(edit heap, number(heap, window[a]).checked_add(number(heap, window[b])))
      :add_int(to, a, n) => window[to] = fitted(edit heap, number(heap, window[a]).checked_add(n))
      :subtract(to, a, b) =>
        window[to] = fitted(edit heap, number(heap, window[a]).checked_sub(number(heap, window[b])))
      :multiply(to, a, b) =>
        window[to] = fitted(edit heap, number(heap, window[a]).checked_mul(number(heap, window[b])))
      :divide(to, a, b) => window[to] =
        fitted(edit heap, number(heap, window[a]).checked_div(divisor(heap, window[b])))
      :remainder(to, a, b) =>
        window[to] = heap.new_number(remainder(number(heap, window[a]), divisor(heap, window[b])))

      :join(to, a, b) => window[to] = heap.join(window[a], window[b])
      :new_record(to, shape) => window[to] = heap.blank_record(realm, shape)
      :new_list(to, size) => window[to] = heap.blank_list(realm, size)
      :fill(object, from, offset) => heap.fill(window[object], offset, window[from])
      :get_field(to, record, key, hint) => {
        window[to] = heap.get(realm, window[record], key, edit hint)
      }
      :set_field(record, from, key, hint) => {
        heap.set(realm, window[record], key, edit hint, window[from])
      }
      :get_item(to, list, index) => window[to] = heap.item(realm, window[list], window[index])
      :set_item(list, index, from) =>
        heap.set_item(realm, window[list], window[index], window[from])
      :push(list, from) => heap.push(realm, window[list], window[from])
      :size(to, subject) => window[to] = Value.small(heap.size(realm, window[subject]))

      :new_function(to, arity, end, captures) => {
        window[to] = heap.blank_function(realm, Entry { address: next, arity }, captures)
        next = end
      }
      :get_captured(to, index) => window[to] = heap.captured(window[0], index)

      :jump(target) => next = target
      :repeat(start, used) => {
        if steps_left == 0 { return :stop(:out_of_steps) }
        steps_left -= 1
        next = start
        if heap.is_collection_due() { return :collect(used) }
      }
      :jump_if(a, truth, target) => {
        if window[a] == Value.bool(truth) {
          next = target
        } else if window[a] != Value.bool(not truth) {
          fail Fault.wrong_type
        }
      }
      :jump_if_equal(a, b, truth, target) => {
        if heap.are_equal(window[a], window[b]) == truth { next = target }
      }
      :jump_if_less(a, b, truth, target) => {
        if (number(heap, window[a]) < number(heap, window[b])) == truth { next = target }
      }
      :jump_if_less_than_int(a, truth, target, n) => {
        if (number(heap, window[a]) < n) == truth { next = target }
      }

      :call(at, count) => return :call(at, count)
      :give(from) => return :give(window[from])
      :throw(from) => return :throw(window[from])
      :stop(stop) => return :stop(stop)
    }
  }
}

inline fn number(heap: Heap, value: Value) -> Int {
  heap.to_number(value) else fail Fault.wrong_type
}

inline fn divisor(heap: Heap, value: Value) -> Int {
  n = number(heap, value)
  if n == 0 { fail Fault.division_by_zero }
  n
}

inline fn fitted(edit heap: Heap, result: Int?) -> Value {
  heap.new_number(result else fail Fault.overflow)
}

// The smallest Int divided by -1 overflows, but its remainder is a plain 0.
inline fn remainder(a: Int, b: Int) -> Int {
  if b == -1 { 0 } else { a % b }
}
