// The interpreter. Calls between realms use the same stack and the same loop as local ones.
import ./bytecode {
  Address, Bytecode, Catcher, Entry, Instruction, Register, Stop, Symbol, window_size,
}
import ./heap { Field, Heap, Pace, Root }
import ./membrane { Fault, RealmId, Value, cross, host }
import ./handles { Handles }

// A realm's own copy of its program, and its globals.
type App {
  instructions: List<Instruction> = [],
  catchers: List<Catcher?> = [],
  global_indexes: Map<Text, u32> = Map(),
  globals: List<Value> = [],
  texts: List<Value> = [],
}

// An instruction and its catcher take about this much.
const instruction_bytes = 24

// The host's realm has a little code of its own, and the host acts by running it. That way its
// calls take the very same path through the membrane as a mini app's.
const host_calls: Address = 0
const host_catches: Address = 2
const host_function_starts: Address = 3
const host_function_gives: Address = 4
const host_function_throws: Address = 5

fn host_app() -> App {
  instructions: List<Instruction> = [
    :call(0, 0),
    :stop(:returned),
    :stop(:threw),
    :stop(:host_function_called),
    :give(0),
    :throw(0),
  ]

  var catchers = List<Catcher?>.filled(instructions.size, none)
  catchers[host_calls] = Catcher { address: host_catches, register: 0 }
  App { instructions, catchers }
}

// A call in progress. Its window starts at `base` in the stack.
type Frame { realm: RealmId, next: Address, base: Size }

pub data Limits { max_call_depth: Size }

pub type Machine {
  pub heap: Heap,
  pub handles: Handles = Handles(),
  pub steps_left: Int = Int.max_value(),
  limits: Limits,
  apps: List<App> = [host_app()],  // By RealmId.
  symbols: Map<Text, Symbol> = Map(),
  stack: List<Value> = List.filled(window_size, Value.nil),
  callers: List<Frame> = [],
  // The host's window: that of the innermost host function, or else the first.
  host_base: Size = 0,
}

pub fn Machine.new(limits: Limits, pace: Pace) -> Machine { Machine { heap: Heap(pace), limits } }

pub fn Machine.load(edit self, program: Bytecode) -> RealmId {
  symbols = program.field_names.map((name, _) => @symbol(name))
  var instructions = program.instructions
  for edit instruction in instructions {
    if edit instruction is :add_field(_, key, _)
        | :get_field(_, _, key, _)
        | :set_field(_, _, key, _) {
      key = symbols[u32(key)]
    }
  }

  globals =
    program.global_functions.map(function => { @heap.new_function(function else return Value.nil) })

  texts = program.texts.map(text => @heap.new_text(text))
  @heap.charge(instructions.size * instruction_bytes)
  @apps.push(App {
    instructions,
    catchers: program.catchers,
    global_indexes: program.global_indexes,
    globals,
    texts,
  })

  @heap.add_realm()
}

pub fn Machine.symbol(edit self, name: Str) -> Symbol {
  unused = Symbol(u32(@symbols.size))
  @symbols.get_or_insert(name, unused)
}

// For reading. A name that nothing has used gets a symbol that no field has, and isn't kept.
pub fn Machine.known_symbol(self, name: Str) -> Symbol {
  @symbols.get(name) else Symbol(u32(@symbols.size))
}

// Returns the global as the host sees it, or none if the realm has none of that name.
pub fn Machine.global(self, realm: RealmId, name: Str) -> Value? fails Fault {
  if not @heap.is_connected(realm) { fail Fault.disconnected }
  app = @apps[u32(realm)]
  cross(app.globals[try app.global_indexes.get(name)], realm, host)
}

// ---- The host's calls. All of these values are the host's.

pub type Outcome = returned(Value) | threw(Value)

// A call ends, waits for the host to `answer` a call of one of its functions, or has been given up.
pub type Progress = ended(Outcome) | waiting(Request) | out_of_steps
pub data Request { name: Text, caller: RealmId, arguments: List<Value> }

pub fn Machine.new_host_function(edit self, name: Str, arity: u8) -> Value {
  function = @heap.new_function(Entry { address: host_function_starts, arity })
  text = @heap.new_text(name)
  @heap.capture(function, text)
  function
}

pub fn Machine.call(edit self, function: Value, arguments: [Value]) -> Progress {
  count = u8.of(arguments.size) else return :ended(:threw(:fault(:wrong_argument_count)))
  @stack[@host_base] = function
  @stack[@host_base + 1..@host_base + 1 + arguments.size].copy_from(arguments)
  @apps[u32(host)].instructions[host_calls] = :call(0, count)

  // Past this point the call begins, so there is one to `abandon` if the steps run out.
  if @steps_left == 0 { return :out_of_steps }
  @run_from(host_calls)
}

// Ends the innermost host function, and carries on with the call that was waiting for it.
pub fn Machine.answer(edit self, outcome: Outcome) -> Progress {
  (:returned(value) | :threw(value)) = outcome
  @stack[@host_base] = value
  @run_from(if outcome is :returned(_) { host_function_gives } else { host_function_throws })
}

// Gives up the host's innermost call, and runs none of its catchers.
pub fn Machine.abandon(edit self) {
  while @callers.pop() is some(frame) {
    @host_base = frame.base
    if frame.realm == host { return }
  }
}

fn Machine.host_frame(self, next: Address) -> Frame {
  Frame { realm: host, next, base: @host_base }
}

fn Machine.run_from(edit self, next: Address) -> Progress {
  match @run(@host_frame(next)) {
    :returned => :ended(:returned(@stack[@host_base]))
    :threw => :ended(:threw(@stack[@host_base]))
    :host_function_called => :waiting(@request())
    :out_of_steps => {
      @abandon()
      :out_of_steps
    }
  }
}

fn Machine.request(self) -> Request {
  window = @stack[@host_base..]
  [:text(name)] = @heap.captures(window[0]) else panic("a host function captures its name")
  callee = @heap.callee(host, window[0]) catch _ { panic("it has just been called") }
  Request {
    name: @heap.text(name),
    caller: @callers[@callers.size - 1].realm,
    arguments: window[1..1 + Int(callee.entry.arity)],
  }
}

// ---- Memory

// For the host to call, when all of its objects are pinned.
pub fn Machine.collect(edit self) { @collect_in(@host_frame(host_calls), 0) }

pub fn Machine.holders(self, owner: RealmId) -> List<(RealmId, Int)> {
  @heap.holders(@roots(@host_frame(host_calls), 0), owner)
}

// Collects while `frame` is running, with this many registers in use.
fn Machine.collect_in(edit self, frame: Frame, used: Size) {
  var code_bytes = 0
  for index in 1..@apps.size {
    if not @heap.is_connected(RealmId(u32(index))) { @apps[index] = App {} }
    code_bytes += @apps[index].instructions.size * instruction_bytes
  }

  survivors = @heap.collect(@roots(frame, used), code_bytes)
  @handles.update(object => if survivors.has(object) { some(object) } else { none })
}

fn Machine.roots(self, running: Frame, used: Size) -> List<Root> {
  var roots = List<Root>()
  @handles.each_held(value => roots.push(Root { holder: host, value }))
  for index, app in @apps {
    holder = RealmId(u32(index))
    for value in app.globals { roots.push(Root { holder, value }) }
    for value in app.texts { roots.push(Root { holder, value }) }
  }

  for value in @stack[running.base..running.base + used] {
    roots.push(Root { holder: running.realm, value })
  }

  // A caller's registers in use are exactly those below its callee's window.
  var end = running.base
  for frame in reverse @callers {
    for value in @stack[frame.base..end] { roots.push(Root { holder: frame.realm, value }) }
    end = frame.base
  }

  roots
}

// ---- Calling and returning

// Starts a call of the function in register `at`, and returns the callee's frame.
inline fn Machine.enter(edit self, caller: Frame, at: Register, count: Size) -> Frame fails Fault {
  base = caller.base + at
  callee = @heap.callee(caller.realm, @stack[base])
  if count != callee.entry.arity { fail Fault.wrong_argument_count }
  if @callers.size >= @limits.max_call_depth { fail Fault.too_deep }
  if @stack.size < base + window_size { @stack.grow_to(base + window_size, :nil) }

  // The function is crossed along with its arguments, and so arrives as a local.
  if callee.owner != caller.realm {
    for edit value in @stack[base..base + count + 1] {
      value = cross(value, caller.realm, callee.owner)
    }
  }

  @callers.push(caller)
  Frame { realm: callee.owner, next: callee.entry.address, base }
}

// Ends a call, leaves its result where the function was, and returns the caller's frame.
inline fn Machine.leave(edit self, frame: Frame, result: Value) -> Frame {
  caller = @callers.pop() else panic("the host's frame is below every other")
  if caller.realm == frame.realm {
    @stack[frame.base] = result
    return caller
  }

  // Only the host can disconnect a realm, so a frame that was cut off is always found this way.
  if not @heap.is_connected(caller.realm) { return @unwind(caller, :fault(:disconnected)) }
  @stack[frame.base] = cross(result, frame.realm, caller.realm)
  caller
}

// Returns the frame of the nearest catcher, which has been given the error as its realm sees it. A
// disconnected realm catches nothing, and its caller is told that it is disconnected.
fn Machine.unwind(edit self, thrower: Frame, thrown: Value) -> Frame {
  var frame = thrower, error = thrown
  loop {
    if not @heap.is_connected(frame.realm) {
      error = :fault(:disconnected)
    } else if @apps[u32(frame.realm)].catchers[frame.next - 1] is some(catcher) {
      @stack[frame.base + catcher.register] = error
      return Frame { ..frame, next: catcher.address }
    }

    caller = @callers.pop() else panic("the host catches everything")
    error = cross(error, frame.realm, caller.realm)
    frame = caller
  }
}

// ---- The loop

// The instructions that need more than the current window.
type Transfer = call(Register, u8) | give(Value) | throw(Value) | collect(Size) | stop(Stop)

fn Machine.run(edit self, start: Frame) -> Stop {
  var frame = start
  loop {
    {
      edit app = @apps[u32(frame.realm)]
      edit window = @stack[frame.base..frame.base + window_size]
      match run_window(
        frame.realm,
        edit app,
        edit window,
        edit @heap,
        edit frame.next,
        edit @steps_left,
      ) {
        :call(at, count) => {
          if @steps_left == 0 { return :out_of_steps }
          @steps_left -= 1
          if @heap.is_collection_due() { @collect_in(frame, Int(at) + count + 1) }
          frame = @enter(frame, at, count)
        }
        :collect(used) => @collect_in(frame, used)
        :give(result) => frame = @leave(frame, result)
        :throw(error) => frame = @unwind(frame, error)
        :stop(stop) => {
          @host_base = frame.base
          return stop
        }
      }
    } catch fault {
      frame = @unwind(frame, :fault(fault))
    }
  }
}

// Runs one function's instructions, as far as its next call or return.
inline fn run_window(
  realm: RealmId,
  edit app: App,
  edit window: [Value],
  edit heap: Heap,
  edit next: Address,
  edit steps_left: Int,
) -> Transfer fails Fault {
  require window.size == window_size

  loop {
    edit instruction = app.instructions[next]
    next += 1
    match edit instruction {
      :load_nil(to) => window[to] = :nil
      :load_bool(to, truth) => window[to] = :bool(truth)
      :load_int(to, n) => window[to] = :int(n)
      :load_fault(to, fault) => window[to] = :fault(fault)
      :load_text(to, index) => window[to] = app.texts[index]
      :move(to, from) => window[to] = window[from]
      :get_global(to, index) => window[to] = app.globals[index]
      :set_global(index, from) => app.globals[index] = window[from]

      :add(to, a, b) => window[to] = fitted(number(window[a]).checked_add(number(window[b])))
      :add_int(to, a, n) => window[to] = fitted(number(window[a]).checked_add(n))
      :subtract(to, a, b) => window[to] = fitted(number(window[a]).checked_sub(number(window[b])))
      :multiply(to, a, b) => window[to] = fitted(number(window[a]).checked_mul(number(window[b])))
      :divide(to, a, b) => window[to] = fitted(number(window[a]).checked_div(divisor(window[b])))
      :remainder(to, a, b) => window[to] = :int(remainder(number(window[a]), divisor(window[b])))

      :join(to, a, b) => window[to] = heap.join(window[a], window[b])
      :new_record(to, room) => window[to] = heap.new_record(with_room<Field>(room))
      :new_list(to, room) => window[to] = heap.new_list(with_room<Value>(room))
      :add_field(record, key, from) => heap.add_field(window[record], key, window[from])
      :get_field(to, record, key, hint) => {
        window[to] = heap.get(realm, window[record], key, edit hint)
      }
      :set_field(record, from, key, hint) => {
        heap.set(realm, window[record], key, edit hint, window[from])
      }
      :get_item(to, list, index) => window[to] = heap.item(realm, window[list], window[index])
      :set_item(list, index, from) =>
        heap.set_item(realm, window[list], window[index], window[from])
      :push(list, from) => heap.push(realm, window[list], window[from])
      :size(to, subject) => window[to] = :int(heap.size(window[subject]))

      :new_function(to, arity, end) => {
        window[to] = heap.new_function(Entry { address: next, arity })
        next = end
      }
      :capture(function, from) => heap.capture(window[function], window[from])
      :get_captured(to, index) => window[to] = heap.captures(window[0])[index]

      :jump(target) => next = target
      :repeat(start, used) => {
        if steps_left == 0 { return :stop(:out_of_steps) }
        steps_left -= 1
        next = start
        if heap.is_collection_due() { return :collect(used) }
      }
      :jump_if(a, truth, target) => {
        :bool(condition) = window[a] else fail Fault.wrong_type
        if condition == truth { next = target }
      }
      :jump_if_equal(a, b, truth, target) => {
        if heap.are_equal(window[a], window[b]) == truth { next = target }
      }
      :jump_if_less(a, b, truth, target) => {
        if (number(window[a]) < number(window[b])) == truth { next = target }
      }
      :jump_if_less_than_int(a, truth, target, n) => {
        if (number(window[a]) < n) == truth { next = target }
      }

      :call(at, count) => return :call(at, count)
      :give(from) => return :give(window[from])
      :throw(from) => return :throw(window[from])
      :stop(stop) => return :stop(stop)
    }
  }
}

inline fn number(value: Value) -> Int {
  :int(n) = value else fail Fault.wrong_type
  n
}

inline fn divisor(value: Value) -> Int {
  n = number(value)
  if n == 0 { fail Fault.division_by_zero }
  n
}

inline fn fitted(result: Int?) -> Value { :int(result else fail Fault.overflow) }

// The smallest Int divided by -1 overflows, but its remainder is a plain 0.
inline fn remainder(a: Int, b: Int) -> Int {
  if b == -1 { 0 } else { a % b }
}

inline fn with_room<T: Owned>(room: Size) -> List<T> {
  var items = List<T>()
  items.reserve(room)
  items
}
