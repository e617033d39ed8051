import random
import ../syntax { Definition, Expr, assign, bool, define, give, global, int, name, nil }
import ../syntax { Statement, attempt, closure, evaluate, let, list, record, repeat_while, text }
import ../syntax { throw, variable, when }
import ./compiler
import ../tests/random_programs { Features, Kind, function_names, random_program }
import ../tests/helpers { counting }

// A result that isn't an object or a text.
type Plain = nil | bool(Bool) | int(Int) | fault(Fault)

fn Machine.plain_result(edit self, function: Value, arguments: [Value]) -> Plain fails Fault {
  result = @result_of(function, arguments)
  if @heap.to_number(result) is some(n) { return :int(n) }
  if result.to_fault() is some(fault) { return :fault(fault) }
  if result == nil_value { return :nil }
  :bool(
    [false, true].first_where(truth => result == Value.bool(truth)) else panic("it isn't plain")
  )
}

// It collects at every chance, so that a value which the collector misses is soon noticed.
fn new_machine() -> Machine {
  Machine(Limits { max_call_depth: 100 }, Pace { growth_percent: 0, min_bytes: 0 })
}

// For calls that throw nothing but faults.
fn Machine.result_of(edit self, function: Value, arguments: [Value]) -> Value fails Fault {
  match @call(function, arguments) {
    :ended(:returned(result)) => result
    :ended(:threw(error)) if error.to_fault() is some(fault) => fail fault
    else => panic("the call ended in another way")
  }
}

// Loads a program, and calls its function main.
fn run_main(definitions: [Definition], arguments: [Value] = []) -> Plain {
  var machine = new_machine()
  realm = machine.load(compiler.compile(definitions))
  machine.plain_result(
    machine.global(realm, "main") else panic("the program has a main"),
    arguments,
  )
}

fn value_of(expr: Expr) -> Plain { run_main([define("main", [], [give(expr)])]) }

test "a loop adds up its numbers in a global" {
  main = define(
    "main",
    ["n"],
    [
      assign("total", int(0)),
      variable("i", name("n")),
      repeat_while(name("i").is_greater_than(int(0)), [
        assign("total", name("total").plus(name("i"))),
        assign("i", name("i").minus(int(1))),
      ]),
      give(name("total")),
    ],
  )

  expect run_main([global("total"), main], [Value.small(100)]) == :int(5050)
}

test "a function calls itself, as deep as the limit allows" {
  main = define(
    "main",
    ["n"],
    [
      when(
        name("n").equals(int(0)),
        [give(int(0))],
        [give(name("main").call([name("n").minus(int(1))]).plus(int(2)))],
      ),
    ],
  )

  expect run_main([main], [Value.small(99)]) == :int(198)
  expect run_main([main], [Value.small(100)]) fails Fault.too_deep
}

test "arithmetic gives the exact answer or a fault" {
  smallest = int(Int.min_value())
  expect value_of(int(-7).divided_by(int(2))) == :int(-3)
  expect value_of(int(-7).remainder(int(2))) == :int(-1)
  expect value_of(smallest.remainder(int(-1))) == :int(0)
  expect value_of(int(-1).minus(smallest)) == :int(Int.max_value())
  expect value_of(
    each(smallest.divided_by(int(-1)), smallest.times(int(2)), smallest.minus(int(1)))
  ) fails Fault.overflow
  expect value_of(
    each(int(1).divided_by(int(0)), int(1).remainder(int(0)))
  ) fails Fault.division_by_zero
  expect value_of(int(1).plus(nil())) fails Fault.wrong_type
}

test "arithmetic is exact at the edges of each way to keep a number" {
  edges = [0, 30, 31, 32, 62].flat_map(bits => List.filled_by(3, at => (1 << bits) + at - 1))
  numbers = edges + edges.map(n => -n) + [Int.min_value(), Int.max_value()]
  (operator, b) = (each(Operator.all), each(numbers))
  right = each(int(b), int(0).plus(int(b)))
  for a in numbers {
    sum = Expr.arithmetic(operator, int(a), right)
    if b == 0 and operator is :divided_by | :remainder {
      expect value_of(sum) fails Fault.division_by_zero
      continue
    }

    exact = match operator {
      :plus => i128(a) + b
      :minus => i128(a) - b
      :times => i128(a) * b
      :divided_by => i128(a) / b
      :remainder => i128(a) % b
    }

    if Int.of(exact) is some(n) {
      expect value_of(sum) == :int(n)
    } else {
      expect value_of(sum) fails Fault.overflow
    }

    expect value_of(int(a).is_less_than(right)) == :bool(a < b)
    expect value_of(int(a).is_greater_than(right)) == :bool(a > b)
    expect value_of(int(a).equals(right)) == :bool(a == b)
  }
}

test "conditions are combined, and stop as soon as they are settled" (a: Bool, b: Bool) {
  expect value_of(bool(a).and_also(bool(b))) == :bool(a and b)
  expect value_of(bool(a).or_else(bool(b).negated())) == :bool(a or not b)
  expect value_of(bool(a).or_else(bool(b)).negated()) == :bool(not (a or b))
  expect value_of(bool(false).and_also(nil())) == :bool(false)
  expect value_of(bool(true).and_also(nil())) fails Fault.wrong_type
}

test "a call needs a function and the right number of arguments" {
  expect value_of(int(1).call([])) fails Fault.wrong_type
  expect value_of(name("main").call([nil()])) fails Fault.wrong_argument_count
  expect run_main([define("main", [], [])]) == :nil
}

test "a short function sees its own names, and not its caller's" {
  less_fee = define("less_fee", ["a", "b"], [give(name("a").minus(name("b")).minus(name("fee")))])
  call = name("less_fee").call([name("b"), name("a")])
  main = define(
    "main",
    ["a", "b"],
    [
      assign("fee", int(1)),
      let("fee", int(50)),
      give(each(call, closure([], [give(call)]).call([]))),
    ],
  )

  expect run_main([global("fee"), less_fee, main], [Value.small(10), Value.small(300)]) == :int(289)
}

test "a function that goes to another realm is called there, and comes back as itself" {
  var machine = new_machine()
  program = compiler.compile([
    define("same", ["x"], [give(name("x"))]),
    define("main", ["other"], [give(name("other").call([name("main")]).equals(name("main")))]),
  ])

  realms = [machine.load(program), machine.load(program)]
  main = machine.global(realms[0], "main") else panic("it is defined")
  same = machine.global(realms[1], "same") else panic("it is defined")
  expect machine.plain_result(main, [same]) == :bool(true)
  machine.heap.disconnect(realms[1])
  expect machine.plain_result(main, [same]) fails :disconnected
}

test "a view of a function uses its captures, and gives or throws a view" {
  var machine = new_machine()
  cart = name("cart")
  ending = each(give(cart), throw(cart), evaluate(name("raise").call([cart])))
  realm = machine.load(compiler.compile([
    define("raise", ["x"], [throw(name("x"))]),
    define("make", [], [let("cart", list([])), give(closure([], [cart.push(nil()), ending]))]),
    define("relay", ["f"], [give(name("f").call([]))]),
  ]))

  // It is called by the host, or by its own realm.
  view = machine.result_of(machine.definition(realm, "make"), []).read_only()
  progress = if each(true, false) {
    machine.call(view, [])
  } else {
    machine.call(machine.definition(realm, "relay"), [view])
  }

  expect progress is :ended(:returned(got) | :threw(got))
    and got.is_view()
    and machine.heap.size(host, got) == 1
}

test "records and lists are built, changed and read" {
  main = define(
    "main",
    [],
    [
      variable("cart", record([("lines", list([int(3), int(4)])), ("fee", int(100))])),
      name("cart").get("lines").push(int(5)),
      name("cart").get("lines").set_item(int(0), int(20)),

      // The new record reads the variable that it replaces.
      assign("cart", record([("fee", int(1000)), ("old", name("cart"))])),
      let("lines", name("cart").get("old").get("lines")),
      name("cart").set("sum", name("lines").item(int(0)).plus(name("lines").size())),
      give(name("cart").get("sum").plus(name("cart").get("fee"))),
    ],
  )

  expect run_main([main]) == :int(1023)
}

test "one instruction reads records whose fields are in different places" {
  fee_of = define("fee_of", ["x"], [give(name("x").get("fee"))])
  first = name("fee_of").call([record([("tax", int(1)), ("fee", int(20))])])
  second = name("fee_of").call([record([("fee", int(300)), ("tax", int(4))])])
  expect run_main([fee_of, define("main", [], [give(first.plus(second))])]) == :int(320)
}

test "a literal can have more values than there are registers" {
  expect value_of(list(List.filled_by(1000, n => int(n))).item(int(999))) == :int(999)
  expect value_of(record(List.filled_by(1000, n => ("f{n}", int(n)))).get("f999")) == :int(999)
}

test "a literal needs only two registers" {
  last = record([("a", int(1)), ("b", int(2)), ("c", int(3))]).get("c")
  expect run_main([define("main", [], List.filled(253, let("m", nil())) + [give(last)])]) == :int(3)
}

test "texts are joined with texts and numbers" {
  expect value_of(text("no. ").joined(int(-7)).equals(text("no. -7"))) == :bool(true)
  expect value_of(text("é").size()) == :int(2)
  expect value_of(text("a").joined(nil())) fails Fault.wrong_type
}

test "programs that number their fields differently agree on them once loaded" {
  var machine = new_machine()
  make = define("main", [], [give(record([("tax", int(1)), ("fee", int(2))]))])
  read = define("main", ["x"], [give(name("x").get("fee"))])
  mains = [make, read].map(main => {
    machine.global(machine.load(compiler.compile([main])), "main") else panic("it is defined")
  })

  expect machine.plain_result(mains[1], [machine.result_of(mains[0], [])]) == :int(2)
}

test "each closure keeps its own values, even from two functions out" {
  adder = define(
    "adder",
    ["a"],
    [
      let("b", name("a").times(int(10))),
      give(closure(["c"], [give(closure([], [give(name("c").minus(name("b")).plus(name("a")))]))])),
    ],
  )

  main = define(
    "main",
    [],
    [
      let("one", name("adder").call([int(1)]).call([int(1000)])),
      let("two", name("adder").call([int(2)]).call([int(50_000)])),
      give(name("one").call([]).plus(name("two").call([]))),
    ],
  )

  expect run_main([adder, main]) == :int(991 + 49_982)
}

test "an error goes to the nearest attempt that is still running" {
  fail_with = define("fail_with", ["n"], [throw(name("n"))])
  main = define(
    "main",
    [],
    [
      variable("n", int(1)),
      attempt(
        [
          attempt([assign("n", name("fail_with").call([int(20)]))], "e", [
            throw(name("e").plus(name("n"))),
          ]),
        ],
        "e",
        [assign("n", name("e"))],
      ),
      attempt([], "e", [give(nil())]),
      give(name("n")),
    ],
  )

  expect run_main([fail_with, main]) == :int(21)
}

test "a closure isn't covered by the attempt that made it" {
  make = define("make", [], [attempt([give(closure([], [give(nil().size())]))], "e", [])])
  main = define("main", [], [give(name("make").call([]).call([]))])
  expect run_main([make, main]) fails Fault.wrong_type
}

test "endless recursion can be caught" {
  sink = define("sink", [], [give(name("sink").call([]))])
  main = define("main", [], [attempt([give(name("sink").call([]))], "e", [give(name("e"))])])
  expect run_main([sink, main]) == :fault(:too_deep)
}

test "the scout foresees each read of a large list, wherever the program keeps its index" {
  (state, place) = (name("state"), each("variable", "global", "field"))
  seed = if place == "field" { state.get("seed") } else { name(place) }
  following = name("shuffle").call([seed])
  start = [
    let("state", record([("seed", int(1))])),
    variable("variable", int(1)),
    assign("global", int(1)),
    let("find", closure(["at"], [give(name("items").item(name("at")))])),
    variable("sum", int(0)),
  ]

  pass = [
    if place == "field" { state.set("seed", following) } else { assign(place, following) },
    assign("sum", name("sum").plus(name("find").call([seed]).item(int(0)))),
  ]

  main = define("main", ["items"], start + counting(int(20), pass) + [give(name("sum"))])
  shuffle = define("shuffle", ["n"], [give(name("n").times(int(75)).remainder(int(65_537)))])
  var machine = new_machine()
  realm = machine.load(compiler.compile([global("global"), shuffle, main]))
  boxes = List.filled_by(65_537, n => machine.heap.new_list(host, [Value.small(n)]))
  _ = machine.handles.hold(machine.heap.new_list(host, boxes))
  machine.collect(:all)
  var items = nil_value
  machine.handles.each_held(held => { items = held })

  var indexes: List<Int> = [75]
  for at in 0..19 { indexes.push(indexes[at] * 75 % 65_537) }
  function = machine.global(realm, "main") else panic("it is defined")
  expect machine.plain_result(function, [each(items, items.read_only())]) == :int(indexes.sum())
  expect machine.forecast.expected() == indexes.map(at => items.place() + contents_offset + at)
}

// Each way for a function to skip these statements, if the condition is false.
fn ways_to_skip(condition: Expr, skipped: [Statement]) -> List<List<Statement>> {
  [
    [when(condition, skipped)],
    [when(condition.negated(), [], skipped)],
    [when(condition.negated(), [give(nil())])] + skipped,
    [repeat_while(condition, skipped)],
  ]
}

test "the scout stays out of code that never runs, whatever skips it" {
  (items, i, box) = (name("items"), name("i"), name("box"))
  price = box.item(int(0))
  condition = each(
    price.is_less_than(int(1)),
    price.times(int(2)).is_less_than(int(1)),
    int(1).is_greater_than(price),
    price.equals(int(5)).negated(),
    int(5).equals(price).negated(),
    box.item(int(1)),
  )

  // A scout that went there would expect this read too.
  check =
    define("check", ["items", "box"], each(ways_to_skip(condition, [evaluate(items.item(int(1)))])))
  item = items.item(i.times(int(3000)).remainder(items.size()))
  main = define("main", ["items"], counting(int(20), [evaluate(name("check").call([items, item]))]))

  var machine =
    Machine(Limits { max_call_depth: 5 }, Pace { growth_percent: 0, min_bytes: 1 << 40 })
  function = machine.definition(machine.load(compiler.compile([check, main])), "main")
  product = machine.heap.new_list(host, [Value.small(5), Value.bool(false)])
  few = machine.heap.new_list(host, List.filled(2, product))
  many = machine.heap.new_list(host, List.filled(forecast.large_list, product))
  for products in [few, many] { _ = machine.result_of(function, [products]) }
  expect machine.forecast.expected()
    == List.filled_by(20, at => many.place() + contents_offset + at * 3000)
}

// ---- Garbage

// Sets up what `call` would, for a test that then runs the instructions itself.
fn Machine.begin_call(edit self, function: Value, arguments: [Value]) -> Frame {
  @stack[..1 + arguments.size].copy_from([function] + arguments)
  @code.items[host_calls] = host_call(u8(arguments.size))
  @host_frame(host_calls)
}

// Returns the most memory that was in use after any instruction of the call.
fn Machine.peak_bytes(edit self, function: Value, arguments: [Value]) -> Int {
  var frame = @begin_call(function, arguments), peak = 0
  loop {
    peak = max(peak, @heap.bytes_used())
    stop = @step(edit frame) catch fault {
      frame = @recover(frame, fault)
      continue
    }

    if stop is not none { return peak }
  }
}

// Each way for main(n, long) to allocate.
fn ways_to_make_garbage() -> List<Statement> {
  (n, long) = (name("n"), name("long"))
  values = [
    long.joined(n),
    name("doubled").call([long]),
    list([n, long.joined(n).joined(long)]),
    list([n]),
    list(List.filled(20, n)),
    record([("a", n)]),
    record(List.filled_by(20, at => ("f{at}", n))),
    closure([], [give(n)]),
    int(Int.max_value()).minus(n),
  ]

  values.map(value => evaluate(value)) + [list([n]).push(n), record([]).set("a", n)]
}

// Each body for main(n, long) that runs the statement n times, given that n is this.
fn ways_to_repeat(statement: Statement, times: Size) -> List<List<Statement>> {
  n = name("n")
  again = evaluate(name("main").call([n.minus(int(1)), name("long")]))
  returns = when(n.equals(int(0)), [give(nil())])
  throws = when(n.equals(int(0)), [throw(nil())])
  [
    List.filled(times, statement),
    counting(n, [statement]),
    [returns, statement, again],
    [returns, again, statement],
    [throws, attempt([again], "e", [statement, throw(name("e"))])],
    [throws, attempt([again], "e", [statement, evaluate(nil().size())])],
  ]
}

test "however a mini app makes garbage and goes on, the garbage never piles up" {
  (times, allowance) = (3000, 5000)
  main = define("main", ["n", "long"], each(ways_to_repeat(each(ways_to_make_garbage()), times)))
  doubled = define("doubled", ["x"], [give(name("x").joined(name("x")))])
  pace = Pace { growth_percent: 0, min_bytes: allowance }
  var machine = Machine(Limits { max_call_depth: 2 * times }, pace)
  realm = machine.load(compiler.compile([main, doubled]))
  arguments = [Value.small(times), machine.heap.new_text("x".repeat(1000))]

  // It may go over by a text or two, and by twice what the function's own code takes.
  limit = 3 * machine.heap.bytes_used() + 2 * allowance
  expect machine.peak_bytes(machine.definition(realm, "main"), arguments) <= limit
}

// ---- Random programs, an instruction at a time. This checks what the proofs take for granted.

fn Machine.cell_of(self, object: Value, offset: Int) -> Value {
  Value(@heap.narrow_cells()[object.place() + offset])
}

fn Machine.expect_can_hold(self, holder: RealmId, value: Value) {
  expect value != membrane.no_value
  if not value.is_object() { return }
  expect @cell_of(value, 0).is_small() and @cell_of(value, layout.owner_offset).is_small()
  expect value.is_view() or value.is_local() == (@heap.owner(value.place()) == holder)
}

// The registers whose values an instruction gives to the heap, or to another realm.
fn shared_registers(instruction: Instruction) -> List<Int> {
  var registers = List<Int>()
  match instruction {
    :make_record(_, sources, _) | :make_list(_, sources) =>
      sources.each((_, from) => registers.push(from))
    :get_field(_, a, _, _) | :size(_, a) | :give(a) | :throw(a) => registers = [a]
    :fill(a, b, _) | :set_field(a, b, _, _) | :get_item(_, a, b) | :push(a, b) => registers = [a, b]
    :read_only(_, a) | :is_read_only(_, a) | :writable(_, a) => registers = [a]
    :remove_item(_, a, b) => registers = [a, b]
    :set_item(a, b, c) => registers = [a, b, c]
    :get_captured(_, _) => registers = [0]
    :call(call) | :call_known(call, _) => {
      if instruction is :call(_) { registers.push(call.function) }
      call.each_argument((to, from) => {
        expect not call.window <= from < call.window + to
        registers.push(from)
      })
    }
    else => {}
  }

  registers
}

fn can_take_memory(instruction: Instruction) -> Bool {
  match instruction {
    :load_large(_, _) | :add(_, _, _) | :subtract(_, _, _) | :multiply(_, _, _) => true
    :divide(_, _, _) | :remainder(_, _, _) | :add_int(_, _, _) | :multiply_int(_, _, _) => true
    :divide_int(_, _, _, _, _) | :join(_, _, _) | :new_function(_, _, _, _) => true
    :count(_, _, _, _) | :count_to_int(_, _, _, _) | :count_to_size(_, _, _, _) => true
    :make_record(_, _, _) | :make_list(_, _) | :new_record(_, _) | :new_list(_, _) => true
    :fill(_, _, _) | :set_field(_, _, _, _) | :set_item(_, _, _) | :push(_, _) => true
    :remove_item(_, _, _) => true
    else => false
  }
}

fn Machine.expect_fair_instruction(self, frame: Frame) {
  (instruction, window) = (@code.items[frame.next], @stack[frame.base..])
  App { code, globals, .. } = @apps[u32(frame.realm)]
  expect code.start <= frame.next < code.start + code.size
  for register in shared_registers(instruction) { @expect_can_hold(frame.realm, window[register]) }
  if can_take_memory(instruction) {
    Usage { count, unwritten } = @apps[u32(frame.realm)].usage(frame.next)
    for register in 0..count {
      if not unwritten.has(u8(register)) { @expect_can_hold(frame.realm, window[register]) }
    }
  }

  match instruction {
    :get_global(_, index) | :set_global(index, _) =>
      expect globals.start <= index < globals.start + globals.size
    :get_captured(_, index) =>
      expect window[0].is_local() and index < layout.capture_count(@cell_of(window[0], 0))
    :fill(object, _, offset) => expect window[object].is_local() and offset >= contents_offset
    :repeat(_, used) | :may_collect(used) => @expect_fair_roots(frame, used)
    :call(call) | :call_known(call, _) => @expect_fair_roots(frame, call.window)
    else => {}
  }
}

fn Machine.expect_fair_roots(self, frame: Frame, used: Size) {
  for Root { holder, value } in @roots(frame, used) { @expect_can_hold(holder, value) }
}

// The cells in use end where a new object would start.
fn cells_in_use(take heap: Heap) -> List<i32> {
  top = heap.blank_list(host, 0).place()
  heap.narrow_cells()[..top]
}

// Runs the quick loop in a copy, has the interpreter catch up, and expects the same state in both.
fn Machine.follow_quick_loop(edit self, edit frame: Frame) {
  var quick = copy self, end = copy frame, unwritten = List<Int>()
  quick.run_quickly(edit end)
  while (frame, @depth, @steps_left) != (end, quick.depth, quick.steps_left) {
    expect @steps_left >= quick.steps_left
    @expect_fair_instruction(frame)

    // The quick loop doesn't store the size that a loop counts to, which is only read by its test.
    if @code.items[frame.next] is :count_to_size(_, _, _, body)
        and @code.items[body - 2] is :size(register, _) {
      unwritten.push(frame.base + register)
    }

    expect @step(edit frame) is none
  }

  for at in unwritten { quick.stack[at] = @stack[at] }
  expect @stack == quick.stack and @globals.items == quick.globals.items
  expect @callers[..@depth] == quick.callers[..@depth]
  expect cells_in_use(@heap) == cells_in_use(quick.heap)
}

// Does what `call` does, for a function that calls no host function.
fn Machine.audited_call(edit self, function: Value, arguments: [Value]) {
  var frame = @begin_call(function, arguments)
  most = max(@limits.max_bytes else Int.max_value(), @heap.bytes_used())
  loop {
    if @heap.allows_shortcuts() { @follow_quick_loop(edit frame) }
    expect @heap.bytes_used() <= most
    @expect_fair_instruction(frame)
    bytes = @heap.bytes_used()
    stop = @step(edit frame) catch fault {
      if fault == :out_of_memory {
        expect can_take_memory(@code.items[frame.next - 1]) and @heap.bytes_used() == bytes
      }

      frame = @recover(frame, fault)
      continue
    }

    expect @heap.bytes_used() <= most
    if stop is not none { return @expect_can_hold(host, @stack[0]) }
  }
}

fn Machine.definition(self, realm: RealmId, title: Str) -> Value {
  @global(realm, title) else panic("the program defines it")
}

fn Machine.start_random_program(edit self, seed: Int, features: Features = Features {}) -> RealmId {
  realm = @load(compiler.compile(random_program(seed, :reused, features)))
  inner = @heap.new_record(host, [])
  values = [Value.small(3), inner, @heap.new_list(host, [inner]), @definition(realm, "<first>")]
  for kind in Kind.all {
    var hint = bytecode.Hint {}
    key = @symbol(kind.name)
    @heap.set(host, inner, key, edit hint, values[Int(kind)])
  }

  @audited_call(@definition(realm, "start"), [inner])
  realm
}

fn Machine.audit_random_calls(edit self, take realms: List<RealmId>, edit rng: random.Rng) {
  for round in 0..20 {
    if round == 12 { @heap.disconnect(realms.remove(0)) }
    titles: List<Text> = [function_names[rng.below(3)], "<record>", function_names[rng.below(3)]]
    values = titles.map(title => @definition(realms[rng.below(realms.size)], title))
    @audited_call(values[0], values[1..])
  }
}

test "a realm only runs its own code on values that it can hold, and the quick loop agrees" {
  set_time_limit(120s)

  var rng = random.new(each(0..300))
  features = each(
    Features {},
    Features { has_views: true },
    Features { has_views: true, has_removals: true },
  )
  pace = Pace { growth_percent: [u16(0), 5][rng.below(2)], min_bytes: 0 }
  var machine = Machine(Limits { max_call_depth: 5 }, pace)
  realms = List.filled_by(4, _ => machine.start_random_program(rng.below(1 << 40), features))
  machine.audit_random_calls(realms, edit rng)
}

test "no instruction takes memory past the limit, and one that is refused takes none" {
  set_time_limit(120s)

  var rng = random.new(each(300..500))
  pace = Pace { growth_percent: 5, min_bytes: [0, 1 << 40][rng.below(2)] }
  seeds = List.filled_by(4, _ => rng.below(1 << 40))
  var trial = Machine(Limits { max_call_depth: 5 }, pace)
  for seed in seeds { _ = trial.start_random_program(seed) }

  max_bytes = trial.heap.bytes_used() + rng.below([100, 3000][rng.below(2)])
  var machine = Machine(Limits { max_call_depth: 5, max_bytes }, pace)
  realms = seeds.map(seed => machine.start_random_program(seed))
  machine.audit_random_calls(realms, edit rng)
}
