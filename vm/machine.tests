// Tests that the machine gives the collector its chances. The helpers that come first also serve
// the tests of its parts: interpreter.tests, quick_loop.tests and scouting.tests.
import ../syntax { Statement, attempt, closure, define, evaluate, give, int, list, name, nil }
import ../syntax { record, throw, when }
import ../tests/helpers { counting }
import ./compiler

// A result that isn't an object or a text.
type Plain = nil | bool(Bool) | int(Int) | fault(Fault)

fn Machine.plain_result(edit self, function: Value, arguments: [Value]) -> Plain fails Fault {
  result = @result_of(function, arguments)
  if @heap.to_number(result) is some(n) { return :int(n) }
  if result.to_fault() is some(fault) { return :fault(fault) }
  if result == nil_value { return :nil }
  :bool(
    [false, true].first_where(truth => result == Value.bool(truth)) else panic("it isn't plain")
  )
}

// It collects at every chance, so that a value which the collector misses is soon noticed.
fn new_machine() -> Machine {
  Machine(Limits { max_call_depth: 100 }, Pace { growth_percent: 0, min_bytes: 0 })
}

// For calls that throw nothing but faults.
fn Machine.result_of(edit self, function: Value, arguments: [Value]) -> Value fails Fault {
  match @call(function, arguments) {
    :ended(:returned(result)) => result
    :ended(:threw(error)) if error.to_fault() is some(fault) => fail fault
    else => panic("the call ended in another way")
  }
}

fn Machine.definition(self, realm: RealmId, title: Str) -> Value {
  @global(realm, title) else panic("the program defines it")
}

// Sets up what `call` would, for a test that then runs the instructions itself.
fn Machine.begin_call(edit self, function: Value, arguments: [Value]) -> Frame {
  @stack[..1 + arguments.size].copy_from([function] + arguments)
  @code.items[host_calls] = host_call(u8(arguments.size))
  @host_frame(host_calls)
}

// ---- Garbage

// Returns the most memory that was in use after any instruction of the call.
fn Machine.peak_bytes(edit self, function: Value, arguments: [Value]) -> Int {
  var frame = @begin_call(function, arguments), peak = 0
  loop {
    peak = max(peak, @heap.bytes_used())
    stop = @step(edit frame) catch fault {
      frame = @recover(frame, fault)
      continue
    }

    if stop is not none { return peak }
  }
}

// Each way for main(n, long) to allocate.
fn ways_to_make_garbage() -> List<Statement> {
  (n, long) = (name("n"), name("long"))
  values = [
    long.joined(n),
    name("doubled").call([long]),
    list([n, long.joined(n).joined(long)]),
    list([n]),
    list(List.filled(20, n)),
    record([("a", n)]),
    record(List.filled_by(20, at => ("f{at}", n))),
    closure([], [give(n)]),
    int(Int.max_value()).minus(n),
  ]

  values.map(value => evaluate(value)) + [list([n]).push(n), record([]).set("a", n)]
}

// Each body for main(n, long) that runs the statement n times, given that n is this.
fn ways_to_repeat(statement: Statement, times: Size) -> List<List<Statement>> {
  n = name("n")
  again = evaluate(name("main").call([n.minus(int(1)), name("long")]))
  returns = when(n.equals(int(0)), [give(nil())])
  throws = when(n.equals(int(0)), [throw(nil())])
  [
    List.filled(times, statement),
    counting(n, [statement]),
    [returns, statement, again],
    [returns, again, statement],
    [throws, attempt([again], "e", [statement, throw(name("e"))])],
    [throws, attempt([again], "e", [statement, evaluate(nil().size())])],
  ]
}

test "however a mini app makes garbage and goes on, the garbage never piles up" {
  (times, allowance) = (3000, 5000)
  main = define("main", ["n", "long"], each(ways_to_repeat(each(ways_to_make_garbage()), times)))
  doubled = define("doubled", ["x"], [give(name("x").joined(name("x")))])
  pace = Pace { growth_percent: 0, min_bytes: allowance }
  var machine = Machine(Limits { max_call_depth: 2 * times }, pace)
  realm = machine.load(compiler.compile([main, doubled]))
  arguments = [Value.small(times), machine.heap.new_text("x".repeat(1000))]

  // It may go over by a text or two, and by twice what the function's own code takes.
  limit = 3 * machine.heap.bytes_used() + 2 * allowance
  expect machine.peak_bytes(machine.definition(realm, "main"), arguments) <= limit
}
