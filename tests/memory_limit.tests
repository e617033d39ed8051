import membranes { HostValue, Options, Program, Realm, Runtime }
import membranes/syntax { Expr, Statement, assign, bool, define, give, int, name, repeat_while }
import membranes/syntax { attempt, closure, evaluate, fault, let, list, record, text, variable }
import ./apps { fill_memory }

const max_memory = 16_000_000

fn add_one(title: Str) -> Statement { assign(title, name(title).plus(int(1))) }

// Runs the body with `i` from 0 up to the limit.
fn counting(limit: Expr, body: [Statement]) -> List<Statement> {
  [variable("i", int(0)), repeat_while(name("i").is_less_than(limit), body + [add_one("i")])]
}

fn hog_program() -> Program {
  doubling = counting(name("k"), [assign("x", name("x").joined(name("x")))])
  Program([
    define("double", ["k"], [variable("x", text("x"))] + doubling + [give(name("x").size())]),
    define("flood", ["list", "x"], counting(int(max_memory), [name("list").push(name("x"))])),
  ])
}

fn with_hog(options: Options = Options { max_memory }) -> (Runtime, Realm) {
  var runtime = Runtime(options)
  hog = runtime.load("hog", hog_program())
  (runtime, hog)
}

test "a text can't be doubled past the limit, and a smaller one can be made afterwards" {
  var (runtime, hog) = with_hog()
  expect runtime.invoke(hog, "double", [:int(each(28, 30))]) fails :fault(:out_of_memory)
  expect runtime.memory_used() <= max_memory
  expect runtime.invoke(hog, "double", [:int(20)]) == :int(1_048_576)
}

test "a mini app can't grow the host's list past the limit, but the host can" {
  var (runtime, hog) = with_hog()
  items = runtime.new_list([])
  expect runtime.invoke(hog, "flood", [items, :int(1)]) fails :fault(:out_of_memory)
  expect runtime.memory_used() <= max_memory
  size = runtime.size(items)
  runtime.push(items, :int(2))
  expect runtime.item(items, size) == :int(2)
}

// A number that doesn't fit in a cell, and one that doesn't fit in a value.
const wide = 1 << 40
const large = Int.max_value()

// Each kind of statement that takes memory. `x` is a record with a field a, and `xs` is a list.
fn ways_to_take_memory() -> List<Statement> {
  (x, xs, n) = (name("x"), name("xs"), name("n"))
  values = [
    text("no. ").joined(n),
    text("x".repeat(300)).joined(n),
    int(large),
    int(1 << 61).times(int(2)),
    list([]),
    list([n, xs]),
    list(List.filled(20, n)),
    record([("a", n)]),
    record(List.filled_by(20, at => ("f{at}", n))),
    closure([], [give(n)]),
  ]

  values.map(value => x.set("a", value))
    + [x.set("a", int(wide)), x.set("b", n), xs.set_item(int(0), int(wide)), xs.push(n)]
}

test "however a mini app takes memory, and wherever the limit falls, it stays within it" {
  set_time_limit(120s)

  (rows, count) = (name("rows"), 400)
  body = [
    let("x", rows.item(name("i")).item(int(0))),
    let("xs", rows.item(name("i"))),
    each(ways_to_take_memory()),
  ]

  program = Program([
    define("prepare", ["rows"], counting(int(count), [rows.push(list([record([("a", int(0))])]))])),
    define("use", ["rows", "n"], counting(int(count), body)),
  ])

  (limit, room) = (100_000, each(0, 4, 12, 100, 2048, 2100, 3000))
  var runtime = Runtime(Options { max_memory: limit })
  (shop, shared) = (runtime.load("shop", program), runtime.new_list([]))
  _ = runtime.invoke(each(shop, runtime.load("wallet", program)), "prepare", [shared])
  runtime.collect()
  _ = fill_memory(edit runtime, limit - room)
  expect runtime.invoke(shop, "use", [shared, :int(each(1, wide))]) fails :fault(:out_of_memory)
  expect runtime.memory_used() <= limit
}
