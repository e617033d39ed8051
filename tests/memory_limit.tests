import membranes { Options, Program, Realm, Runtime }
import membranes/syntax { Expr, Statement, assign, bool, define, give, int, name, repeat_while }
import membranes/syntax { text, variable }

const max_memory = 16_000_000

fn add_one(title: Str) -> Statement { assign(title, name(title).plus(int(1))) }

// Runs the body with `i` from 0 up to the limit.
fn counting(limit: Expr, body: [Statement]) -> List<Statement> {
  [variable("i", int(0)), repeat_while(name("i").is_less_than(limit), body + [add_one("i")])]
}

fn hog_program() -> Program {
  doubling = counting(name("k"), [assign("x", name("x").joined(name("x")))])
  Program([
    define("double", ["k"], [variable("x", text("x"))] + doubling + [give(name("x").size())]),
    define("flood", ["list", "x"], counting(int(max_memory), [name("list").push(name("x"))])),
  ])
}

fn with_hog(options: Options = Options { max_memory }) -> (Runtime, Realm) {
  var runtime = Runtime(options)
  hog = runtime.load("hog", hog_program())
  (runtime, hog)
}

test "a text can't be doubled past the limit, and a smaller one can be made afterwards" {
  var (runtime, hog) = with_hog()
  expect runtime.invoke(hog, "double", [:int(each(28, 30))]) fails :fault(:out_of_memory)
  expect runtime.memory_used() <= max_memory
  expect runtime.invoke(hog, "double", [:int(20)]) == :int(1_048_576)
}

test "a mini app can't grow the host's list past the limit, but the host can" {
  var (runtime, hog) = with_hog()
  items = runtime.new_list([])
  expect runtime.invoke(hog, "flood", [items, :int(1)]) fails :fault(:out_of_memory)
  expect runtime.memory_used() <= max_memory
  size = runtime.size(items)
  runtime.push(items, :int(2))
  expect runtime.item(items, size) == :int(2)
}
