// What each part of the language does.
import ../syntax { Definition, Expr, assign, attempt, bool, closure, define, evaluate, give }
import ../syntax { global, int, let, list, name, nil, record, repeat_while, text, throw, variable }
import ../syntax { when }
import ./compiler

// Loads a program, and calls its function main.
fn run_main(definitions: [Definition], arguments: [Value] = []) -> Plain {
  var machine = new_machine()
  realm = machine.load(compiler.compile(definitions))
  machine.plain_result(
    machine.global(realm, "main") else panic("the program has a main"),
    arguments,
  )
}

fn value_of(expr: Expr) -> Plain { run_main([define("main", [], [give(expr)])]) }

test "a loop adds up its numbers in a global" {
  main = define(
    "main",
    ["n"],
    [
      assign("total", int(0)),
      variable("i", name("n")),
      repeat_while(name("i").is_greater_than(int(0)), [
        assign("total", name("total").plus(name("i"))),
        assign("i", name("i").minus(int(1))),
      ]),
      give(name("total")),
    ],
  )

  expect run_main([global("total"), main], [Value.small(100)]) == :int(5050)
}

test "a function calls itself, as deep as the limit allows" {
  main = define(
    "main",
    ["n"],
    [
      when(
        name("n").equals(int(0)),
        [give(int(0))],
        [give(name("main").call([name("n").minus(int(1))]).plus(int(2)))],
      ),
    ],
  )

  expect run_main([main], [Value.small(99)]) == :int(198)
  expect run_main([main], [Value.small(100)]) fails Fault.too_deep
}

test "arithmetic gives the exact answer or a fault" {
  smallest = int(Int.min_value())
  expect value_of(int(-7).divided_by(int(2))) == :int(-3)
  expect value_of(int(-7).remainder(int(2))) == :int(-1)
  expect value_of(smallest.remainder(int(-1))) == :int(0)
  expect value_of(int(-1).minus(smallest)) == :int(Int.max_value())
  expect value_of(
    each(smallest.divided_by(int(-1)), smallest.times(int(2)), smallest.minus(int(1)))
  ) fails Fault.overflow
  expect value_of(
    each(int(1).divided_by(int(0)), int(1).remainder(int(0)))
  ) fails Fault.division_by_zero
  expect value_of(int(1).plus(nil())) fails Fault.wrong_type
}

test "arithmetic is exact at the edges of each way to keep a number" {
  edges = [0, 30, 31, 32, 62].flat_map(bits => List.filled_by(3, at => (1 << bits) + at - 1))
  numbers = edges + edges.map(n => -n) + [Int.min_value(), Int.max_value()]
  (operator, b) = (each(Operator.all), each(numbers))
  right = each(int(b), int(0).plus(int(b)))
  for a in numbers {
    sum = Expr.arithmetic(operator, int(a), right)
    if b == 0 and operator is :divided_by | :remainder {
      expect value_of(sum) fails Fault.division_by_zero
      continue
    }

    exact = match operator {
      :plus => i128(a) + b
      :minus => i128(a) - b
      :times => i128(a) * b
      :divided_by => i128(a) / b
      :remainder => i128(a) % b
    }

    if Int.of(exact) is some(n) {
      expect value_of(sum) == :int(n)
    } else {
      expect value_of(sum) fails Fault.overflow
    }

    expect value_of(int(a).is_less_than(right)) == :bool(a < b)
    expect value_of(int(a).is_greater_than(right)) == :bool(a > b)
    expect value_of(int(a).equals(right)) == :bool(a == b)
  }
}

test "conditions are combined, and stop as soon as they are settled" (a: Bool, b: Bool) {
  expect value_of(bool(a).and_also(bool(b))) == :bool(a and b)
  expect value_of(bool(a).or_else(bool(b).negated())) == :bool(a or not b)
  expect value_of(bool(a).or_else(bool(b)).negated()) == :bool(not (a or b))
  expect value_of(bool(false).and_also(nil())) == :bool(false)
  expect value_of(bool(true).and_also(nil())) fails Fault.wrong_type
}

test "a call needs a function and the right number of arguments" {
  expect value_of(int(1).call([])) fails Fault.wrong_type
  expect value_of(name("main").call([nil()])) fails Fault.wrong_argument_count
  expect run_main([define("main", [], [])]) == :nil
}

test "a short function sees its own names, and not its caller's" {
  less_fee = define("less_fee", ["a", "b"], [give(name("a").minus(name("b")).minus(name("fee")))])
  call = name("less_fee").call([name("b"), name("a")])
  main = define(
    "main",
    ["a", "b"],
    [
      assign("fee", int(1)),
      let("fee", int(50)),
      give(each(call, closure([], [give(call)]).call([]))),
    ],
  )

  expect run_main([global("fee"), less_fee, main], [Value.small(10), Value.small(300)]) == :int(289)
}

test "a function that goes to another realm is called there, and comes back as itself" {
  var machine = new_machine()
  program = compiler.compile([
    define("same", ["x"], [give(name("x"))]),
    define("main", ["other"], [give(name("other").call([name("main")]).equals(name("main")))]),
  ])

  realms = [machine.load(program), machine.load(program)]
  main = machine.global(realms[0], "main") else panic("it is defined")
  same = machine.global(realms[1], "same") else panic("it is defined")
  expect machine.plain_result(main, [same]) == :bool(true)
  machine.heap.disconnect(realms[1])
  expect machine.plain_result(main, [same]) fails :disconnected
}

test "a view of a function uses its captures, and gives or throws a view" {
  var machine = new_machine()
  cart = name("cart")
  ending = each(give(cart), throw(cart), evaluate(name("raise").call([cart])))
  realm = machine.load(compiler.compile([
    define("raise", ["x"], [throw(name("x"))]),
    define("make", [], [let("cart", list([])), give(closure([], [cart.push(nil()), ending]))]),
    define("relay", ["f"], [give(name("f").call([]))]),
  ]))

  // It is called by the host, or by its own realm.
  view = machine.result_of(machine.definition(realm, "make"), []).read_only()
  progress = if each(true, false) {
    machine.call(view, [])
  } else {
    machine.call(machine.definition(realm, "relay"), [view])
  }

  expect progress is :ended(:returned(got) | :threw(got))
    and got.is_view()
    and machine.heap.size(host, got) == 1
}

test "records and lists are built, changed and read" {
  main = define(
    "main",
    [],
    [
      variable("cart", record([("lines", list([int(3), int(4)])), ("fee", int(100))])),
      name("cart").get("lines").push(int(5)),
      name("cart").get("lines").set_item(int(0), int(20)),

      // The new record reads the variable that it replaces.
      assign("cart", record([("fee", int(1000)), ("old", name("cart"))])),
      let("lines", name("cart").get("old").get("lines")),
      name("cart").set("sum", name("lines").item(int(0)).plus(name("lines").size())),
      give(name("cart").get("sum").plus(name("cart").get("fee"))),
    ],
  )

  expect run_main([main]) == :int(1023)
}

test "one instruction reads records whose fields are in different places" {
  fee_of = define("fee_of", ["x"], [give(name("x").get("fee"))])
  first = name("fee_of").call([record([("tax", int(1)), ("fee", int(20))])])
  second = name("fee_of").call([record([("fee", int(300)), ("tax", int(4))])])
  expect run_main([fee_of, define("main", [], [give(first.plus(second))])]) == :int(320)
}

test "a literal can have more values than there are registers" {
  expect value_of(list(List.filled_by(1000, n => int(n))).item(int(999))) == :int(999)
  expect value_of(record(List.filled_by(1000, n => ("f{n}", int(n)))).get("f999")) == :int(999)
}

test "a literal needs only two registers" {
  last = record([("a", int(1)), ("b", int(2)), ("c", int(3))]).get("c")
  expect run_main([define("main", [], List.filled(253, let("m", nil())) + [give(last)])]) == :int(3)
}

test "texts are joined with texts and numbers" {
  expect value_of(text("no. ").joined(int(-7)).equals(text("no. -7"))) == :bool(true)
  expect value_of(text("é").size()) == :int(2)
  expect value_of(text("a").joined(nil())) fails Fault.wrong_type
}

test "programs that number their fields differently agree on them once loaded" {
  var machine = new_machine()
  make = define("main", [], [give(record([("tax", int(1)), ("fee", int(2))]))])
  read = define("main", ["x"], [give(name("x").get("fee"))])
  mains = [make, read].map(main => {
    machine.global(machine.load(compiler.compile([main])), "main") else panic("it is defined")
  })

  expect machine.plain_result(mains[1], [machine.result_of(mains[0], [])]) == :int(2)
}

test "each closure keeps its own values, even from two functions out" {
  adder = define(
    "adder",
    ["a"],
    [
      let("b", name("a").times(int(10))),
      give(closure(["c"], [give(closure([], [give(name("c").minus(name("b")).plus(name("a")))]))])),
    ],
  )

  main = define(
    "main",
    [],
    [
      let("one", name("adder").call([int(1)]).call([int(1000)])),
      let("two", name("adder").call([int(2)]).call([int(50_000)])),
      give(name("one").call([]).plus(name("two").call([]))),
    ],
  )

  expect run_main([adder, main]) == :int(991 + 49_982)
}

test "an error goes to the nearest attempt that is still running" {
  fail_with = define("fail_with", ["n"], [throw(name("n"))])
  main = define(
    "main",
    [],
    [
      variable("n", int(1)),
      attempt(
        [
          attempt([assign("n", name("fail_with").call([int(20)]))], "e", [
            throw(name("e").plus(name("n"))),
          ]),
        ],
        "e",
        [assign("n", name("e"))],
      ),
      attempt([], "e", [give(nil())]),
      give(name("n")),
    ],
  )

  expect run_main([fail_with, main]) == :int(21)
}

test "a closure isn't covered by the attempt that made it" {
  make = define("make", [], [attempt([give(closure([], [give(nil().size())]))], "e", [])])
  main = define("main", [], [give(name("make").call([]).call([]))])
  expect run_main([make, main]) fails Fault.wrong_type
}

test "endless recursion can be caught" {
  sink = define("sink", [], [give(name("sink").call([]))])
  main = define("main", [], [attempt([give(name("sink").call([]))], "e", [give(name("e"))])])
  expect run_main([sink, main]) == :fault(:too_deep)
}
