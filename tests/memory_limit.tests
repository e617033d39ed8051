import membranes { Error, HostValue, Options, Program, Realm, Runtime }
import membranes/syntax { Statement, assign, attempt, bool, closure, define, evaluate, give }
import membranes/syntax { global, int, let, list, name, nil, record, repeat_while, text, throw }
import membranes/syntax { variable }
import ./apps { fill_memory }
import ./helpers { add, counting, items_of, wide }

const max_memory = 16_000_000

fn hog_program() -> Program {
  doubling = counting(name("k"), [assign("x", name("x").joined(name("x")))])
  (hoard, pair) = (name("hoard"), record([("a", int(1)), ("b", int(2))]))
  Program([
    global("hoard"),
    global("seen"),
    define(
      "gorge",
      [],
      [
        assign("hoard", list([])),
        variable("count", int(0)),
        attempt([repeat_while(bool(true), [hoard.push(pair), add("count", 1)])], "error", [
          assign("seen", name("error")),
          give(hoard.size().equals(name("count"))),
        ]),
      ],
    ),
    define(
      "persist",
      ["n"],
      [variable("refused", int(0))]
        + counting(name("n"), [attempt([hoard.push(pair)], "error", [add("refused", 1)])])
        + [give(name("refused"))],
    ),

    // Calls f(x) n times, whatever it throws, and then makes far more garbage than there is room
    // for.
    define(
      "pester",
      ["n", "f", "x"],
      counting(name("n"), [attempt([evaluate(name("f").call([name("x")]))], "error", [])])
        + [give(name("churn").call([int(100_000)]))],
    ),
    define("throw", ["x"], [throw(name("x"))]),
    define("relent", ["x"], [assign("hoard", nil()), give(name("x").joined(name("x")).size())]),
    define(
      "gather",
      ["n"],
      [let("xs", list([]))]
        + counting(name("n"), [name("xs").push(name("i"))])
        + [give(name("xs").size())],
    ),
    define("start_over", ["n"], [assign("hoard", nil()), give(name("gather").call([name("n")]))]),
    define("churn", ["n"], counting(name("n"), [evaluate(pair)]) + [give(int(1))]),
    define(
      "update",
      ["x", "xs"],
      [
        name("x").set("a", name("xs")),
        name("xs").push(text("a text")),
        name("xs").set_item(int(0), name("churn").call([int(0)]).plus(int(1))),
        give(name("x").get("a").item(int(0))),
      ],
    ),
    define("double", ["k"], [variable("x", text("x"))] + doubling + [give(name("x").size())]),
    define("flood", ["list", "x"], counting(int(max_memory), [name("list").push(name("x"))])),
  ])
}

fn with_hog(options: Options = Options { max_memory }) -> (Runtime, Realm) {
  var runtime = Runtime(options)
  hog = runtime.load("hog", hog_program())
  (runtime, hog)
}

test "a text can't be doubled past the limit, and a smaller one can be made afterwards" {
  var (runtime, hog) = with_hog()
  expect runtime.invoke(hog, "double", [:int(each(28, 30))]) fails :fault(:out_of_memory)
  expect runtime.memory_used() <= max_memory
  expect runtime.invoke(hog, "double", [:int(20)]) == :int(1_048_576)
}

test "a mini app can't grow the host's list past the limit, but the host can" {
  var (runtime, hog) = with_hog()
  items = runtime.new_list([])
  expect runtime.invoke(hog, "flood", [items, :int(1)]) fails :fault(:out_of_memory)
  expect runtime.memory_used() <= max_memory
  size = runtime.size(items)
  runtime.push(items, :int(2))
  expect runtime.item(items, size) == :int(2)
}

test "a hog can catch its refusal, and its memory is free as soon as it is disconnected" {
  var (runtime, hog) = with_hog(Options { max_memory, collect_after_bytes: each(1 << 20, 1 << 40) })
  expect runtime.invoke(hog, "gorge", []) == :bool(true)
  expect runtime.global(hog, "seen") == :fault(:out_of_memory)
  expect max_memory / 2 <= runtime.memory_used() <= max_memory

  other = runtime.load("other", hog_program())
  runtime.disconnect(hog)
  expect runtime.invoke(other, "gather", [:int(100_000)]) == :int(100_000)
}

test "what a mini app lets go of is free for its very next operation" {
  var (runtime, hog) = with_hog(Options { max_memory, collect_after_bytes: 1 << 40 })
  _ = runtime.invoke(hog, "gorge", [])
  expect runtime.invoke(hog, "relent", [:text("x".repeat(2_600_000))]) == :int(5_200_000)
}

test "garbage isn't held against a mini app, whatever the options for collecting say" {
  var (runtime, hog) = with_hog(Options { max_memory, collect_after_bytes: 1_000_000_000 })
  expect runtime.invoke(hog, "churn", [:int(5_000_000)]) == :int(1)
  expect runtime.memory_used() <= max_memory
}

test "a million refusals don't stall the host, and its next call starts afresh" {
  var (runtime, hog) = with_hog()
  expect runtime.invoke(hog, "gorge", []) == :bool(true)
  expect runtime.invoke(hog, "persist", [:int(1_000_000)]) == :int(1_000_000)
  expect runtime.memory_used() <= max_memory
  expect runtime.invoke(hog, "start_over", [:int(100_000)]) == :int(100_000)
}

test "a refusal is quick even if the list that would have to move or be made is long" {
  (items, count, tries) = (name("items"), 500_000, 200_000)
  greed = each(items.push(int(1)), evaluate(list(List.filled(100_000, nil()))))
  body = counting(int(tries), [attempt([greed], "error", [add("refused", 1)])])
  var runtime = Runtime(Options { max_memory })
  hog = runtime.load("hog", Program([
    define("persist", ["items"], [variable("refused", int(0))] + body + [give(name("refused"))]),
  ]))

  // With the larger room, the list's new cells would fit, but not the page for its last item.
  long = runtime.new_list(List.filled(count, HostValue.nil) + [HostValue.int(wide)])
  room = if greed is :push(_, _) { each(0, 4 * count + 1000) } else { 0 }
  _ = fill_memory(edit runtime, max_memory - room)
  expect runtime.invoke(hog, "persist", [long]) == :int(tries)
}

// Only a refusal sets off a collection.
const cramped = Options { max_memory: 100_000, collect_after_bytes: 1 << 40 }

test "garbage is only held against a call after its tenth refusal, whoever was refused" {
  var (runtime, hog) = with_hog(cramped)
  double = runtime.global(each(hog, runtime.load("other", hog_program())), "double")
  for _ in 0..2 {
    expect runtime.invoke(hog, "pester", [:int(9), double, :int(30)]) == :int(1)
    expect runtime.invoke(hog, "pester", [:int(10), double, :int(30)]) fails :fault(:out_of_memory)
  }
}

test "after ten refusals, a list still grows until half of the limit is used, and never past it" {
  (limit, item) = (40_000 + 997 * each(0..40), each(1, wide))
  var (runtime, hog) = with_hog(Options { ..cramped, max_memory: limit })
  (items, pause) = (runtime.new_list([]), runtime.new_function("pause", 0))
  _ = runtime.call(pause, [], (edit inner, _) => {
    for _ in 0..10 {
      expect inner.invoke(hog, "double", [:int(30)]) fails :fault(:out_of_memory)
    }

    inner.collect()
    expect inner.invoke(hog, "flood", [items, :int(item)]) fails :fault(:out_of_memory)
    expect limit / 2 <= inner.memory_used() <= limit
    :nil
  })
}

test "a call that serve makes doesn't start the count of refusals afresh" {
  var (runtime, hog) = with_hog(cramped)
  arguments: List<HostValue> = [:int(10), runtime.new_function("double", 1), :int(30)]
  expect runtime.invoke(hog, "pester", arguments, (edit inner, call) => {
    inner.invoke(hog, call.name, call.arguments)
  }) fails :fault(:out_of_memory)
}

test "a host function's result that doesn't fit is a refusal, but its own throw of the fault isn't" {
  var (runtime, hog) = with_hog(cramped)
  (get, long) = (runtime.new_function("get", 1), HostValue.text("x".repeat(200_000)))
  expect runtime.invoke(hog, "pester", [:int(9), get, :nil], (edit _, _) => long) == :int(1)
  expect runtime.invoke(hog, "pester", [:int(10), get, :nil], (edit _, _) => long) fails :fault(
    :out_of_memory
  )

  expect runtime.invoke(hog, "pester", [:int(20), get, :nil], (edit _, _) => {
    fail Error.fault(:out_of_memory)
  }) == :int(1)
}

test "a mini app that throws the fault itself hasn't been refused" {
  var (runtime, hog) = with_hog(cramped)
  arguments: List<HostValue> = [:int(20), runtime.global(hog, "throw"), :fault(:out_of_memory)]
  expect runtime.invoke(hog, "pester", arguments) == :int(1)
}

test "a list isn't refused until its items take half of the limit" {
  limit = 20_000 + 997 * each(0..60)
  var (runtime, hog) =
    with_hog(Options { max_memory: limit, collect_after_bytes: each(0, 1 << 20) })
  (items, fixed) = (runtime.new_list([]), runtime.memory_used())
  expect runtime.invoke(hog, "flood", [items, :int(1)]) fails :fault(:out_of_memory)
  expect fixed + 4 * runtime.size(items) >= limit / 2 and runtime.memory_used() <= limit
}

test "a mini app is refused, and doesn't crawl on, if collecting leaves hardly any room" {
  var (runtime, hog) = with_hog()
  _ = fill_memory(edit runtime, max_memory - 100)
  expect runtime.invoke(hog, "churn", [:int(5_000_000)]) fails :fault(:out_of_memory)
}

test "above the limit, the host isn't refused, and nor is what needs no memory" {
  var (runtime, hog) = with_hog(Options { max_memory: 0 })
  (cart, lines) = (runtime.new_record([("a", :text("a text"))]), runtime.new_list([]))
  expect runtime.invoke(hog, "update", [cart, lines]) == :int(2)

  runtime.set(cart, "b", runtime.new_function("pay", 0))
  runtime.push(lines, :int(large))
  runtime.set_item(lines, 0, :int(wide))
  before = runtime.memory_used()
  expect runtime.invoke(hog, "churn", [:int(1)]) fails :fault(:out_of_memory)
  expect runtime.memory_used() <= before
}

// A number that doesn't fit in a value.
const large = Int.max_value()

// Each kind of statement that takes memory. `x` is a record with a field a, and `xs` is a list.
fn ways_to_take_memory() -> List<Statement> {
  (x, xs, n) = (name("x"), name("xs"), name("n"))
  values = [
    text("no. ").joined(n),
    text("x".repeat(300)).joined(n),
    int(large),
    int(1 << 61).times(int(2)),
    list([]),
    list([n, xs]),
    list(List.filled(20, n)),
    record([("a", n)]),
    record(List.filled_by(20, at => ("f{at}", n))),
    closure([], [give(n)]),
  ]

  values.map(value => x.set("a", value))
    + [x.set("a", int(wide)), x.set("b", n), xs.set_item(int(0), int(wide)), xs.push(n)]
}

test "however a mini app takes memory, and wherever the limit falls, it stays within it" {
  set_time_limit(120s)

  (rows, count) = (name("rows"), 400)
  body = [
    let("x", rows.item(name("i")).item(int(0))),
    let("xs", rows.item(name("i"))),
    each(ways_to_take_memory()),
  ]

  program = Program([
    define("prepare", ["rows"], counting(int(count), [rows.push(list([record([("a", int(0))])]))])),
    define("use", ["rows", "n"], counting(int(count), body)),
  ])

  (limit, room) = (100_000, each(0, 4, 12, 100, 2048, 2100, 3000))
  var runtime = Runtime(Options { max_memory: limit })
  (shop, shared) = (runtime.load("shop", program), runtime.new_list([]))
  _ = runtime.invoke(each(shop, runtime.load("wallet", program)), "prepare", [shared])
  runtime.collect()
  _ = fill_memory(edit runtime, limit - room)
  expect runtime.invoke(shop, "use", [shared, :int(each(1, wide))]) fails :fault(:out_of_memory)
  expect runtime.memory_used() <= limit
}

test "the spare room of short lists that are still growing isn't held against anyone" {
  var (runtime, hog) = with_hog(Options { max_memory: 1_000_000 })
  lists = List.filled_by(6000, _ => runtime.new_list([]))
  runtime.collect()
  for items in lists {
    for _ in 0..9 { runtime.push(items, :nil) }
  }

  expect runtime.invoke(hog, "double", [:int(16)]) == :int(65_536)
  runtime.collect()
  expect runtime.memory_used() < 400_000
}

test "wide numbers that are gone aren't held against anyone" {
  var (runtime, hog) = with_hog(Options { max_memory: 1_000_000 })
  items = runtime.new_list(List.filled(80_000, HostValue.int(wide)))
  for at in 0..80_000 { runtime.set_item(items, at, :nil) }
  expect runtime.invoke(hog, "double", [:int(16)]) == :int(65_536)
}

test "a collection doesn't pass the limit by spreading wide numbers over more pages" {
  (limit, size) = (900_000, 100_000)
  var runtime = Runtime(Options { max_memory: limit, collect_after_bytes: each(0, 1 << 40) })

  // The items start at cell 5, and the wide ones fill every other page until `first` is freed.
  first = runtime.new_list([])
  values = List.filled_by(size, at => HostValue.int(if (at + 5) / 256 % 2 == 0 { wide } else { 0 }))
  items = runtime.new_list(values)
  hog = runtime.load("hog", hog_program())
  expect runtime.memory_used() <= limit
  runtime.release(first)

  expect runtime.invoke(hog, "double", [:int(20)]) fails :fault(:out_of_memory)
  expect runtime.memory_used() <= limit
  expect items_of(edit runtime, items) == values
  runtime.release(items)
  expect runtime.invoke(hog, "double", [:int(18)]) == :int(1 << 18)
}
