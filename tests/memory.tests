import membranes { HostValue, Options, Program, Runtime }
import membranes/syntax { assign, define, give, global, int, let, list, name, record, repeat_while }
import membranes/syntax { Definition, evaluate, nil, text, variable, when }
import ./apps { agent, three_agents, yes }

test "a cycle through two realms and the host is freed once nobody holds it" {
  var (runtime, shop, wallet, _) = three_agents()
  before = runtime.memory_used()
  ring = runtime.new_list([])
  first = runtime.invoke(shop, "make_getter", [ring])
  second = runtime.invoke(wallet, "make_getter", [first])
  runtime.push(ring, second)
  runtime.release(first)
  runtime.release(second)

  runtime.collect()
  expect runtime.call(runtime.call(runtime.item(ring, 0), [yes]), [yes]) == ring
  for object in [ring, first, second] { runtime.release(object) }
  runtime.collect()
  expect runtime.memory_used() == before
}

test "a disconnected realm's objects are freed even though wrappers for them remain" {
  var (runtime, shop, wallet, _) = three_agents()
  cart = runtime.invoke(shop, "make_cart", [])
  runtime.set(cart, "note", :text("x".repeat(100_000)))
  _ = runtime.invoke(wallet, "keep", [cart])
  runtime.release(cart)
  runtime.disconnect(shop)
  runtime.collect()
  expect runtime.memory_used() < 50_000
  expect runtime.global(wallet, "kept") == cart
  expect runtime.invoke(wallet, "get", [cart]) fails :fault(:disconnected)
}

test "a released handle is never taken for the object that reuses its memory" {
  var runtime = Runtime()
  first = runtime.new_list([])
  runtime.release(first)
  expect runtime.size(first) fails :released
  runtime.collect()

  second = runtime.new_list([yes])
  expect second != first
  expect runtime.size(first) fails :released
  expect runtime.keep(first) fails :released
  runtime.release(first)
  expect runtime.size(second) == 1
}

test "what a host function is handed is let go when it returns, unless it was held or is kept" {
  var (runtime, shop, _, _) = three_agents()
  cart = runtime.invoke(shop, "make_cart", [])
  var handed = List<HostValue>()
  _ = runtime.invoke(shop, "call", [runtime.new_function("look", 1)], (edit inner, call) => {
    lines = inner.get(call.arguments[0], "lines")
    handed = [lines, inner.item(lines, 0)]
    inner.keep(lines)
    yes
  })

  expect runtime.get(cart, "total") == :int(5) and runtime.size(handed[0]) == 1
  expect runtime.get(handed[1], "total") fails :released
}

test "a call in progress keeps its locals and its half-built values" {
  var runtime = Runtime()
  pause = name("pause").call([])
  shop = runtime.load("shop", Program([
    define(
      "main",
      ["pause"],
      [
        let("cart", record([("label", text("no. ").joined(int(1)))])),
        give(list([list([name("cart")]), pause]).item(int(0)).item(int(0)).get("label")),
      ],
    ),
  ]))

  label = runtime.invoke(shop, "main", [runtime.new_function("pause", 0)], (edit inner, _) => {
    inner.collect()
    inner.new_list([:text("This takes any slot that was freed.")])
  })

  expect label == :text("no. 1")
}

test "a chain of a hundred thousand objects is traced without recursion" {
  var runtime = Runtime(), chain = HostValue.nil
  for _ in 0..100_000 {
    runtime.release(replace(edit chain, runtime.new_list([chain])))
  }

  before = runtime.memory_used()
  runtime.collect()
  expect runtime.memory_used() == before
}

test "an old list keeps the young values that it is given" {
  var runtime = Runtime(Options { collect_after_bytes: 0 })
  aged = runtime.new_list(List.filled(200, HostValue.nil))
  for _ in 0..each(1..4) { runtime.collect() }
  runtime.push(aged, :nil)

  for round in 0..3000 {
    at = round * 7 % 201
    if runtime.item(aged, at) is :text(note) { expect note == "note {at}" }
    if runtime.item(aged, at) is :int(n) { expect n == Int.max_value() - at }
    before = runtime.item(aged, at)
    if before is :object(_) { expect runtime.item(before, 0) == :int(at << 32) }
    runtime.release(before)

    young = runtime.new_list([:int(at << 32)])
    choices: List<HostValue> = [young, :text("note {at}"), :int(Int.max_value() - at), young]
    runtime.set_item(aged, at, choices[round % 4])
    runtime.release(young)
  }
}

test "an empty list holds nothing of the garbage whose memory it takes" {
  var (runtime, shop, _, _) = three_agents()
  wallet = runtime.load("wallet", Program([
    define("wrap", ["x"], [give(list([name("x")]))]),
    define("empty", [], [give(list([]))]),
  ]))

  cart = runtime.invoke(shop, "make_cart", [])
  runtime.release(runtime.invoke(wallet, "wrap", [cart]))
  runtime.collect()
  _ = runtime.invoke(wallet, "empty", [])
  runtime.release(cart)
  expect runtime.holders(shop) == []
}

const frugal = Options { collect_after_bytes: 10_000 }

test "garbage is collected in a loop, and in a recursion that has no loop" {
  var runtime = Runtime(frugal)
  fewer = name("n").minus(int(1))
  shop = runtime.load("shop", Program([
    define(
      "loop",
      ["n"],
      [
        variable("i", int(0)),
        repeat_while(name("i").is_less_than(int(1).plus(name("n")).times(int(1000))), [
          assign("i", list([name("i").plus(int(1))]).item(int(0))),
        ]),
      ],
    ),
    define(
      "tree",
      ["n"],
      [
        when(name("n").is_greater_than(int(0)), [
          give(list([name("tree").call([fewer]), name("tree").call([fewer])]).size()),
        ]),
      ],
    ),
  ]))

  _ = runtime.invoke(shop, each("loop", "tree"), [:int(13)])
  expect runtime.memory_used() < 20_000
}

test "a text that is built up as a recursion returns doesn't keep all its drafts" {
  var runtime = Runtime(frugal)
  rest = name("page").call([name("lines").minus(int(1))])
  shop = runtime.load("shop", Program([
    define(
      "page",
      ["lines"],
      [when(name("lines").equals(int(0)), [give(text(""))]), give(rest.joined(text("a line\n")))],
    ),
  ]))

  expect runtime.invoke(shop, "page", [:int(2000)]) == :text("a line\n".repeat(2000))
  expect runtime.memory_used() < 100_000
}

test "the host's own garbage is collected, even if it never calls a mini app" {
  var runtime = Runtime(frugal)
  (program, cart, way) = (agent(), runtime.new_record([]), each(0..4))
  for _ in 0..1000 {
    match way {
      0 => runtime.disconnect(runtime.load("short-lived", program))
      1 => runtime.set(cart, "note", :text("a note"))
      2 => runtime.release(runtime.new_list([]))
      else => runtime.release(runtime.new_function("pay", 0))
    }
  }

  expect runtime.memory_used() < 30_000
}

test "what the host passes to an operation is collected, even if that is always refused" {
  var runtime = Runtime(frugal)
  shop = runtime.load("shop", agent())
  (echo, note, gone) =
    (runtime.global(shop, "echo"), HostValue.text("a note"), runtime.new_list([]))
  runtime.release(gone)
  ways: List<List<HostValue>> = [[note, gone], List.filled(256, note)]
  (values, way) = (each(ways), each(0..5))
  for _ in 0..5000 {
    {
      match way {
        0 => _ = runtime.call(echo, values)
        1 => _ = runtime.invoke(shop, "echo", values)
        2 => _ = runtime.new_list(values + [gone])
        3 => runtime.set(echo, "note", note)
        else => runtime.push(echo, note)
      }

      panic("it is refused")
    } catch _ {}
  }

  expect runtime.memory_used() < 30_000
}

test "reloading a mini app with many globals and little code sets off a collection" {
  var runtime = Runtime(frugal)
  settings = Program(List.filled_by(1000, at => global("setting {at}")))
  runtime.release(runtime.new_list([:text("x".repeat(5000))]))
  for _ in 0..100 { runtime.disconnect(runtime.load("settings", settings)) }

  // This operation comes after the last disconnect, so nothing is left if it collects.
  _ = runtime.new_list([])
  expect runtime.memory_used() < 1000
}

// Programs that are each large in one way, with the fewest bytes that a realm's copy could take.
fn lopsided_programs(count: Size) -> List<(List<Definition>, Int)> {
  (long, word_bytes) = ("x".repeat(count * 100), 8)
  [
    (List.filled_by(count, at => global("{at}")), count * word_bytes),
    (List.filled_by(count, at => define("{at}", [], [])), count * word_bytes),
    ([global(long)], long.size),
    ([define(long, [], [])], long.size),
    ([define("f", [], [give(text(long))])], long.size),
    ([define("f", [], List.filled(count, evaluate(text(""))))], count * word_bytes),
    ([define("f", [], List.filled(count, evaluate(nil())))], count * word_bytes),
  ]
}

test "all of a realm's program counts as memory in use, until it is freed" (count: u8) {
  (definitions, least) = each(lopsided_programs(count))
  var runtime = Runtime()
  realm = runtime.load("shop", Program(definitions))
  expect runtime.memory_used() >= least
  runtime.disconnect(realm)
  runtime.collect()
  expect runtime.memory_used() == 0
}
