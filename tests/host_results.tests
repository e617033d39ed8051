// What a host function returns or throws counts against the mini app that called it.
import membranes { Error, HostValue, Options, Program, Realm, Runtime }
import membranes/syntax { assign, attempt, define, fault, give, global, int, list, name, nil }
import membranes/syntax { repeat_while, text, throw, variable, when }
import ./apps { agent, fill_memory }
import ./helpers { counting, wide }

const max_memory = 1_000_000

// Its `hoard(f)` sets each of this many items to what f returns or throws for a long text.
fn with_shop(items: Size, options: Options = Options { max_memory }) -> (Runtime, Realm) {
  (f, x, i, kept, error) = (name("f"), name("x"), name("i"), name("kept"), name("error"))
  prepare = [
    variable("x", text("x")),
    repeat_while(x.size().is_less_than(int(1 << 17)), [assign("x", x.joined(x))]),
    assign("kept", list(List.filled(items, nil()))),
  ]

  store = attempt([kept.set_item(i, f.call([x]))], "error", [
    when(error.equals(fault(:out_of_memory)), [throw(error)]),
    kept.set_item(i, error),
  ])

  var runtime = Runtime(options)
  shop = runtime.load("shop", Program([
    global("kept"),
    define("ask", ["f"], [attempt([give(f.call([]))], "error", [give(error)])]),
    define("hoard", ["f"], prepare + counting(kept.size(), [store])),
  ]))

  (runtime, shop)
}

test "a mini app can't pass the limit by storing the text that a host function gives back" {
  var (runtime, shop) = with_shop(8000)
  way = each("return", "wrap", "throw")
  expect runtime.invoke(shop, "hoard", [runtime.new_function(way, 1)], (edit inner, call) => {
    match call.name {
      "return" => call.arguments[0]
      "wrap" => inner.new_record([("text", call.arguments[0])])
      else => fail Error.thrown(call.arguments[0])
    }
  }) fails :fault(:out_of_memory)

  first = runtime.item(runtime.global(shop, "kept"), 0)
  stored = if way == "wrap" { runtime.get(first, "text") } else { first }
  expect stored == :text("x".repeat(1 << 17))
  runtime.collect()
  expect runtime.memory_used() <= max_memory
}

test "above the limit, a mini app gets the results that need no memory, and the host gets any" {
  var (runtime, shop) = with_shop(0), runs = 0
  (stock, get) =
    (runtime.new_list(List.filled(500_000, HostValue.nil)), runtime.new_function("get", 0))
  for result in [HostValue.nil, HostValue.int(7), stock] {
    expect runtime.invoke(shop, "ask", [get], (edit _, _) => result) == result
  }

  note = HostValue.text("x".repeat(1000))
  caught = runtime.invoke(shop, "ask", [get], (edit _, _) => {
    runs += 1
    note
  })

  expect caught == :fault(:out_of_memory) and runs == 1
  expect runtime.call(get, [], (edit _, _) => note) == note
}

test "a result for a mini app that its host function has disconnected takes no memory" {
  var (runtime, shop) = with_shop(0)
  (get, long) = (runtime.new_function("get", 0), HostValue.text("x".repeat(2_000_000)))
  expect runtime.invoke(shop, "ask", [get], (edit _, _) => long) == :fault(:out_of_memory)
  expect runtime.invoke(shop, "ask", [get], (edit inner, _) => {
    inner.disconnect(shop)
    long
  }) fails :fault(:disconnected)

  expect runtime.memory_used() <= max_memory
}

// Each kind of result that needs memory, and each that doesn't.
type Fresh = empty_text | text | large_number | record | list | view | function | kept | relayed
type Free = nothing | truth | error | wide_number | older | older_view | found | mini_apps

fn make(edit runtime: Runtime, kind: Fresh) -> HostValue fails Error {
  note = HostValue.text("x".repeat(1000))
  match kind {
    :empty_text => :text("")
    :text => note
    :large_number => :int(Int.max_value())
    :record => runtime.new_record([("notes", runtime.new_list([note]))])
    :list => runtime.new_list([:int(wide)])
    :view => runtime.read_only(runtime.new_list([note]))
    :function => runtime.new_function("pay", 0)
    :kept => {
      cached = runtime.new_list([note])
      runtime.keep(cached)
      cached
    }
    :relayed =>
      runtime.call(runtime.new_function("inner", 0), [], (edit inner, _) => inner.new_list([note]))
  }
}

// Has the shop call a host function that returns or throws a result, perhaps after a collection has
// moved it. Says whether that arrived, and expects `out_of_memory` if it didn't.
fn arrives(
  edit runtime: Runtime,
  shop: Realm,
  function: HostValue,
  result: fn(edit Runtime) -> HostValue fails Error,
) -> Bool {
  (throws, collects) = (each(false, true), each(false, true))
  var sent = List<HostValue>()
  got = runtime.invoke(shop, "ask", [function], (edit inner, _) => {
    sent.push(result(edit inner))
    if collects { inner.collect() }
    if throws { fail Error.thrown(sent[0]) }
    sent[0]
  })

  expect sent.size == 1 and (got == sent[0] or got == :fault(:out_of_memory))
  got == sent[0]
}

test "whatever a host function makes, and wherever the limit falls, it only arrives if it fits" {
  var (runtime, shop) = with_shop(0)
  (get, kind) = (runtime.new_function("get", 0), each(Fresh.all))
  _ = fill_memory(edit runtime, max_memory - each(-5000, 0, 4, 12, 100, 1012, 1100, 2100))
  most = max(max_memory, runtime.memory_used())
  if arrives(edit runtime, shop, get, (edit inner) => make(edit inner, kind)) {
    expect runtime.memory_used() <= max_memory
  } else if kind is :empty_text | :text | :large_number {
    expect runtime.memory_used() <= most
  }
}

test "a result that fits arrives, even if it takes the last of the room" {
  var (runtime, shop) = with_shop(0)
  (get, kind) = (runtime.new_function("get", 0), each(Fresh.all))
  var (trial, other) = with_shop(0)
  (same, before) = (trial.new_function("get", 0), trial.memory_used())
  _ = trial.invoke(other, "ask", [same], (edit inner, _) => make(edit inner, kind))

  _ = fill_memory(edit runtime, max_memory - (trial.memory_used() - before))
  expect arrives(edit runtime, shop, get, (edit inner) => make(edit inner, kind))
}

test "garbage isn't held against a result, even if the host function made it" {
  var (runtime, shop) = with_shop(0, Options { max_memory, collect_after_bytes: each(0, 1 << 40) })
  (get, kind) = (runtime.new_function("get", 0), each(Fresh.all))
  expect arrives(edit runtime, shop, get, (edit inner) => {
    _ = inner.new_list([:text("x".repeat(max_memory))])
    make(edit inner, kind)
  })

  expect runtime.memory_used() <= max_memory
}

test "a result that needs no memory arrives, however full the host function leaves memory" {
  var (runtime, shop) = with_shop(0)
  (wallet, kind) = (runtime.load("wallet", agent()), each(Free.all))
  runtime.release(runtime.new_list([]))
  (get, hidden) = (runtime.new_function("get", 0), runtime.new_list([]))
  older = runtime.new_list([hidden])
  runtime.release(hidden)
  expect arrives(edit runtime, shop, get, (edit inner) => {
    result: HostValue = match kind {
      :nothing => :nil
      :truth => :bool(true)
      :error => :fault(:wrong_type)
      :wide_number => :int(wide)
      :older => older
      :older_view => inner.read_only(older)
      :found => inner.item(older, 0)
      :mini_apps => inner.invoke(wallet, "make_cart", [])
    }

    inner.push(older, :text("x".repeat(max_memory)))
    result
  })
}
