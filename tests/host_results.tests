// What a host function returns or throws counts against the mini app that called it.
import membranes { Error, HostValue, Options, Program, Realm, Runtime }
import membranes/syntax { assign, attempt, define, fault, give, global, int, list, name, nil }
import membranes/syntax { repeat_while, text, throw, variable, when }

const max_memory = 1_000_000

// Its `hoard(f)` sets each of this many items to what f returns or throws for a long text.
fn with_shop(items: Size, options: Options = Options { max_memory }) -> (Runtime, Realm) {
  (f, x, i, kept, error) = (name("f"), name("x"), name("i"), name("kept"), name("error"))
  var runtime = Runtime(options)
  shop = runtime.load("shop", Program([
    global("kept"),
    define("ask", ["f"], [attempt([give(f.call([]))], "error", [give(error)])]),
    define(
      "hoard",
      ["f"],
      [
        variable("x", text("x")),
        repeat_while(x.size().is_less_than(int(1 << 17)), [assign("x", x.joined(x))]),
        assign("kept", list(List.filled(items, nil()))),
        variable("i", int(0)),
        repeat_while(i.is_less_than(kept.size()), [
          attempt([kept.set_item(i, f.call([x]))], "error", [
            when(error.equals(fault(:out_of_memory)), [throw(error)]),
            kept.set_item(i, error),
          ]),
          assign("i", i.plus(int(1))),
        ]),
      ],
    ),
  ]))

  (runtime, shop)
}

test "a mini app can't pass the limit by storing the text that a host function gives back" {
  var (runtime, shop) = with_shop(8000)
  way = each("return", "wrap", "throw")
  expect runtime.invoke(shop, "hoard", [runtime.new_function(way, 1)], (edit inner, call) => {
    match call.name {
      "return" => call.arguments[0]
      "wrap" => inner.new_record([("text", call.arguments[0])])
      else => fail Error.thrown(call.arguments[0])
    }
  }) fails :fault(:out_of_memory)

  first = runtime.item(runtime.global(shop, "kept"), 0)
  stored = if way == "wrap" { runtime.get(first, "text") } else { first }
  expect stored == :text("x".repeat(1 << 17))
  runtime.collect()
  expect runtime.memory_used() <= max_memory
}

test "above the limit, a mini app gets the results that need no memory, and the host gets any" {
  var (runtime, shop) = with_shop(0), runs = 0
  (stock, get) =
    (runtime.new_list(List.filled(500_000, HostValue.nil)), runtime.new_function("get", 0))
  for result in [HostValue.nil, HostValue.int(7), stock] {
    expect runtime.invoke(shop, "ask", [get], (edit _, _) => result) == result
  }

  note = HostValue.text("x".repeat(1000))
  caught = runtime.invoke(shop, "ask", [get], (edit _, _) => {
    runs += 1
    note
  })

  expect caught == :fault(:out_of_memory) and runs == 1
  expect runtime.call(get, [], (edit _, _) => note) == note
}
