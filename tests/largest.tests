import membranes { Holding, HostValue, Program, Runtime }
import membranes/syntax { define, give, int, name, record, when }
import ./helpers { counting }

test "the widest call crosses between realms as deep as calls can go" {
  // hop(next, back, n, …) calls next(back, next, n - 1, …), which takes all 256 registers.
  extras = List.filled_by(124, at => "extra {at}")
  onward = [name("back"), name("next"), name("n").minus(int(1))] + extras.map(extra => name(extra))
  parameters: List<Text> = ["next", "back", "n"]
  program = Program([
    define("hop", parameters + extras, [
      when(name("n").equals(int(1)), [give(name("extra 123"))]),
      give(name("next").call(onward)),
    ]),
  ])

  var runtime = Runtime()
  hops = ["shop", "wallet"].map(title => runtime.global(runtime.load(title, program), "hop"))
  rest = List.filled(124, hops[0])
  expect runtime.call(hops[0], [hops[1], hops[0], :int(10_000)] + rest) == hops[0]
  expect runtime.call(hops[0], [hops[1], hops[0], :int(10_001)] + rest) fails :fault(:too_deep)
}

test "the host can pass 255 arguments" {
  var runtime = Runtime()
  last = define("last", List.filled_by(255, at => "x{at}"), [give(name("x254"))])
  shop = runtime.load("shop", Program([last]))
  expect runtime.invoke(shop, "last", List.filled_by(255, at => HostValue.int(at))) == :int(254)
}

test "half a million shared objects are cut off, counted and freed" {
  var runtime = Runtime()
  fill = counting(int(500_000), [name("list").push(record([("i", name("i"))]))])
  shop = runtime.load("shop", Program([define("fill", ["list"], fill)]))

  shared = runtime.new_list([])
  _ = runtime.invoke(shop, "fill", [shared])
  expect runtime.get(runtime.item(shared, 1234), "i") == :int(1234)
  runtime.disconnect(shop)
  expect runtime.holders(shop) == [Holding { holder: :host, objects: 500_000 }]
  expect runtime.get(runtime.item(shared, 499_999), "i") fails :fault(:disconnected)
  runtime.release(shared)
  runtime.collect()
  expect runtime.memory_used() < 1000
}
