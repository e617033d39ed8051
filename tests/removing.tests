import membranes { Options, Program, Realm, Runtime }
import membranes/syntax { Expr, Statement, assign, attempt, closure, define, evaluate, fault, give }
import membranes/syntax { global, int, is_read_only, let, list, name, nil, read_only, record }
import membranes/syntax { repeat_while, text, variable, when }
import ./apps { yes }
import ./helpers { add }

fn priced(price: Int) -> Expr { record([("price", int(price))]) }

fn catalog_program() -> Program {
  (listeners, i) = (name("listeners"), name("i"))
  drop_if_dead = when(
    name("error").equals(fault(:disconnected)),
    [evaluate(listeners.remove_item(i))],
    [add("i", 1)],
  )

  Program([
    global("all"),
    global("listeners"),
    define(
      "open",
      [],
      [
        assign("all", list([100, 250, 400].map(price => priced(price)))),
        assign("listeners", list([])),
      ],
    ),
    define("withdraw", ["i"], [give(name("all").remove_item(i))]),
    define("count", [], [give(name("all").size())]),
    define("price", ["i"], [give(name("all").item(i).get("price"))]),
    define(
      "notify",
      [],
      [
        variable("i", int(0)),
        repeat_while(i.is_less_than(listeners.size()), [
          attempt([evaluate(listeners.item(i).call([])), add("i", 1)], "error", [drop_if_dead]),
        ]),
      ],
    ),
  ])
}

// The body is that of its function "main".
fn shop_program(body: [Statement]) -> Program {
  Program([
    global("all"),
    global("kept"),
    global("calls"),
    define("open", ["x"], [assign("all", name("x")), assign("calls", int(0))]),
    define("count", [], [give(name("all").size())]),
    define("item", ["i"], [give(name("all").item(name("i")))]),
    define("price", ["i"], [give(name("item").call([name("i")]).get("price"))]),
    define("withdraw", ["i"], [give(name("all").remove_item(name("i")))]),
    define(
      "listen",
      ["listeners"],
      [assign("kept", closure([], [add("calls", 1)])), name("listeners").push(name("kept"))],
    ),
    define("main", [], body),
  ])
}

// The shop has an ordinary wrapper for the catalog's list.
fn market(body: [Statement] = []) -> (Runtime, Realm, Realm) {
  var runtime = Runtime()
  catalog = runtime.load("catalog", catalog_program())
  shop = runtime.load("shop", shop_program(body))
  _ = runtime.invoke(catalog, "open", [])
  _ = runtime.invoke(shop, "open", [runtime.global(catalog, "all")])
  (runtime, catalog, shop)
}

// The prices in the list, as this mini app reads them.
fn prices(edit runtime: Runtime, reader: Realm) -> List<Int> {
  :int(count) = runtime.invoke(reader, "count", []) else panic("a size is a number")
  List.filled_by(count, at => {
    :int(price) = runtime.invoke(reader, "price", [:int(at)]) else panic("so is a price")
    price
  })
}

test "everyone who has the list sees a removal at once" {
  var (runtime, catalog, shop) = market()
  expect runtime.get(runtime.invoke(catalog, "withdraw", [:int(1)]), "price") == :int(250)
  expect prices(edit runtime, shop) == [100, 400]
  expect runtime.invoke(shop, "item", [:int(2)]) fails :fault(:out_of_range)
}

test "an item that is removed through a wrapper is the same object, and can still be used" {
  (all, first, own) = (name("all"), name("first"), name("own"))
  var (runtime, catalog, shop) = market([
    assign("kept", all.item(int(0))),
    let("first", all.remove_item(int(0))),
    let("own", priced(7)),
    all.push(own),
    give(
      first.equals(name("kept"))
        .and_also(first.get("price").equals(int(100)))
        .and_also(all.remove_item(int(2)).equals(own))
    ),
  ])

  expect runtime.invoke(shop, "main", []) == yes
  expect prices(edit runtime, catalog) == [250, 400]
}

test "a removal needs a list and an index inside it, or it changes nothing" {
  all = name("all")
  (removal, expected) = each(
    (all.remove_item(int(each(3, -1, Int.max_value()))), syntax.Fault.out_of_range),
    (list([]).remove_item(int(0)), syntax.Fault.out_of_range),
    (all.remove_item(text("0")), syntax.Fault.wrong_type),
    (each(priced(1), text("a text"), nil()).remove_item(int(0)), syntax.Fault.wrong_type),
  )

  var (runtime, catalog, shop) =
    market([attempt([evaluate(removal)], "error", [give(name("error"))])])
  expect runtime.invoke(shop, "main", []) == :fault(expected)
  expect prices(edit runtime, catalog) == [100, 250, 400]
}

test "the host empties a list, and pushes onto it again" {
  var (runtime, catalog, shop) = market()
  all = runtime.global(catalog, "all")
  last = runtime.item(all, 2)
  expect runtime.remove_item(all, each(3, -1, Int.min_value())) fails :fault(:out_of_range)
  expect runtime.remove_item(all, 2) == last
  for price in [100, 250] {
    expect runtime.get(runtime.remove_item(all, 0), "price") == :int(price)
  }

  expect runtime.size(all) == 0

  if each(false, true) { runtime.collect() }
  runtime.push(all, :int(5))
  expect runtime.invoke(shop, "count", []) == :int(1)
  expect runtime.invoke(shop, "item", [:int(0)]) == :int(5)

  runtime.release(all)
  expect runtime.remove_item(all, 0) fails :released
}

test "a dead callback is taken out like any other item, but nothing leaves a dead realm's list" {
  var (runtime, catalog, shop) = market()
  listeners = runtime.global(catalog, "listeners")
  shops = ["A", "B", "C"].map(title => runtime.load(title, shop_program([])))
  for listener in shops {
    _ = runtime.invoke(listener, "open", [:nil])
    _ = runtime.invoke(listener, "listen", [listeners])
  }

  runtime.disconnect(shops[1])
  if each(false, true) { runtime.collect() }
  _ = runtime.invoke(catalog, "notify", [])
  expect runtime.size(listeners) == 2 and runtime.holders(shops[1]) == []
  for at, listener in [shops[0], shops[2]] {
    expect runtime.global(listener, "calls") == :int(1)
    expect runtime.item(listeners, at) == runtime.global(listener, "kept")
  }

  runtime.disconnect(catalog)
  expect runtime.invoke(shop, "withdraw", [:int(each(0, 9))]) fails :fault(:disconnected)
}

test "a removal takes no step" {
  var runtime = Runtime(Options { max_steps: 1, finishing_steps: 0 })
  removal = name("xs").remove_item(int(0))
  body = [
    let("xs", list([int(1), int(2), int(3)])),
    evaluate(removal),
    evaluate(removal),
    give(removal),
  ]
  shop = runtime.load("shop", Program([define("main", [], body)]))
  expect runtime.invoke(shop, "main", []) == :int(3)
}

test "nobody can remove an item through a view, and a view sees one that is removed" {
  var (runtime, catalog, shop) = market()
  view = runtime.read_only(runtime.global(catalog, "all"))
  _ = runtime.invoke(shop, "open", [view])
  expect runtime.invoke(shop, "withdraw", [:int(0)]) fails :fault(:read_only)
  expect runtime.invoke(shop, "withdraw", [:int(9)]) fails :fault(:out_of_range)
  expect runtime.remove_item(view, 0) fails :fault(:read_only)
  expect prices(edit runtime, shop) == [100, 250, 400]

  _ = runtime.invoke(catalog, "withdraw", [:int(0)])
  expect prices(edit runtime, shop) == [250, 400]
}

test "a view that is taken out of a list is still a view, even for its owner" {
  all = name("all")
  var (runtime, _, shop) =
    market([all.push(read_only(priced(7))), give(is_read_only(all.remove_item(int(3))))])
  expect runtime.invoke(shop, "main", []) == yes
}
