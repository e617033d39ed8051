import membranes { Error, Holding, HostValue, Options, Program, Realm, Runtime }
import membranes/syntax { Expr, Statement, assign, attempt, closure, define, evaluate, give }
import membranes/syntax { global, int, is_read_only, let, list, name, nil, read_only, record }
import membranes/syntax { throw, variable, writable }
import ./apps { no, three_agents, yes }
import ./helpers { add }

fn catalog_program() -> Program {
  (all, x) = (name("all"), name("x"))
  tea = record([("price", int(100)), ("tags", list([int(7)]))])
  services = ["find", "refuse", "fill", "lend"].map(title => (Text(title), name(title)))
  Program([
    global("all"),
    global("lookups"),
    define(
      "open",
      [],
      [assign("all", list([tea, record([("price", int(250))])])), assign("lookups", int(0))],
    ),
    define("share", [], [give(read_only(all))]),
    define("echo", ["x"], [give(x)]),
    define("raise", ["x"], [throw(x)]),
    define("reprice", ["x", "p"], [writable(x).set("price", name("p"))]),
    define("discount", ["x"], [x.set("price", int(1))]),
    define("is_first", ["x"], [give(x.equals(all.item(int(0))))]),
    define("restock", [], [all.push(record([]))]),
    define("new_basket", [], [give(list([]))]),
    define("set_seller", ["x"], [all.item(int(0)).set("seller", x)]),
    define("services", [], [give(read_only(record(services)))]),
    define("find", ["i"], [add("lookups", 1), give(all.item(name("i")))]),
    define("refuse", [], [throw(all.item(int(0)))]),
    define("fill", ["l"], [name("l").push(int(5))]),
    define("lend", ["f"], [give(name("f").call([all]))]),
    define("finds_a_view", [], [give(is_read_only(read_only(name("find")).call([int(1)])))]),
  ])
}

// The shop has ordinary wrappers for these, and for the host's function "relay".
const offered = [
  "share", "echo", "raise", "reprice", "discount", "is_first", "restock", "new_basket",
  "set_seller", "services", "find", "finds_a_view",
]

fn ask(title: Str, arguments: [Expr] = []) -> Expr { name("offers").get(title).call(arguments) }
fn service(title: Str, arguments: [Expr]) -> Expr { ask("services").get(title).call(arguments) }
fn first() -> Expr { name("first") }
fn costs(item: Expr, price: Int) -> Expr { item.get("price").equals(int(price)) }

unique type Market { runtime: Runtime, catalog: Realm, shop: Realm }

// The body is that of the shop's function "main".
fn Market.new(body: [Statement], options: Options = Options {}) -> Market {
  var runtime = Runtime(options)
  catalog = runtime.load("catalog", catalog_program())
  shop = runtime.load("shop", Program([
    global("offers"),
    global("v"),
    global("first"),
    define(
      "open",
      ["x"],
      [
        assign("offers", name("x")),
        assign("v", ask("share")),
        assign("first", name("v").item(int(0))),
      ],
    ),
    define("main", [], body),
  ]))

  offers = runtime.new_record([("relay", runtime.new_function("relay", 1))])
  for title in offered { runtime.set(offers, title, runtime.global(catalog, title)) }
  _ = runtime.invoke(catalog, "open", [])
  _ = runtime.invoke(shop, "open", [offers])
  Market { runtime, catalog, shop }
}

// The host's function collects, and gives back its argument.
fn Market.run(edit self) -> HostValue {
  @runtime.invoke(@shop, "main", [], (edit inner, call) => {
    inner.collect()
    call.arguments[0]
  })
}

fn in_shop(body: [Statement]) -> HostValue {
  var market = Market(body)
  market.run()
}

// Runs the statements in the shop, and then expects each condition to hold there.
fn expect_after(body: [Statement], conditions: [Expr]) {
  for condition in conditions { expect in_shop(body + [give(condition)]) == yes }
}

test "a view shows the object as it is now" {
  v = name("v")
  expect_after([], [v.size().equals(int(2)), costs(first(), 100), is_read_only(first())])
  expect_after([evaluate(ask("restock"))], [v.size().equals(int(3))])
  expect in_shop([give(v.item(int(9)))]) fails :fault(:out_of_range)
}

test "a write through a view throws, and changes nothing" {
  (v, tags) = (name("v"), first().get("tags"))
  write = each(
    first().set("price", int(1)),
    first().set("note", int(1)),
    tags.push(int(1)),
    v.set_item(int(0), nil()),
    v.set_item(int(9), nil()),
  )

  expect in_shop([write]) fails :fault(:read_only)
  var full = Market([write], Options { max_memory: 1_000_000 })
  _ = full.runtime.new_list([:text("x".repeat(1_000_000))])
  expect full.run() fails :fault(:read_only)

  expect_after(
    [attempt([write], "error", [])],
    [
      costs(first(), 100),
      first().get("note").equals(nil()),
      tags.size().equals(int(1)),
      v.item(int(0)).equals(first()),
      v.size().equals(int(2)),
    ],
  )
}

test "a view of the wrong kind of object is of the wrong type" {
  expect in_shop([first().push(int(1))]) fails :fault(:wrong_type)
}

test "only the owner can make a view writable, and even the owner has to" {
  expect in_shop([give(writable(first()))]) fails :fault(:read_only)
  expect_after([evaluate(ask("reprice", [first(), int(90)]))], [costs(first(), 90)])
  expect in_shop([give(ask("discount", [first()]))]) fails :fault(:read_only)
  expect_after([], [ask("is_first", [first()])])
}

test "a view stays a view however it travels" {
  (got, box) = (name("got"), name("box"))
  ways: List<List<Statement>> = [
    [assign("got", ask("echo", [first()]))],
    [assign("got", ask("relay", [first()]))],
    [attempt([evaluate(ask("raise", [first()]))], "error", [assign("got", name("error"))])],
    [
      let("box", ask("new_basket")),
      box.push(first()),
      evaluate(ask("relay", [nil()])),
      assign("got", box.item(int(0))),
    ],
    [assign("got", closure([], [give(name("sent"))]).call([]))],
    [assign("got", record([("a", first())]).get("a"))],
  ]

  trip = [let("sent", first()), variable("got", nil())] + each(ways)
  expect_after(trip, [is_read_only(got), got.equals(first())])
  expect in_shop(trip + [got.set("price", int(1))]) fails :fault(:read_only)
}

test "a function that is called through a view keeps its access, but gives and throws views" {
  found = name("found")
  lookup = [let("found", service("find", [int(1)]))]
  expect_after(lookup, [is_read_only(found), costs(found, 250)])
  var market = Market(lookup)
  _ = market.run()
  expect market.runtime.global(market.catalog, "lookups") == :int(1)

  is_view_of_first = is_read_only(name("error")).and_also(name("error").equals(first()))
  expect in_shop([attempt([evaluate(service("refuse", []))], "error", [give(is_view_of_first)])])
    == yes

  own = name("own")
  expect_after(
    [let("own", list([])), evaluate(service("fill", [own]))],
    [own.item(int(0)).equals(int(5))],
  )
  expect_after([ask("find", [int(1)]).set("price", int(3))], [costs(name("v").item(int(1)), 3)])
  expect_after([], [ask("finds_a_view")])
}

test "what a function passes to a callback is its own choice, even if it is called through a view" {
  expect in_shop([give(service("lend", [closure(["x"], [give(is_read_only(name("x")))])]))]) == no
}

test "a realm's own object is a view if it is read through one" {
  (own, seller) = (name("own"), first().get("seller"))
  sign = [let("own", record([])), evaluate(ask("set_seller", [own]))]
  expect_after(sign, [is_read_only(seller), seller.equals(own), own.equals(seller)])
  expect in_shop(sign + [seller.set("price", int(1))]) fails :fault(:read_only)
  expect_after(sign + [writable(seller).set("price", int(1))], [costs(own, 1)])
}

test "a plain value has no view" {
  expect in_shop([give(each(read_only(int(5)), writable(int(5))))]) == :int(5)
  expect in_shop([give(is_read_only(read_only(int(each(5, -5, Int.min_value())))))]) == no
}

test "the three operations take no step and no memory" {
  var runtime = Runtime(Options { max_steps: 1, max_memory: 0 })
  main = define("main", [], [give(is_read_only(writable(read_only(name("main")))))])
  expect runtime.invoke(runtime.load("shop", Program([main])), "main", []) == no
}

// ---- The host

test "the host's two handles are equal and are held as one, but each has its own access" {
  var runtime = Runtime()
  catalog = runtime.load("catalog", catalog_program())
  _ = runtime.invoke(catalog, "open", [])

  // It makes no difference which comes first.
  if each(true, false) { _ = runtime.invoke(catalog, "share", []) }
  (all, view) = (runtime.global(catalog, "all"), runtime.invoke(catalog, "share", []))
  runtime.collect()
  expect all == view and runtime.is_read_only(view) and not runtime.is_read_only(all)
  expect runtime.push(view, :nil) fails :fault(:read_only)
  expect runtime.set_item(view, each(0, 9), :nil) fails :fault(:read_only)
  expect runtime.writable(view) fails :fault(:read_only)
  runtime.push(all, :nil)
  expect runtime.size(view) == 3
  expect runtime.holders(catalog) == [Holding { holder: :host, objects: 1 }]

  runtime.release(each(view, all))
  for handle in [all, view] {
    expect runtime.size(handle) fails :released
    expect runtime.read_only(handle) fails :released
    expect runtime.is_read_only(handle) fails :released
    expect runtime.writable(handle) fails :released
  }
}

test "releasing a view that comes back releases the original, until the host is handed it again" {
  var (runtime, shop, _, _) = three_agents()
  settings = runtime.new_record([("rate", :int(20))])
  runtime.keep(settings)
  view = runtime.read_only(settings)
  _ = runtime.invoke(shop, "keep", [view])
  runtime.release(runtime.invoke(shop, "echo", [view]))
  runtime.collect()
  expect runtime.get(settings, "rate") fails :released

  _ = runtime.global(shop, "kept")
  runtime.set(settings, "rate", :int(21))
  expect runtime.get(view, "rate") == :int(21)
  expect runtime.set(view, "rate", :int(22)) fails :fault(:read_only)
}

test "the host can't write through a view of its own object, until it asks for the original" {
  var runtime = Runtime()
  lines = runtime.new_list([])
  cart = runtime.read_only(runtime.new_record([("lines", lines)]))
  expect runtime.set(cart, "lines", :nil) fails :fault(:read_only)
  expect runtime.push(runtime.get(cart, "lines"), yes) fails :fault(:read_only)
  runtime.push(runtime.writable(runtime.get(cart, "lines")), yes)
  expect runtime.size(lines) == 1
}

test "the host's three operations take no memory, even for a text or a large number" {
  var runtime = Runtime()
  value: HostValue = each(runtime.new_list([]), :text("tea"), :int(Int.max_value()), :nil)
  before = runtime.memory_used()
  view = runtime.read_only(value)
  expect view == value and runtime.is_read_only(view) == (value is :object(_))
  expect runtime.writable(view) == value and runtime.memory_used() == before
}

test "keeping one handle keeps the other, and making a view keeps neither" {
  var (runtime, shop, _, _) = three_agents()
  runtime.release(runtime.invoke(shop, "make_cart", []))
  var handed = List<HostValue>()
  kept = each(0, 1, 2)
  _ = runtime.invoke(shop, "call", [runtime.new_function("look", 1)], (edit inner, call) => {
    handed = [call.arguments[0], inner.read_only(call.arguments[0])]
    if handed.get(kept) is some(handle) { inner.keep(handle) }
    yes
  })

  for handle in handed {
    if kept < handed.size {
      expect runtime.get(handle, "total") == :int(5)
    } else {
      expect runtime.get(handle, "total") fails :released
    }
  }
}

test "a view of a host function gets its arguments as usual, and gives or throws a view" {
  var (runtime, shop, _, _) = three_agents()
  cart = runtime.invoke(shop, "make_cart", [])
  (view, throws) = (runtime.read_only(runtime.new_function("stamp", 1)), each(true, false))
  (function, argument) = each((view, cart), (runtime.global(shop, "call"), view))
  got = runtime.call(function, [argument], (edit inner, call) => {
    inner.set(call.arguments[0], "total", :int(6))
    if throws { fail Error.thrown(call.arguments[0]) }
    call.arguments[0]
  }) catch error {
    if throws and error is :thrown(value) { value } else { fail error }
  }

  expect got == cart and runtime.is_read_only(got) and runtime.get(got, "total") == :int(6)
}

test "a view is cut with its object's owner, and not with whoever made it" {
  var runtime = Runtime()
  catalog = runtime.load("catalog", catalog_program())
  lend = define("lend", ["x", "to"], [evaluate(name("to").call([read_only(name("x"))]))])
  wallet = runtime.load("wallet", Program([lend]))
  v = name("v")
  shop = runtime.load("second shop", Program([
    global("v"),
    define("keep", ["x"], [assign("v", name("x"))]),
    define("measure", [], [give(v.size())]),
    define("push", [], [v.push(nil())]),
    define("unlock", [], [give(writable(v))]),
    define("is_view", [], [give(is_read_only(v))]),
    define("lock", [], [assign("v", read_only(v))]),
  ]))

  _ = runtime.invoke(catalog, "open", [])
  all = runtime.global(catalog, "all")
  _ = runtime.invoke(wallet, "lend", [all, runtime.global(shop, "keep")])
  runtime.disconnect(wallet)
  expect runtime.invoke(shop, "measure", []) == :int(2)

  runtime.disconnect(catalog)
  if each(true, false) { runtime.collect() }
  expect runtime.invoke(shop, each("measure", "push", "unlock"), []) fails :fault(:disconnected)
  expect runtime.invoke(shop, "is_view", []) == yes
  expect runtime.holders(catalog)
    == [Holding { holder: :host, objects: 1 }, Holding { holder: :app(shop), objects: 1 }]

  // A cut wrapper is left alone by `writable`, and can still be made a view.
  _ = runtime.invoke(shop, "keep", [runtime.writable(all)])
  expect runtime.invoke(shop, "unlock", []) == all and runtime.invoke(shop, "is_view", []) == no
  _ = runtime.invoke(shop, "lock", [])
  expect runtime.invoke(shop, "is_view", []) == yes
  expect runtime.writable(runtime.read_only(all)) fails :fault(:disconnected)
}

test "an owner's view of its own object leads on to what that holds" {
  var (runtime, shop, wallet, _) = three_agents()
  (cart, purse) = (runtime.invoke(shop, "make_cart", []), runtime.invoke(wallet, "make_cart", []))
  runtime.set(cart, "purse", runtime.read_only(purse))
  _ = runtime.invoke(shop, "keep", [runtime.read_only(cart)])
  for object in [cart, purse] { runtime.release(object) }
  runtime.collect()
  expect runtime.holders(shop) == []
  expect runtime.holders(wallet) == [Holding { holder: :app(shop), objects: 1 }]
  expect runtime.get(runtime.global(shop, "kept"), "total") == :int(5)
}
