import membranes { Holding, Party, Program }
import membranes/syntax { assign, closure, define, give, global, int, list, name, nil, record }
import membranes/syntax { throw }
import ./apps { agent, three_agents, yes }

fn holding(holder: Party, objects: Size) -> Holding { Holding { holder, objects } }

test "holders are listed before and after a disconnect, until they let go" {
  var (runtime, shop, wallet, coupons) = three_agents()
  expect runtime.holders(shop) == []

  cart = runtime.invoke(shop, "make_cart", [])
  lines = runtime.get(cart, "lines")
  _ = runtime.invoke(coupons, "keep", [cart])
  basket = runtime.get(runtime.invoke(wallet, "make_cart", []), "lines")
  for object in [cart, lines, cart] { runtime.push(basket, object) }
  runtime.release(lines)

  everyone = [holding(:host, 1), holding(:app(wallet), 2), holding(:app(coupons), 1)]
  expect runtime.holders(shop) == everyone
  runtime.disconnect(shop)
  expect runtime.holders(shop) == everyone
  runtime.collect()
  expect runtime.holders(shop) == everyone

  runtime.release(cart)
  _ = runtime.invoke(coupons, "keep", [:nil])
  expect runtime.holders(shop) == [holding(:app(wallet), 2)]
  runtime.disconnect(wallet)
  expect runtime.holders(shop) == []
}

test "a wrapper is found behind another realm's, whichever way it was stored" {
  var (runtime, shop, wallet, coupons) = three_agents()
  cart = runtime.invoke(shop, "make_cart", [])
  purse = runtime.invoke(wallet, "make_cart", [])
  lines = runtime.get(purse, "lines")
  match each(0..4) {
    0 => runtime.set(purse, "total", cart)
    1 => runtime.set(purse, "new field", cart)
    2 => runtime.set_item(lines, 0, cart)
    else => runtime.push(lines, cart)
  }

  _ = runtime.invoke(coupons, "keep", [purse])
  _ = runtime.invoke(wallet, "keep", [:nil])
  for object in [cart, purse, lines] { runtime.release(object) }
  expect runtime.holders(shop) == [holding(:app(wallet), 1)]
}

test "a wrapper is found in a mini app's own object, whichever way it put it there" {
  (x, box) = (name("x"), name("box"))
  ways: List<List<syntax.Statement>> = [
    [assign("box", list([x]))],
    [assign("box", list(List.filled(9, x)))],
    [assign("box", record([("a", x)]))],
    [assign("box", closure([], [give(x)]))],
    [assign("box", list([])), box.push(x)],
    [assign("box", list([nil()])), box.push(x)],
    [assign("box", list([nil()])), box.set_item(int(0), x)],
    [assign("box", record([])), box.set("a", x)],
    [assign("box", record([("a", nil())])), box.set("a", x)],
  ]

  var (runtime, shop, _, _) = three_agents()
  wallet = runtime.load("wallet", Program([global("box"), define("store", ["x"], each(ways))]))

  // The first call readies the instructions' shortcuts.
  if each(false, true) { _ = runtime.invoke(wallet, "store", [:nil]) }
  cart = runtime.invoke(shop, "make_cart", [])
  _ = runtime.invoke(wallet, "store", [cart])
  runtime.release(cart)
  expect runtime.holders(shop) == [holding(:app(wallet), 1)]
}

test "a wrapper is found at the end of a chain through a hundred realms" {
  var (runtime, shop, _, _) = three_agents()
  program = agent()
  realms = List.filled_by(100, _ => runtime.load("link", program)).reversed()
  var chain = runtime.invoke(shop, "make_cart", [])
  for realm in realms {
    runtime.release(replace(edit chain, runtime.invoke(realm, "make_getter", [chain])))
    expect runtime.holders(shop) == [holding(:app(realms[0]), 1)]
  }
}

test "a realm that only passed an object on doesn't hold it" {
  var (runtime, shop, wallet, _) = three_agents()
  runtime.release(runtime.invoke(wallet, "echo", [runtime.invoke(shop, "make_cart", [])]))
  expect runtime.holders(shop) == []
}

test "the host holds an object that was thrown to it, until it releases that" {
  var (runtime, _, _, _) = three_agents()
  refuse = define("refuse", [], [throw(record([("total", int(5))]))])
  shop = runtime.load("shop", Program([refuse]))
  thrown = runtime.invoke(shop, "refuse", []) catch :thrown(value) { value }
  runtime.collect()
  expect runtime.holders(shop) == [holding(:host, 1)] and runtime.get(thrown, "total") == :int(5)
  runtime.release(thrown)
  expect runtime.holders(shop) == []
}

test "a callback holds what it captured, for as long as someone can call it" {
  var (runtime, shop, wallet, _) = three_agents()
  cart = runtime.invoke(shop, "make_cart", [])
  getter = runtime.invoke(wallet, "make_getter", [cart])
  _ = runtime.invoke(shop, "keep", [getter])
  runtime.release(cart)
  runtime.release(getter)
  expect runtime.holders(shop) == [holding(:app(wallet), 1)]

  // Only the shop could call it.
  runtime.disconnect(shop)
  expect runtime.holders(shop) == []
}

test "a call in progress holds its arguments" {
  var (runtime, shop, wallet, _) = three_agents()
  cart = runtime.invoke(shop, "make_cart", [])
  _ = runtime.invoke(wallet, "catch", [runtime.new_function("audit", 1), cart], (edit inner, _) => {
    inner.release(cart)
    inner.disconnect(shop)
    expect inner.holders(shop) == [holding(:app(wallet), 1)]
    yes
  })

  expect runtime.holders(shop) == []
}

test "a disconnected realm's unfinished call holds nothing" {
  var (runtime, shop, wallet, _) = three_agents()
  cart = runtime.invoke(shop, "make_cart", [])
  audit = runtime.new_function("audit", 1)
  expect runtime.invoke(wallet, "catch", [audit, cart], (edit inner, _) => {
    inner.release(cart)
    inner.disconnect(wallet)
    expect inner.holders(shop) == []
    yes
  }) fails :fault(:disconnected)
}

test "a call that the host gave up leaves nothing held by the call around it" {
  var (runtime, shop, wallet, coupons) = three_agents()
  audit = runtime.new_function("audit", 1)
  _ = runtime.invoke(wallet, "call", [audit], (edit inner, _) => {
    cart = inner.invoke(shop, "make_cart", [])
    expect inner.invoke(coupons, "catch", [audit, cart]) fails :not_served("audit")
    inner.release(cart)
    expect inner.holders(shop) == []
    yes
  })
}
