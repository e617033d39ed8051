import membranes { Holding, Party }
import ./apps { agent, three_agents, yes }

fn holding(holder: Party, objects: Size) -> Holding { Holding { holder, objects } }

test "holders are listed before and after a disconnect, until they let go" {
  var (runtime, shop, wallet, coupons) = three_agents()
  expect runtime.holders(shop) == []

  cart = runtime.invoke(shop, "make_cart", [])
  lines = runtime.get(cart, "lines")
  _ = runtime.invoke(coupons, "keep", [cart])
  basket = runtime.get(runtime.invoke(wallet, "make_cart", []), "lines")
  for object in [cart, lines, cart] { runtime.push(basket, object) }
  runtime.release(lines)

  everyone = [holding(:host, 1), holding(:app(wallet), 2), holding(:app(coupons), 1)]
  expect runtime.holders(shop) == everyone
  runtime.disconnect(shop)
  expect runtime.holders(shop) == everyone
  runtime.collect()
  expect runtime.holders(shop) == everyone

  runtime.release(cart)
  _ = runtime.invoke(coupons, "keep", [:nil])
  expect runtime.holders(shop) == [holding(:app(wallet), 2)]
  runtime.disconnect(wallet)
  expect runtime.holders(shop) == []
}

test "a wrapper is found behind another realm's, whichever way it was stored" {
  var (runtime, shop, wallet, coupons) = three_agents()
  cart = runtime.invoke(shop, "make_cart", [])
  purse = runtime.invoke(wallet, "make_cart", [])
  lines = runtime.get(purse, "lines")
  match each(0..4) {
    0 => runtime.set(purse, "total", cart)
    1 => runtime.set(purse, "new field", cart)
    2 => runtime.set_item(lines, 0, cart)
    else => runtime.push(lines, cart)
  }

  _ = runtime.invoke(coupons, "keep", [purse])
  _ = runtime.invoke(wallet, "keep", [:nil])
  for object in [cart, purse, lines] { runtime.release(object) }
  expect runtime.holders(shop) == [holding(:app(wallet), 1)]
}

test "a wrapper is found at the end of a chain through a hundred realms" {
  var (runtime, shop, _, _) = three_agents()
  program = agent()
  realms = List.filled_by(100, _ => runtime.load("link", program)).reversed()
  var chain = runtime.invoke(shop, "make_cart", [])
  for realm in realms {
    runtime.release(replace(edit chain, runtime.invoke(realm, "make_getter", [chain])))
    expect runtime.holders(shop) == [holding(:app(realms[0]), 1)]
  }
}

test "a realm that only passed an object on doesn't hold it" {
  var (runtime, shop, wallet, _) = three_agents()
  runtime.release(runtime.invoke(wallet, "echo", [runtime.invoke(shop, "make_cart", [])]))
  expect runtime.holders(shop) == []
}

test "a callback holds what it captured, for as long as someone can call it" {
  var (runtime, shop, wallet, _) = three_agents()
  cart = runtime.invoke(shop, "make_cart", [])
  getter = runtime.invoke(wallet, "make_getter", [cart])
  _ = runtime.invoke(shop, "keep", [getter])
  runtime.release(cart)
  runtime.release(getter)
  expect runtime.holders(shop) == [holding(:app(wallet), 1)]

  // Only the shop could call it.
  runtime.disconnect(shop)
  expect runtime.holders(shop) == []
}

test "a call in progress holds its arguments" {
  var (runtime, shop, wallet, _) = three_agents()
  cart = runtime.invoke(shop, "make_cart", [])
  _ = runtime.invoke(wallet, "catch", [runtime.new_function("audit", 1), cart], (edit inner, _) => {
    inner.release(cart)
    inner.disconnect(shop)
    expect inner.holders(shop) == [holding(:app(wallet), 1)]
    yes
  })

  expect runtime.holders(shop) == []
}
