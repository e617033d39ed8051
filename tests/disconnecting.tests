import ./apps { three_agents, yes }

test "every use by a mini app of a disconnected realm's objects fails" {
  var (runtime, shop, wallet, _) = three_agents()
  cart = runtime.invoke(shop, "make_cart", [])
  object = each(cart, runtime.get(cart, "lines"), runtime.global(shop, "echo"))
  runtime.disconnect(shop)

  use = each("get", "set", "item", "set_item", "push", "size", "call")
  expect runtime.invoke(wallet, use, [object]) fails :fault(:disconnected)
}

test "every use by the host of a disconnected realm's objects fails" {
  var (runtime, shop, _, _) = three_agents()
  cart = runtime.invoke(shop, "make_cart", [])
  (lines, echo) = (runtime.get(cart, "lines"), runtime.global(shop, "echo"))
  runtime.disconnect(shop)
  runtime.disconnect(shop)

  expect not runtime.is_connected(shop)
  expect runtime.get(cart, "total") fails :fault(:disconnected)
  expect runtime.set(cart, "total", yes) fails :fault(:disconnected)
  expect runtime.item(lines, 0) fails :fault(:disconnected)
  expect runtime.set_item(lines, 0, yes) fails :fault(:disconnected)
  expect runtime.push(lines, yes) fails :fault(:disconnected)
  expect runtime.size(lines) fails :fault(:disconnected)
  expect runtime.call(echo, [yes]) fails :fault(:disconnected)
  expect runtime.global(shop, "kept") fails :fault(:disconnected)
  expect runtime.invoke(shop, "echo", [yes]) fails :fault(:disconnected)
}

test "an object outlives the realm that passed it on" {
  var (runtime, shop, wallet, coupons) = three_agents()
  _ = runtime.invoke(wallet, "keep", [runtime.invoke(shop, "make_cart", [])])
  _ = runtime.invoke(wallet, "call", [runtime.global(coupons, "keep")])
  runtime.disconnect(wallet)
  expect runtime.is_connected(shop) and runtime.is_connected(coupons)
  expect runtime.invoke(coupons, "call", [runtime.global(coupons, "get")]) == :int(5)
}

test "a cut wrapper keeps its identity" {
  var (runtime, shop, wallet, coupons) = three_agents()
  cart = runtime.invoke(shop, "make_cart", [])
  _ = runtime.invoke(wallet, "keep", [cart])
  runtime.disconnect(shop)
  expect runtime.invoke(wallet, "is_kept", [runtime.invoke(coupons, "echo", [cart])]) == yes
}

test "a mini app can catch the failure and carry on" {
  var (runtime, shop, wallet, _) = three_agents()
  echo = runtime.global(shop, "echo")
  runtime.disconnect(shop)
  _ = runtime.invoke(wallet, "catch", [echo, yes])
  expect runtime.global(wallet, "kept") == :fault(:disconnected)
}

test "a connected realm's callback throws `disconnected` if it uses a cut wrapper" {
  var (runtime, shop_a, shop_b, catalog) = three_agents()
  cart = runtime.invoke(shop_b, "make_cart", [])
  callback = runtime.global(shop_a, "get")
  _ = runtime.invoke(catalog, "keep", [cart])
  expect runtime.invoke(catalog, "call", [callback]) == :int(5)

  runtime.disconnect(shop_b)
  _ = runtime.invoke(catalog, "catch", [callback, cart])
  expect runtime.global(catalog, "kept") == :fault(:disconnected) and runtime.is_connected(shop_a)
}
