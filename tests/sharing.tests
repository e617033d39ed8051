import ./apps { no, three_agents, yes }

test "an object has one identity wherever it goes, and comes home as itself" {
  var (runtime, shop, wallet, coupons) = three_agents()
  cart = runtime.invoke(shop, "make_cart", [])
  _ = runtime.invoke(wallet, "keep", [cart])

  // The wallet passes it to the coupons app itself, which passes it on to the shop.
  _ = runtime.invoke(wallet, "call", [runtime.global(coupons, "keep")])
  expect runtime.invoke(coupons, "is_kept", [cart]) == yes
  expect runtime.invoke(coupons, "call", [runtime.global(shop, "is_kept")]) == yes
  expect runtime.global(coupons, "kept") == cart
  expect runtime.invoke(coupons, "is_kept", [runtime.invoke(shop, "make_cart", [])]) == no
}

test "an object is live, and whatever is reached through it has the same owner" {
  var (runtime, shop, wallet, _) = three_agents()
  cart = runtime.invoke(shop, "make_cart", [])
  _ = runtime.invoke(wallet, "set", [cart])
  expect runtime.invoke(shop, "get", [cart]) == :int(9)

  line = runtime.invoke(wallet, "item", [runtime.get(cart, "lines")])
  expect line is :object(handle) and runtime.name(handle.owner()) == "shop"
}

test "the host makes and changes records and lists" {
  var (runtime, shop, _, _) = three_agents()
  lines = runtime.new_list([:text("tea")])
  cart = runtime.new_record([("total", :int(1)), ("lines", lines), ("total", :int(2))])
  expect cart is :object(handle) and handle.owner() == :host
  expect runtime.invoke(shop, "get", [cart]) == :int(2)
  expect runtime.get(cart, "lines") == lines and runtime.get(cart, "unheard of") == :nil

  runtime.set(cart, "total", :text("free"))
  runtime.push(lines, cart)
  runtime.set_item(lines, 0, yes)
  expect runtime.invoke(shop, "get", [runtime.item(lines, 1)]) == :text("free")
  expect runtime.invoke(shop, "item", [lines]) == yes and runtime.size(lines) == 2
}

test "the host's mistakes are errors" {
  var (runtime, shop, _, _) = three_agents()
  expect runtime.invoke(shop, "checkout", []) fails :no_such_global("checkout")
  expect runtime.invoke(shop, "kept", []) fails :fault(:wrong_type)
  expect runtime.invoke(shop, "echo", List.filled(each(0, 2, 257), yes)) fails :fault(
    :wrong_argument_count
  )
}

test "a callback runs in its own realm, and what it gives back is wrapped or unwrapped" {
  var (runtime, shop, wallet, coupons) = three_agents()
  cart = runtime.invoke(shop, "make_cart", [])
  getter = runtime.invoke(wallet, "make_getter", [cart])
  expect runtime.invoke(each(shop, wallet, coupons), "call", [getter]) == cart
  runtime.disconnect(wallet)
  expect runtime.invoke(shop, "call", [getter]) fails :fault(:disconnected)
}

test "a thrown object is wrapped on its way out, and unwrapped on its way home" {
  var (runtime, shop, wallet, coupons) = three_agents()
  cart = runtime.invoke(shop, "make_cart", [])
  throw = runtime.global(each(shop, wallet), "throw")
  expect runtime.call(throw, [cart]) fails :thrown(cart)
  expect runtime.invoke(shop, "catch", [throw, cart]) == yes

  _ = runtime.invoke(coupons, "keep", [cart])
  expect runtime.invoke(coupons, "catch", [throw, cart]) == yes
  runtime.disconnect(shop)
  expect runtime.invoke(coupons, "call", [runtime.global(coupons, "get")]) fails :fault(
    :disconnected
  )
}
