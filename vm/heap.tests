const shop = RealmId(1)
const wallet = RealmId(2)
const total = Symbol(0)
const card = Symbol(1)
const pace = Pace { growth_percent: 100, min_bytes: 1000 }

fn heap_with_two_realms() -> Heap {
  var heap = Heap(pace)
  expect heap.add_realm() == shop and heap.add_realm() == wallet
  heap
}

test "a field is found whatever the hint says" (start: u32) {
  var heap = heap_with_two_realms(), hint = start
  cart = heap.new_record([Field { key: card, value: :int(1) }])
  expect heap.get(shop, cart, total, edit hint) == :nil
  heap.set(shop, cart, total, edit hint, :int(5))
  heap.set(shop, cart, card, edit hint, :int(2))
  expect heap.get(shop, cart, total, edit hint) == :int(5)
  expect heap.get(shop, cart, card, edit hint) == :int(2)
}

test "what is stored through a wrapper is wrapped for the owner, and comes back as itself" {
  var heap = heap_with_two_realms(), hint: u32 = 0
  cart = heap.new_record([])
  lines = heap.new_list([:nil])
  visa = heap.new_record([])
  wrapped_visa = cross(visa, wallet, shop)

  heap.set(wallet, cross(cart, shop, wallet), card, edit hint, visa)
  expect heap.get(shop, cart, card, edit hint) == wrapped_visa
  expect heap.get(wallet, cross(cart, shop, wallet), card, edit hint) == visa

  heap.set_item(wallet, cross(lines, shop, wallet), :int(0), visa)
  heap.push(wallet, cross(lines, shop, wallet), visa)
  index = Value.int(each(0, 1))
  expect heap.item(shop, lines, index) == wrapped_visa
  expect heap.item(wallet, cross(lines, shop, wallet), index) == visa
}

test "a disconnect cuts one realm's wrappers, and not the other's" {
  var heap = heap_with_two_realms(), hint: u32 = 0
  cart = cross(heap.new_record([]), shop, wallet)
  cards = cross(heap.new_list([]), wallet, membrane.host)
  heap.disconnect(shop)
  expect heap.get(wallet, cart, total, edit hint) fails :disconnected
  expect heap.size(cards) == 0
}

test "an index has to be a number inside the list" {
  var heap = heap_with_two_realms()
  lines = heap.new_list([:nil])
  expect heap.item(shop, lines, :int(each(-1, 1, Int.min_value()))) fails :out_of_range
  expect heap.set_item(shop, lines, :nil, :nil) fails :wrong_type
}

test "texts are equal by content, and objects by identity" {
  var heap = Heap(pace)
  texts = ["a", "a", "b"].map(text => heap.new_text(text))
  lists = [heap.new_list([]), heap.new_list([])]
  expect heap.are_equal(texts[0], texts[1]) and not heap.are_equal(texts[0], texts[2])
  expect heap.are_equal(lists[0], lists[0]) and not heap.are_equal(lists[0], lists[1])
}
