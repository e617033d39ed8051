const shop = RealmId(1)
const wallet = RealmId(2)
const total = Symbol(0)
const card = Symbol(1)
const pace = Pace { growth_percent: 100, min_bytes: 1000 }

fn heap_with_two_realms() -> Heap {
  var heap = Heap(pace)
  expect heap.add_realm() == shop and heap.add_realm() == wallet
  heap
}

test "a field is found whatever the hint says" (start: u32) {
  var heap = heap_with_two_realms()
  var hint = Hint { position: start }
  var card_hint = Hint { position: start }
  literal = heap.blank_record(shop, heap.shape([card]))
  heap.fill(literal, contents_offset, Value.small(1))
  cart = each(literal, heap.new_record(shop, [Field { key: card, value: Value.small(1) }]))
  expect heap.get(shop, cart, total, edit hint) == nil_value
  heap.set(shop, cart, total, edit hint, Value.small(5))
  heap.set(shop, cart, card, edit card_hint, Value.small(2))
  expect heap.get(shop, cart, total, edit hint) == Value.small(5)
  expect heap.get(shop, cart, card, edit card_hint) == Value.small(2)
}

test "what is stored through a wrapper is wrapped for the owner, and comes back as itself" {
  var heap = heap_with_two_realms(), hint = Hint {}
  cart = heap.new_record(shop, [])
  lines = heap.new_list(shop, [nil_value])
  visa = heap.new_record(wallet, [])
  wrapped_visa = heap.cross(visa, wallet, shop)

  heap.set(wallet, heap.cross(cart, shop, wallet), card, edit hint, visa)
  expect heap.get(shop, cart, card, edit hint) == wrapped_visa
  expect heap.get(wallet, heap.cross(cart, shop, wallet), card, edit hint) == visa

  heap.set_item(wallet, heap.cross(lines, shop, wallet), Value.small(0), visa)
  heap.push(wallet, heap.cross(lines, shop, wallet), visa)
  index = Value.small(each(0, 1))
  expect heap.item(shop, lines, index) == wrapped_visa
  expect heap.item(wallet, heap.cross(lines, shop, wallet), index) == visa
}

test "a disconnect cuts one realm's wrappers, and not the other's" {
  var heap = heap_with_two_realms(), hint = Hint {}
  (record, list) = (heap.new_record(shop, []), heap.new_list(wallet, []))
  cart = heap.cross(record, shop, wallet)
  cards = heap.cross(list, wallet, membrane.host)
  heap.disconnect(shop)
  expect heap.get(wallet, cart, total, edit hint) fails :disconnected
  expect heap.size(membrane.host, cards) == 0
}

test "an index has to be a number inside the list" {
  var heap = heap_with_two_realms()
  lines = heap.new_list(shop, [nil_value])
  index = heap.new_number(each(-1, 1, Int.min_value()))
  expect heap.item(shop, lines, index) fails :out_of_range
  expect heap.set_item(shop, lines, nil_value, nil_value) fails :wrong_type
}

test "texts are equal by content, and objects by identity" {
  var heap = Heap(pace)
  texts = ["a", "a", "b"].map(text => heap.new_text(text))
  lists = [heap.new_list(shop, []), heap.new_list(shop, [])]
  expect heap.are_equal(texts[0], texts[1]) and not heap.are_equal(texts[0], texts[2])
  expect heap.are_equal(lists[0], lists[0]) and not heap.are_equal(lists[0], lists[1])
}

// Does one thing to the list or the record, with a value that may not fit in a cell.
fn Heap.change(edit self, list: Value, record: Value, choice: u8) fails Fault {
  var hint = Hint {}
  value = Value.small(if choice >= 200 { 1 << 40 } else { 1 })
  match choice % 8 {
    0 => @set_item(shop, list, Value.small(0), value)
    1..=3 => @set(shop, record, Symbol(choice / 8), edit hint, value)
    else => @push(shop, list, value)
  }
}

type Choices = List<u8> where it.size <= 100

test "a change is refused just if it can't fit, wherever the pages start" (choices: Choices) {
  var heap = heap_with_two_realms()
  _ = heap.blank_list(shop, 180 + choices.sum(choice => Int(choice)) % 80)
  record = heap.blank_record(shop, heap.shape([total, card]))
  list = heap.new_list(shop, [nil_value])
  for choice in choices {
    var free = copy heap, least = heap.bytes_used()
    free.max_bytes = none
    free.change(list, record, choice)
    loop {
      heap.max_bytes = least
      heap.change(list, record, choice) catch :out_of_memory {
        least += cell_bytes
        continue
      }

      break
    }

    expect heap.bytes_used() == least <= free.bytes_used()
    if choice % 3 > 0 { heap = free }
  }
}
