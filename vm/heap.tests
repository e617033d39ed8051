const shop = RealmId(1)
const wallet = RealmId(2)
const total = Symbol(0)
const card = Symbol(1)
const pace = Pace { growth_percent: 100, min_bytes: 1000 }

fn heap_with_two_realms() -> Heap {
  var heap = Heap(pace)
  expect heap.add_realm() == shop and heap.add_realm() == wallet
  heap
}

test "a field is found whatever the hint says" (start: u32) {
  var heap = heap_with_two_realms()
  var hint = Hint { position: start }
  var card_hint = Hint { position: start }
  literal = heap.blank_record(shop, heap.shape([card]))
  heap.fill(literal, contents_offset, Value.small(1))
  cart = each(literal, heap.new_record(shop, [Field { key: card, value: Value.small(1) }]))
  expect heap.get(shop, cart, total, edit hint) == nil_value
  heap.set(shop, cart, total, edit hint, Value.small(5))
  heap.set(shop, cart, card, edit card_hint, Value.small(2))
  expect heap.get(shop, cart, total, edit hint) == Value.small(5)
  expect heap.get(shop, cart, card, edit card_hint) == Value.small(2)
}

test "what is stored through a wrapper is wrapped for the owner, and comes back as itself" {
  var heap = heap_with_two_realms(), hint = Hint {}
  cart = heap.new_record(shop, [])
  lines = heap.new_list(shop, [nil_value])
  visa = heap.new_record(wallet, [])
  wrapped_visa = heap.cross(visa, wallet, shop)

  heap.set(wallet, heap.cross(cart, shop, wallet), card, edit hint, visa)
  expect heap.get(shop, cart, card, edit hint) == wrapped_visa
  expect heap.get(wallet, heap.cross(cart, shop, wallet), card, edit hint) == visa

  heap.set_item(wallet, heap.cross(lines, shop, wallet), Value.small(0), visa)
  heap.push(wallet, heap.cross(lines, shop, wallet), visa)
  index = Value.small(each(0, 1))
  expect heap.item(shop, lines, index) == wrapped_visa
  expect heap.item(wallet, heap.cross(lines, shop, wallet), index) == visa
}

test "a disconnect cuts one realm's wrappers, and not the other's" {
  var heap = heap_with_two_realms(), hint = Hint {}
  (record, list) = (heap.new_record(shop, []), heap.new_list(wallet, []))
  cart = heap.cross(record, shop, wallet)
  cards = heap.cross(list, wallet, membrane.host)
  heap.disconnect(shop)
  expect heap.get(wallet, cart, total, edit hint) fails :disconnected
  expect heap.size(membrane.host, cards) == 0
}

test "an index has to be a number inside the list" {
  var heap = heap_with_two_realms()
  lines = heap.new_list(shop, [nil_value])
  index = heap.new_number(each(-1, 1, Int.min_value()))
  expect heap.item(shop, lines, index) fails :out_of_range
  expect heap.set_item(shop, lines, nil_value, nil_value) fails :wrong_type
}

test "texts are equal by content, and objects by identity" {
  var heap = Heap(pace)
  texts = ["a", "a", "b"].map(text => heap.new_text(text))
  lists = [heap.new_list(shop, []), heap.new_list(shop, [])]
  expect heap.are_equal(texts[0], texts[1]) and not heap.are_equal(texts[0], texts[2])
  expect heap.are_equal(lists[0], lists[0]) and not heap.are_equal(lists[0], lists[1])
}

test "nobody can write through a view, and whatever is read through it is one too" {
  var heap = heap_with_two_realms(), hint = Hint {}
  visa = heap.new_record(wallet, [])
  lines = heap.new_list(shop, [heap.cross(visa, wallet, shop), Value.small(4)])
  cart = heap.new_record(shop, [Field { key: card, value: lines }]).read_only()
  user = each(shop, wallet, membrane.host)

  seen = heap.get(user, cart, card, edit hint)
  expect seen == lines.read_only() and heap.size(user, seen) == 2
  expect heap.item(user, seen, Value.small(0)) == visa.read_only()
  expect heap.item(user, seen, Value.small(1)) == Value.small(4)

  heap.max_bytes = 0
  index = each(Value.small(0), Value.small(9), nil_value)
  expect heap.set(user, cart, each(card, total), edit hint, nil_value) fails :read_only
  expect heap.set_item(user, seen, index, nil_value) fails :read_only
  expect heap.push(user, seen, nil_value) fails :read_only

  expect heap.set(user, seen, card, edit hint, nil_value) fails :wrong_type
  expect heap.set_item(user, cart, index, nil_value) fails :wrong_type
  expect heap.push(user, cart, nil_value) fails :wrong_type
}

test "only the owner gets a view's original, and a cut view is only cut" {
  var heap = heap_with_two_realms()
  lines = heap.new_list(shop, [])
  (view, wrapper) = (lines.read_only(), heap.cross(lines, shop, wallet))
  expect heap.writable(shop, view) == lines
  expect heap.writable(each(wallet, membrane.host), view) fails :read_only

  heap.disconnect(shop)
  expect heap.writable(wallet, view) fails :disconnected
  expect heap.push(wallet, view, nil_value) fails :disconnected
  expect heap.writable(wallet, wrapper) == wrapper
  expect heap.are_equal(view, wrapper) and heap.are_equal(wrapper, view)
}

test "a view keeps its object alive, follows it, and counts for anyone but the owner" {
  var heap = heap_with_two_realms()
  _ = heap.new_list(shop, [])
  view = heap.new_list(shop, [Value.small(7)]).read_only()
  box = heap.new_list(shop, [view])
  roots = [Root { holder: shop, value: box }, Root { holder: wallet, value: view }]
  expect heap.holders(roots, shop) == [(wallet, 1)]

  moved = heap.collect(:all, roots[..1], 0).moved(box)
  kept = heap.item(shop, moved, Value.small(0))
  expect kept.is_view() and kept.place() == 0
  expect heap.item(shop, kept, Value.small(0)) == Value.small(7)
}

test "a removed item is crossed for whoever takes it, and its list holds nothing more of it" {
  var heap = heap_with_two_realms()
  visa = heap.new_record(wallet, [])
  lines = heap.new_list(shop, [Value.small(1), heap.cross(visa, wallet, shop)])

  // The list is in its own cells, or has moved to a store.
  if each(false, true) { _ = heap.new_list(shop, []) }
  if each(false, true) { heap.push(shop, lines, Value.small(2)) }
  size = heap.size(shop, lines)

  expect heap.remove_item(wallet, heap.cross(lines, shop, wallet), Value.small(1)) == visa
  expect heap.size(shop, lines) == size - 1
  expect heap.holders([Root { holder: shop, value: lines }], wallet) == []
}

test "a removal fails as a read would, or else for a view, and changes nothing" {
  var heap = heap_with_two_realms()
  lines = heap.new_list(shop, [Value.small(7)])
  (user, before) = (each(shop, wallet, membrane.host), copy heap.narrow_cells())
  list = each(heap.cross(lines, shop, user), lines.read_only())
  expect heap.remove_item(user, list, Value.small(each(-1, 1))) fails :out_of_range
  expect heap.remove_item(user, list, nil_value) fails :wrong_type
  expect heap.remove_item(user, lines.read_only(), Value.small(0)) fails :read_only

  heap.disconnect(shop)
  if user != shop {
    expect heap.remove_item(user, list, Value.small(0)) fails :disconnected
  }

  expect heap.narrow_cells() == before
}

test "a young item that moves to another card of an old list survives a collection" {
  var heap = heap_with_two_realms()
  var lines = heap.new_list(shop, List.filled(200, Value.small(each(1, 1 << 40))))
  for _ in 0..3 {
    lines = heap.collect(:young, [Root { holder: shop, value: lines }], 0).moved(lines)
  }

  _ = heap.new_list(shop, [])
  at = each(1..200)
  heap.set_item(shop, lines, Value.small(at), heap.new_list(shop, [Value.small(7)]))
  _ = heap.remove_item(shop, lines, Value.small(0))
  _ = heap.collect(:young, [Root { holder: shop, value: lines }], 0)
  _ = heap.new_list(shop, List.filled(9, nil_value))
  young = heap.item(shop, lines, Value.small(at - 1))
  expect heap.item(shop, young, Value.small(0)) == Value.small(7)
}

// Does one thing to the list or the record, with a value that may not fit in a cell.
fn Heap.change(edit self, list: Value, record: Value, choice: u8) fails Fault {
  var hint = Hint {}
  value = Value.small(if choice >= 200 { 1 << 40 } else { 1 })
  match choice % 8 {
    0 => @set_item(shop, list, Value.small(0), value)
    1..=3 => @set(shop, record, Symbol(choice / 8), edit hint, value)
    else => @push(shop, list, value)
  }
}

type Choices = List<u8> where it.size <= 100

test "a change is refused just if it can't fit, wherever the pages start" (choices: Choices) {
  var heap = heap_with_two_realms()
  _ = heap.blank_list(shop, 180 + choices.sum(choice => Int(choice)) % 80)
  record = heap.blank_record(shop, heap.shape([total, card]))
  list = heap.new_list(shop, [nil_value])
  for choice in choices {
    var free = copy heap, least = heap.bytes_used()
    free.max_bytes = none
    free.change(list, record, choice)
    loop {
      heap.max_bytes = least
      heap.change(list, record, choice) catch :out_of_memory {
        least += cell_bytes
        continue
      }

      break
    }

    expect heap.bytes_used() == least <= free.bytes_used()
    if choice % 3 > 0 { heap = free }
  }
}

// A window is a list that keeps only its latest few items.
type Growth = list | record | window(Size)

// Adds 100 values to one object, and returns how many times it had to take more memory.
fn moves(growth: Growth, extent: Extent, collects_after: fn(Int) -> Bool) -> Int {
  var heap = heap_with_two_realms(), count = 0
  var object = if growth == :record {
    heap.blank_record(shop, heap.shape([]))
  } else {
    heap.blank_list(shop, 0)
  }

  for added in 1..=100 {
    // Something newer keeps a list from growing in place.
    _ = heap.blank_list(shop, 0)
    before = heap.bytes_used()
    if growth == :record {
      var hint = Hint {}
      heap.set(shop, object, Symbol(u32(added)), edit hint, nil_value)
    } else {
      heap.push(shop, object, nil_value)
    }

    if heap.bytes_used() > before { count += 1 }
    if growth is :window(size) and added > size {
      _ = heap.remove_item(shop, object, Value.small(0))
    }

    if collects_after(added) {
      object = heap.collect(extent, [Root { holder: shop, value: object }], 0).moved(object)
    }
  }

  count
}

test "however an object grows and however often collections fall due, it moves at most once more" {
  growth = each([1, 7, 30, 60, 64, 90].map(size => Growth.window(size)) + [:list, :record])
  (extent, period) = (each(Extent.young, Extent.all), each(1..70))
  expect moves(growth, extent, added => added % period == 0)
    <= moves(growth, extent, _ => false) + 1
}

test "a short list only keeps spare room if it is in use, and memory isn't short" {
  var heap = heap_with_two_realms()
  var list = heap.blank_list(shop, 0)
  (is_new, extent, trim, size, room) = each(
    (true, Extent.young, Trim.usual, 9, 9),
    (false, Extent.all, Trim.usual, 9, 32),
    (false, Extent.all, Trim.usual, 1, 8),
    (false, Extent.all, Trim.tight, 9, 9),
  )

  if not is_new {
    list = heap.collect(:all, [Root { holder: shop, value: list }], 0).moved(list)
  }

  _ = heap.blank_list(shop, 0)
  for _ in 0..9 { heap.push(shop, list, nil_value) }
  for _ in size..9 { _ = heap.remove_item(shop, list, Value.small(0)) }
  _ = heap.collect(extent, [Root { holder: shop, value: list }], 0, trim)
  expect heap.bytes_used() == (cells_for(0) + cells_for(room)) * cell_bytes
}
