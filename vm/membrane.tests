const shop = RealmId(1)
const wallet = RealmId(2)
const coupons = RealmId(3)
const cart = Value.local(7)

// The shop owns every object here.
fn sent(value: Value, from: RealmId, to: RealmId) -> Value {
  cross(value, from, to, _ => to == shop)
}

test "an object arrives as a wrapper, and goes home as itself" {
  in_wallet = sent(cart, shop, wallet)
  expect in_wallet.is_wrapper() and in_wallet.place() == 7
  expect sent(in_wallet, wallet, shop) == cart
}

test "a wrapper that is passed on isn't wrapped again" {
  expect sent(sent(cart, shop, wallet), wallet, coupons) == sent(cart, shop, coupons)
}

test "a view is the same whoever makes it, and comes home as a view" {
  view = cart.read_only()
  expect view.is_view() and view.place() == 7 and view.original() == cart
  expect sent(cart, shop, wallet).read_only() == view and view.read_only() == view
  expect sent(view, shop, wallet) == view and sent(view, wallet, shop) == view
}

test "a view fits in a cell just when its original does" {
  object = Value.local(each(0, (1 << 28) - 1, 1 << 28))
  expect (i32.of(Int(object.read_only())) is none) == (i32.of(Int(object)) is none)
}

test "plain values cross as they are" {
  value: Value = each(
    nil_value,
    true_value,
    Value.small(-4),
    Value.fault(:wrong_type),
    Value.text(7),
    Value.large(7),
  )
  expect sent(value, shop, wallet) == value and value.read_only() == value
  expect not value.is_view()
}
