const shop = RealmId(1)
const wallet = RealmId(2)
const coupons = RealmId(3)
const cart = Value.local(ObjectId(7))

test "an object arrives as a wrapper, and goes home as itself" {
  in_wallet = cross(cart, shop, wallet)
  expect in_wallet == :wrapper(Wrapper { target: ObjectId(7), owner: shop })
  expect cross(in_wallet, wallet, shop) == cart
}

test "a wrapper that is passed on isn't wrapped again" {
  expect cross(cross(cart, shop, wallet), wallet, coupons) == cross(cart, shop, coupons)
}

test "plain values cross as they are" {
  value: Value = each(:nil, :bool(true), :int(-4), :fault(:wrong_type), :text(ObjectId(7)))
  expect cross(value, shop, wallet) == value
}
