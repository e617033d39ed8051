import system { FakeLog, FakeStdout }

test "the shop carries on without the coupons" {
  var stdout = FakeStdout.new()
  code = with Console = edit stdout, Log = FakeLog.new() { main() }
  expect code == 0
  expect stdout.out.utf8_lossy().lines() == [
    "wallet: charged 900",
    "shop: the receipt has my very own cart",
    "host: disconnecting coupons",
    "host: of the objects of coupons, shop has 2 and wallet has 1",
    "shop: coupons are gone, so there is no discount",
    "wallet: charged 1200",
    "shop: the receipt has my very own cart",
  ]
}
