// Three teams' mini apps share a cart and some callbacks, until the host disconnects one of them.
import membranes { Error, HostCall, HostValue, Program, Realm, Runtime }
import membranes/syntax { assign, attempt, closure, define, evaluate, fault, give, global, int }
import membranes/syntax { let, name, record, text, throw, when }

// Owns the cart, and asks a callback for its discount.
fn shop() -> Program {
  (cart, say) = (name("cart"), name("say"))
  open = [assign("cart", record([("total", int(1200))])), assign("offer", name("callback"))]

  take_discount = [
    let("discount", name("offer").call([cart])),
    cart.set("total", cart.get("total").minus(name("discount").get("cents"))),
    cart.set("discount", name("discount")),
  ]

  go_without = [
    when(name("error").equals(fault(:disconnected)).negated(), [throw(name("error"))]),
    evaluate(say.call([text("coupons are gone, so there is no discount")])),
  ]

  check_out = [
    attempt(take_discount, "error", go_without),
    let("receipt", name("pay").call([cart, say])),
    when(name("receipt").get("cart").equals(cart), [
      evaluate(say.call([text("the receipt has my very own cart")])),
    ]),
  ]

  Program([
    global("cart"),
    global("offer"),
    define("open", ["callback"], open),
    define("check_out", ["pay", "say"], check_out),
  ])
}

// Makes a callback that takes a percentage off a cart.
fn coupons() -> Program {
  cents = name("cart").get("total").times(name("percent")).divided_by(int(100))
  callback = closure(["cart"], [give(record([("cents", cents)]))])
  Program([define("offer", ["percent"], [give(callback)])])
}

// Charges for a cart, and remembers the discount that it found there.
fn wallet() -> Program {
  cart = name("cart")
  pay = [
    assign("last_discount", cart.get("discount")),
    evaluate(name("say").call([text("charged ").joined(cart.get("total"))])),
    give(record([("cart", cart)])),
  ]

  Program([global("last_discount"), define("pay", ["cart", "say"], pay)])
}

// The host has one function, `say`.
fn serve(edit runtime: Runtime, call: HostCall) -> HostValue fails Error {
  [:text(words)] = call.arguments else fail Error.fault(:wrong_type)
  Console.print("{runtime.name(call.caller)}: {words}")
  :nil
}

fn print_holders(runtime: Runtime, realm: Realm) {
  holders = runtime.holders(realm).map(row => "{runtime.name(row.holder)} has {row.objects}")
  Console.print("host: of the objects of {runtime.name(:app(realm))}, {holders.join(" and ")}")
}

fn main() {
  var runtime = Runtime()
  shop_realm = runtime.load("shop", shop())
  coupons_realm = runtime.load("coupons", coupons())
  pay = runtime.global(runtime.load("wallet", wallet()), "pay")
  say = runtime.new_function("say", 1)

  // The host introduces the mini apps, and then lets go of the callback that it passed along.
  offer = runtime.invoke(coupons_realm, "offer", [:int(25)])
  _ = runtime.invoke(shop_realm, "open", [offer])
  runtime.release(offer)
  _ = runtime.invoke(shop_realm, "check_out", [pay, say], serve)

  Console.print("host: disconnecting coupons")
  runtime.disconnect(coupons_realm)
  print_holders(runtime, coupons_realm)

  // The shop starts a new cart, but still has the old callback.
  _ = runtime.invoke(shop_realm, "open", [runtime.global(shop_realm, "offer")])
  _ = runtime.invoke(shop_realm, "check_out", [pay, say], serve)
}
