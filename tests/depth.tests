// A visit has some depth of its own, however deep its caller is.
import membranes { Error, HostValue, Options, Program, Realm, Runtime }
import membranes/syntax { assign, define, evaluate, give, global, int, name, when }

// Its `dive(n, f)` calls f from n + 1 calls deep.
fn shop_program() -> Program {
  (n, f) = (name("n"), name("f"))
  deeper = name("dive").call([n.minus(int(1)), f])
  Program([define("dive", ["n", "f"], [when(n.equals(int(0)), [give(f.call([]))]), give(deeper)])])
}

fn wallet_program() -> Program {
  Program([
    global("a"),
    global("b"),
    global("count"),
    define("open", [], [assign("a", int(100)), assign("b", int(0)), assign("count", int(0))]),
    define("note", [], []),
    define(
      "transfer",
      [],
      [
        assign("a", name("a").minus(int(1))),
        evaluate(name("note").call([])),
        assign("b", name("b").plus(int(1))),
      ],
    ),
    define(
      "sink",
      [],
      [assign("count", name("count").plus(int(1))), evaluate(name("sink").call([]))],
    ),
  ])
}

fn with_shop_and_wallet(options: Options = Options {}) -> (Runtime, Realm, Realm) {
  var runtime = Runtime(options)
  (shop, wallet) = (runtime.load("shop", shop_program()), runtime.load("wallet", wallet_program()))
  _ = runtime.invoke(wallet, "open", [])
  (runtime, shop, wallet)
}

test "a transfer that is called from deep in a recursion is made in full, or not at all" {
  var (runtime, shop, wallet) = with_shop_and_wallet()
  (n, moved) = each((9997, 1), (9998, 1), (9999, 0))
  arguments = [HostValue.int(n), runtime.global(wallet, "transfer")]
  if moved == 1 {
    _ = runtime.invoke(shop, "dive", arguments)
  } else {
    expect runtime.invoke(shop, "dive", arguments) fails :fault(:too_deep)
  }

  expect runtime.global(wallet, "a") == :int(100 - moved)
  expect runtime.global(wallet, "b") == :int(moved)
}

test "an endless recursion stops at the limit, or at its visit's own depth if that is deeper" {
  cases: List<(Int, Int?, Int)> = [
    (10_000, none, 10_000),
    (10_000, 5000, 4999),
    (10_000, 9998, 100),
    (10, none, 10),
    (10, 8, 10),
  ]
  (max_call_depth, dive, count) = each(cases)
  var (runtime, shop, wallet) = with_shop_and_wallet(Options { max_call_depth })
  sink = runtime.global(wallet, "sink")
  if dive is some(n) {
    expect runtime.invoke(shop, "dive", [:int(n), sink]) fails :fault(:too_deep)
  } else {
    expect runtime.call(sink, []) fails :fault(:too_deep)
  }

  expect runtime.global(wallet, "count") == :int(count)
}
