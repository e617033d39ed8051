// A visit has some depth of its own, however deep its caller is.
import membranes { HostValue, Options, Program }
import membranes/syntax { Expr, assign, closure, define, evaluate, give, global, int, name }
import membranes/syntax { read_only, when }
import ./wallet { balances, shop_and_wallet }

// Its `dive(n, f)` calls f from n + 1 calls deep.
fn shop_program() -> Program {
  (n, f) = (name("n"), name("f"))
  deeper = name("dive").call([n.minus(int(1)), f])
  Program([define("dive", ["n", "f"], [when(n.equals(int(0)), [give(f.call([]))]), give(deeper)])])
}

test "a transfer that is called from deep in a recursion is made in full, or not at all" {
  var (runtime, shop, wallet) = shop_and_wallet(shop_program())
  (n, moved) = each((9997, 1), (9998, 1), (9999, 0))
  arguments = [HostValue.int(n), runtime.global(wallet, "transfer")]
  if moved == 1 {
    _ = runtime.invoke(shop, "dive", arguments)
  } else {
    expect runtime.invoke(shop, "dive", arguments) fails :fault(:too_deep)
  }

  expect balances(edit runtime, wallet) == [100 - moved, moved]
}

test "a visit's own depth doesn't cover a call of the host, so the wallet catches that and undoes" {
  var (runtime, shop, wallet) = shop_and_wallet(shop_program()), logged = 0
  (n, moved, seen) = each((9997, 1, HostValue.nil), (9998, 0, HostValue.fault(:too_deep)))
  _ = runtime.invoke(wallet, "set_log", [runtime.new_function("log", 0)])
  _ = runtime.invoke(
    shop,
    "dive",
    [:int(n), runtime.global(wallet, "pay_and_log")],
    (edit _, _) => {
      logged += 1
      :nil
    },
  )

  expect logged == moved and runtime.global(wallet, "seen") == seen
  expect balances(edit runtime, wallet) == [100 - moved, moved]
}

test "an endless recursion stops at the limit, or at its visit's own depth if that is deeper" {
  cases: List<(Int, Int?, Int)> = [
    (10_000, none, 10_000),
    (10_000, 5000, 4999),
    (10_000, 9998, 100),
    (10, none, 10),
    (10, 8, 10),
  ]
  (max_call_depth, dive, count) = each(cases)
  var (runtime, shop, wallet) = shop_and_wallet(shop_program(), Options { max_call_depth })
  sink = runtime.global(wallet, "sink")
  if dive is some(n) {
    expect runtime.invoke(shop, "dive", [:int(n), sink]) fails :fault(:too_deep)
  } else {
    expect runtime.call(sink, []) fails :fault(:too_deep)
  }

  expect runtime.global(wallet, "count") == :int(count)
}

// Its `nest()` goes `levels` calls deep, and its last call is the expression's.
fn nesting_program(levels: Int, last_call: Expr) -> Program {
  n = name("n")
  deeper = name("descend").call([n.minus(int(1))])
  first_call = if levels == 2 { last_call } else { name("descend").call([int(levels - 3)]) }
  Program([
    global("other"),
    define("meet", ["f"], [assign("other", name("f"))]),
    define("inlined", [], [give(int(7))]),
    define("plain", [], [evaluate(int(0)), give(int(7))]),
    define("descend", ["n"], [when(n.equals(int(0)), [give(last_call)]), give(deeper)]),
    define("nest", [], [give(first_call)]),
  ])
}

test "a call of any kind is refused just when it is past the limit and its visit's own depth" {
  (max_call_depth, own_depth) = each((2, 2), (10, 10), (100, 100), (101, 100), (150, 100))
  (below, levels) =
    (each(1, max_call_depth / 2, max_call_depth - 1), each(2, own_depth, own_depth + 1))
  (callee, is_local) = each(
    (name("inlined"), true),
    (name("plain"), true),
    (closure([], [give(int(7))]), true),
    (read_only(name("plain")), true),
    (name("other"), false),
  )

  var (runtime, shop, wallet) = shop_and_wallet(shop_program(), Options { max_call_depth })
  program = nesting_program(levels, callee.call([]))
  coupons = runtime.load("coupons", program)
  if not is_local {
    other = each(
      runtime.global(runtime.load("other", program), "plain"),
      runtime.new_function("seven", 0),
    )
    _ = runtime.invoke(coupons, "meet", [other])
  }

  // It makes no difference that an earlier visit went past the limit.
  if each(false, true) {
    deepest = [HostValue.int(max_call_depth - 2), runtime.global(wallet, "sink")]
    expect runtime.invoke(shop, "dive", deepest) fails :fault(:too_deep)
  }

  arguments = [HostValue.int(below - 1), runtime.global(coupons, "nest")]
  if below + levels <= max_call_depth or (is_local and levels <= own_depth) {
    expect runtime.invoke(shop, "dive", arguments, (edit _, _) => :int(7)) == :int(7)
  } else {
    expect runtime.invoke(shop, "dive", arguments) fails :fault(:too_deep)
  }
}

test "a host function isn't a visit, so it has no depth of its own" {
  var (runtime, shop, _) = shop_and_wallet(shop_program(), Options { max_call_depth: 10 })
  relay = runtime.new_function("relay", 0)
  expect runtime.invoke(shop, "dive", [:int(8), relay], (edit inner, _) => {
    inner.call(relay, [], (edit _, _) => :nil)
  }) fails :fault(:too_deep)
}
