// What becomes of the visits in progress when the steps run out.
import membranes { Error, HostValue, Options, Program, Runtime }
import membranes/syntax { Statement, assign, attempt, bool, closure, define, give, global, int }
import membranes/syntax { name, repeat_while }
import ./helpers { add, counting, items_of, run }
import ./wallet { balances, shop_and_wallet }

fn endlessly(body: [Statement]) -> Statement { repeat_while(bool(true), body) }

fn shop_program() -> Program {
  Program([
    global("caught"),
    global("n"),
    define("count", [], [assign("n", int(0)), endlessly([add("n", 1)])]),
    define(
      "insist",
      ["f"],
      [assign("n", int(0)), endlessly([attempt([run("f")], "error", [add("n", 1)])])],
    ),
    define("spin", ["f"], [endlessly([run("f")])]),
    define("stuck", [], [attempt([endlessly([])], "error", [assign("caught", bool(true))])]),
  ])
}

test "a shop that calls the wallet without end loses none of its money" {
  max_steps = each(1..=60)
  var (runtime, shop, wallet) = shop_and_wallet(shop_program(), Options { max_steps })
  expect runtime.invoke(shop, "spin", [runtime.global(wallet, "transfer")]) fails :out_of_steps
  expect balances(edit runtime, wallet).sum() == 100
  if max_steps == 11 { expect balances(edit runtime, wallet) == [96, 4] }
}

test "the wallet refunds a payment whose callback is stuck" {
  var (runtime, shop, wallet) = shop_and_wallet(shop_program(), Options { max_steps: 50 })
  stuck = runtime.global(shop, "stuck")
  callback = each(stuck, runtime.new_function("relay", 0))
  expect runtime.invoke(wallet, "pay", [callback], (edit inner, _) => {
    inner.call(stuck, [])
  }) fails :out_of_steps

  expect balances(edit runtime, wallet) == [100, 0]
  expect runtime.global(wallet, "seen") == :fault(:out_of_steps)
  expect runtime.global(shop, "caught") == :nil
}

test "a wallet that is disconnected doesn't get to finish" {
  var (runtime, shop, wallet) = shop_and_wallet(shop_program(), Options { max_steps: 50 })
  (relay, log) = (runtime.new_function("relay", 0), runtime.new_record([]))
  disconnects = each(true, false)
  expect runtime.invoke(wallet, "watch", [relay, log], (edit inner, _) => {
    inner.invoke(shop, "stuck", []) catch error {
      if disconnects { inner.disconnect(wallet) }
      fail error
    }
  }) fails :out_of_steps

  expect runtime.get(log, "seen") == if disconnects { :nil } else { :fault(:out_of_steps) }
}

test "a visit that is stuck takes just its finishing steps, and the next call starts afresh" {
  (finishing_steps, count) = each((0, 10), (5, 15), (Options {}.finishing_steps, 1010))
  var (runtime, shop, _) =
    shop_and_wallet(shop_program(), Options { max_steps: 10, finishing_steps })
  for _ in 0..2 {
    expect runtime.invoke(shop, "count", []) fails :out_of_steps
    expect runtime.global(shop, "n") == :int(count)
  }
}

test "once the steps have run out, a call of another realm takes a step and doesn't start" {
  var (runtime, shop, wallet) =
    shop_and_wallet(shop_program(), Options { max_steps: 11, finishing_steps: 5 })
  expect runtime.invoke(shop, "insist", [runtime.global(wallet, "transfer")]) fails :out_of_steps
  expect balances(edit runtime, wallet) == [96, 4]
  expect runtime.global(shop, "n") == :int(2)

  var served = 0
  expect runtime.invoke(shop, "insist", [runtime.new_function("ping", 0)], (edit _, _) => {
    served += 1
    :nil
  }) fails :out_of_steps

  expect served == 5 and runtime.global(shop, "n") == :int(3)
}

test "the steps can run out on the host's own call, and the visit still gets what it answers" {
  var (runtime, _, wallet) = shop_and_wallet(shop_program(), Options { max_steps: 2 })
  expect runtime.invoke(wallet, "pay", [runtime.new_function("ask", 0)], (edit inner, _) => {
    expect inner.invoke(wallet, "transfer", []) fails :out_of_steps
    :nil
  }) fails :out_of_steps

  expect balances(edit runtime, wallet) == [99, 1]
}

test "any other failure of a host function ends the whole call" {
  var (runtime, shop, wallet) = shop_and_wallet(shop_program(), Options { max_steps: 50 })
  relay = runtime.new_function("relay", 0)
  expect runtime.invoke(wallet, "pay", [relay], (edit inner, _) => {
    inner.invoke(shop, "stuck", []) catch _ { fail Error.released }
  }) fails :released

  // The steps haven't run out, so this isn't passing that on.
  expect runtime.invoke(wallet, "pay", [relay], (edit _, _) => {
    fail Error.out_of_steps
  }) fails :out_of_steps

  expect runtime.global(wallet, "seen") == :nil
}

// `nest` makes a function that calls next, takes n steps however that ends, and logs its label.
fn nester() -> Program {
  body = [attempt([run("next")], "error", [])]
    + counting(name("n"), [])
    + [name("log").push(name("label"))]
  Program([
    define("nest", ["next", "n", "log", "label"], [give(closure([], body))]),
    define("sink", [], [attempt([run("sink")], "error", [endlessly([])])]),
  ])
}

test "each visit has its own steps, even when a realm has several" (needs: List<u8>) {
  var runtime = Runtime(Options { max_steps: needs.size + 1, finishing_steps: 2 })
  realms = ["shop", "wallet"].map(title => runtime.load(title, nester()))
  var chain = runtime.global(realms[1], "sink"), expected = List<HostValue>()
  log = runtime.new_list([])
  for at, need in needs {
    chain = runtime.invoke(realms[at % 2], "nest", [chain, :int(need % 4), log, :int(at)])
    if need % 4 <= 2 { expected.push(:int(at)) }
  }

  expect runtime.call(chain, []) fails :out_of_steps
  expect items_of(edit runtime, log) == expected
}
