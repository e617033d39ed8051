// What becomes of the visits in progress when the steps run out.
import membranes { HostValue, Options, Program, Realm, Runtime }
import membranes/syntax { Statement, assign, attempt, bool, define, evaluate, global, int, name }
import membranes/syntax { repeat_while }

fn add(title: Str, amount: Int) -> Statement { assign(title, name(title).plus(int(amount))) }
fn run(title: Str) -> Statement { evaluate(name(title).call([])) }
fn endlessly(body: [Statement]) -> Statement { repeat_while(bool(true), body) }

fn wallet_program() -> Program {
  refund = [add("a", 1), assign("seen", name("error"))]
  Program([
    global("a"),
    global("b"),
    global("seen"),
    define("open", [], [assign("a", int(100)), assign("b", int(0))]),
    define("note", [], []),
    define("transfer", [], [add("a", -1), run("note"), add("b", 1)]),
    define("pay", ["f"], [add("a", -1), attempt([run("f"), add("b", 1)], "error", refund)]),
  ])
}

fn shop_program() -> Program {
  Program([
    global("caught"),
    define("spin", ["f"], [endlessly([run("f")])]),
    define("stuck", [], [attempt([endlessly([])], "error", [assign("caught", bool(true))])]),
  ])
}

fn shop_and_wallet(options: Options) -> (Runtime, Realm, Realm) {
  var runtime = Runtime(options)
  (shop, wallet) = (runtime.load("shop", shop_program()), runtime.load("wallet", wallet_program()))
  _ = runtime.invoke(wallet, "open", [])
  (runtime, shop, wallet)
}

fn balances(edit runtime: Runtime, wallet: Realm) -> List<Int> {
  ["a", "b"].map(title => {
    :int(balance) = runtime.global(wallet, title) else panic("a balance is a number")
    balance
  })
}

test "a shop that calls the wallet without end loses none of its money" {
  max_steps = each(1..=60)
  var (runtime, shop, wallet) = shop_and_wallet(Options { max_steps })
  expect runtime.invoke(shop, "spin", [runtime.global(wallet, "transfer")]) fails :out_of_steps
  expect balances(edit runtime, wallet).sum() == 100
  if max_steps == 11 { expect balances(edit runtime, wallet) == [96, 4] }
}

test "the wallet refunds a payment whose callback is stuck" {
  var (runtime, shop, wallet) = shop_and_wallet(Options { max_steps: 50 })
  expect runtime.invoke(wallet, "pay", [runtime.global(shop, "stuck")]) fails :out_of_steps
  expect balances(edit runtime, wallet) == [100, 0]
  expect runtime.global(shop, "caught") == :nil
}
