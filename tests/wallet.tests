// A wallet that moves money from `a` to `b`, for the tests that try to stop it halfway.
import membranes { Options, Program, Realm, Runtime }
import membranes/syntax { Statement, assign, attempt, define, global, int, name }
import ./helpers { add, run }

// Moves 1 if the function with this name returns. Otherwise gives it back, and keeps the error.
fn payment(callee: Str) -> List<Statement> {
  refund = [add("a", 1), assign("seen", name("error"))]
  [add("a", -1), attempt([run(callee), add("b", 1)], "error", refund)]
}

fn wallet_program() -> Program {
  Program([
    global("a"),
    global("b"),
    global("seen"),
    global("count"),
    global("log"),
    define("open", [], [assign("a", int(100)), assign("b", int(0)), assign("count", int(0))]),
    define("note", [], []),
    define("transfer", [], [add("a", -1), run("note"), add("b", 1)]),
    define("pay", ["f"], payment("f")),
    define("set_log", ["f"], [assign("log", name("f"))]),
    define("pay_and_log", [], payment("log")),
    define("watch", ["f", "x"], [attempt([run("f")], "e", [name("x").set("seen", name("e"))])]),
    define("sink", [], [add("count", 1), run("sink")]),
  ])
}

// Loads a shop, and then a wallet that has 100 in `a`.
pub fn shop_and_wallet(
  shop_program: Program,
  options: Options = Options {},
) -> (Runtime, Realm, Realm) {
  var runtime = Runtime(options)
  (shop, wallet) = (runtime.load("shop", shop_program), runtime.load("wallet", wallet_program()))
  _ = runtime.invoke(wallet, "open", [])
  (runtime, shop, wallet)
}

pub fn balances(edit runtime: Runtime, wallet: Realm) -> List<Int> {
  ["a", "b"].map(title => {
    :int(balance) = runtime.global(wallet, title) else panic("a balance is a number")
    balance
  })
}
