// A mini app that the tests load several times over, and a way to have it do things.
import membranes { HostValue, Options, Program, Realm, Runtime }
import membranes/syntax { assign, attempt, closure, define, evaluate, give, global, int, list }
import membranes/syntax { let, name, nil, record, throw }

// Each function does one thing with what it is given.
pub fn agent() -> Program {
  Program([
    global("kept"),
    define("keep", ["x"], [assign("kept", name("x"))]),
    define("is_kept", ["x"], [give(name("x").equals(name("kept")))]),
    define("echo", ["x"], [give(name("x"))]),
    define(
      "make_cart",
      [],
      [
        assign("kept", record([("total", int(5)), ("lines", list([record([])]))])),
        give(name("kept")),
      ],
    ),
    define("make_getter", ["x"], [give(closure(["unused"], [give(name("x"))]))]),
    define("get", ["x"], [give(name("x").get("total"))]),
    define("set", ["x"], [name("x").set("total", int(9))]),
    define("item", ["x"], [give(name("x").item(int(0)))]),
    define("set_item", ["x"], [name("x").set_item(int(0), nil())]),
    define("push", ["x"], [name("x").push(nil())]),
    define("size", ["x"], [give(name("x").size())]),
    define("call", ["f"], [give(name("f").call([name("kept")]))]),
    define("throw", ["x"], [throw(name("x"))]),

    // Calls f, keeps what it throws, and says whether that is what was kept before.
    define(
      "catch",
      ["f", "x"],
      [
        attempt([evaluate(name("f").call([name("x")]))], "error", [
          let("before", name("kept")),
          assign("kept", name("error")),
          give(name("error").equals(name("before"))),
        ]),
      ],
    ),
  ])
}

pub fn three_agents(options: Options = Options {}) -> (Runtime, Realm, Realm, Realm) {
  var runtime = Runtime(options)
  program = agent()
  realms = ["shop", "wallet", "coupons"].map(title => runtime.load(title, program))
  (runtime, realms[0], realms[1], realms[2])
}

pub const yes = HostValue.bool(true)
pub const no = HostValue.bool(false)

// Has the host hold a list that takes `memory_used` up to this, or at most three bytes short of it.
pub fn fill_memory(edit runtime: Runtime, bytes: Int) -> HostValue {
  overhead = 21  // The list's cells, and the size of a long text.
  filler = runtime.new_list([:text("x".repeat(bytes - 3 - runtime.memory_used() - overhead))])
  expect bytes - 3 <= runtime.memory_used() <= bytes
  filler
}
