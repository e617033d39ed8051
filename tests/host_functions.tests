import membranes { Error, HostCall, HostValue, Options, Program, Runtime }
import membranes/syntax { attempt, closure, define, evaluate, give, name, text }
import ./apps { three_agents, yes }
import ./helpers { items_of }

test "a host function is told who called it, and what it gives back crosses like any result" {
  var (runtime, shop, wallet, _) = three_agents()
  cart = runtime.invoke(shop, "make_cart", [])
  _ = runtime.invoke(wallet, "keep", [cart])
  lines_of = runtime.new_function("lines_of", 1)

  var calls = List<HostCall>()
  lines = runtime.invoke(wallet, "call", [lines_of], (edit inner, call) => {
    calls.push(call)
    inner.get(call.arguments[0], "lines")
  })

  expect calls == [HostCall { name: "lines_of", caller: :app(wallet), arguments: [cart] }]
  expect lines == runtime.get(cart, "lines")
}

test "a host function's caller is whoever calls it, and not whoever passed it on" {
  var (runtime, shop, wallet, _) = three_agents()
  (quit, caller) = (runtime.new_function("quit", 1), each(shop, wallet))
  _ = runtime.invoke(shop, "keep", [quit])

  // The shop calls it, or passes it to the wallet's function that does.
  callee = if caller == shop { quit } else { runtime.global(wallet, "call") }
  expect runtime.invoke(shop, "call", [callee], (edit _, call) => {
    :bool(call.caller == :app(caller))
  }) == yes
}

test "a mini app catches what a host function throws" {
  var (runtime, shop, _, _) = three_agents()
  cart = runtime.invoke(shop, "make_cart", [])
  refuse = runtime.new_function("refuse", 1)
  caught = runtime.invoke(shop, "catch", [refuse, yes], (edit _, _) => fail Error.thrown(cart))
  expect caught == yes
}

test "the host's own mistake ends the call without being caught, and the runtime carries on" {
  var (runtime, shop, _, _) = three_agents(Options { max_call_depth: 3 })
  pay = runtime.new_function("pay", 1)
  for _ in 0..5 {
    expect runtime.invoke(shop, "catch", [pay, yes]) fails :not_served("pay")
  }

  expect runtime.global(shop, "kept") == :nil

  // A call that is given up inside a host function leaves the outer call as it was.
  result = runtime.invoke(shop, "call", [pay], (edit inner, _) => {
    expect inner.call(pay, [yes]) fails :not_served("pay")
    :int(7)
  })

  expect result == :int(7)
}

// Has the caller call this host function again.
fn bounce(edit runtime: Runtime, call: HostCall) -> HostValue fails Error {
  :app(caller) = call.caller else panic("a mini app calls it")
  runtime.invoke(caller, "call", call.arguments, bounce)
}

test "endless recursion through the host is an error, and doesn't overflow the stack" {
  var (runtime, shop, _, _) = three_agents()
  again = runtime.new_function("again", 1)
  _ = runtime.invoke(shop, "keep", [again])
  expect runtime.invoke(shop, "call", [again], bounce) fails :fault(:too_deep)
  expect runtime.invoke(shop, "echo", [yes]) == yes
}

// Has the caller call this host function again, and counts each run as an item of the log.
fn bounce_and_log(edit runtime: Runtime, call: HostCall, log: HostValue) -> HostValue fails Error {
  :app(caller) = call.caller else panic("a mini app calls it")
  runtime.push(log, :nil)
  runtime.invoke(caller, "call", call.arguments, (edit inner, next) => {
    bounce_and_log(edit inner, next, log)
  })
}

test "host functions nest just as deep as the options allow, in each call" {
  var (runtime, shop, _, _) = three_agents(Options { max_host_depth: 3 })
  again = runtime.new_function("again", 1)
  _ = runtime.invoke(shop, "keep", [again])
  for _ in 0..2 {
    log = runtime.new_list([])
    expect runtime.invoke(shop, "call", [again], (edit inner, call) => {
      bounce_and_log(edit inner, call, log)
    }) fails :fault(:too_deep)

    expect runtime.size(log) == 3
  }
}

// relay(log, label, next) makes a function that calls next, and then logs how that ended.
fn relay() -> Program {
  Program([
    define(
      "relay",
      ["log", "label", "next"],
      [
        give(
          closure(
            [],
            [
              attempt([evaluate(name("next").call([])), name("log").push(name("label"))], "error", [
                name("log").push(name("label").joined(text(" caught"))),
                name("log").push(name("error")),
              ]),
            ],
          )
        ),
      ],
    ),
  ])
}

test "a realm that is disconnected in the middle of its calls runs no more of them" {
  var runtime = Runtime()
  (shop, wallet) = (runtime.load("shop", relay()), runtime.load("wallet", relay()))
  log = runtime.new_list([])

  // The calls go from the wallet to the shop, twice over, and then to the host.
  var chain = runtime.new_function("kick", 0)
  for (realm, label) in [(shop, "d"), (wallet, "c"), (shop, "b2"), (shop, "b1"), (wallet, "a")] {
    chain = runtime.invoke(realm, "relay", [log, :text(label), chain])
  }

  throws = each(false, true)
  _ = runtime.call(chain, [], (edit inner, _) => {
    inner.disconnect(shop)
    if throws { fail Error.thrown(yes) }
    yes
  })

  cut = HostValue.fault(:disconnected)
  expect items_of(edit runtime, log) == [:text("c caught"), cut, :text("a caught"), cut]
}
