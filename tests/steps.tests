import membranes { Options, Program, Runtime }
import membranes/syntax { attempt, bool, define, evaluate, give, name, repeat_while }
import ./helpers { counting }

fn busy() -> Program {
  Program([
    define("count", ["n"], counting(name("n"), []) + [give(name("i"))]),
    define("spin", [], [attempt([repeat_while(bool(true), [])], "error", [])]),
    define(
      "fork",
      [],
      [attempt([evaluate(name("fork").call([]))], "error", []), evaluate(name("fork").call([]))],
    ),
    define("twice", ["f"], [evaluate(name("f").call([])), evaluate(name("f").call([]))]),
  ])
}

test "a mini app that is stuck gives control back, whatever it catches" {
  var runtime = Runtime(Options { max_steps: 100, max_call_depth: 50 })
  shop = runtime.load("shop", busy())
  expect runtime.invoke(shop, each("spin", "fork"), []) fails :out_of_steps

  // The next call starts afresh, and is itself the first of its steps.
  expect runtime.invoke(shop, "count", [:int(99)]) == :int(99)
  expect runtime.invoke(shop, "count", [:int(100)]) fails :out_of_steps
}

test "going through the host doesn't earn more steps" {
  var runtime = Runtime(Options { max_steps: 100 }), served = 0
  shop = runtime.load("shop", busy())
  expect runtime.invoke(shop, "twice", [runtime.new_function("spin", 0)], (edit inner, _) => {
    served += 1
    expect inner.invoke(shop, "spin", []) fails :out_of_steps
    expect inner.invoke(shop, "count", [:int(0)]) fails :out_of_steps
    :nil
  }) fails :out_of_steps

  expect served == 1
}
