// Times a call that pushes a million items and removes them from the end, which has to return
// within five seconds.
import membranes { Options, Program, Runtime }
import membranes/syntax { assign, define, give, int, let, list, name, repeat_while, variable }
import ../tests/helpers { wide }

const count = 1_000_000

// Pushes the numbers from `first` on, and gives the sum of those that it takes out again.
fn stacker() -> Program {
  (xs, sum) = (name("xs"), name("sum"))
  Program([
    define(
      "main",
      ["first"],
      [
        let("xs", list([])),
        repeat_while(xs.size().is_less_than(int(count)), [xs.push(name("first").plus(xs.size()))]),
        variable("sum", int(0)),
        repeat_while(xs.size().is_greater_than(int(0)), [
          assign("sum", sum.plus(xs.remove_item(xs.size().minus(int(1))))),
        ]),
        give(sum),
      ],
    ),
  ])
}

fn main() -> u8 {
  // Wide numbers have pages, and with a limit each removal is priced.
  for first in [0, wide] {
    for options in [Options {}, Options { max_memory: 100_000_000 }] {
      var runtime = Runtime(options)
      shop = runtime.load("shop", stacker())
      start = Clock.monotonic()
      sum = runtime.invoke(shop, "main", [:int(first)])
      time = Clock.monotonic() - start
      Console.print("from {first}: {time}")
      if time > 5s or sum != :int(499_999_500_000 + first * count) { return 1 }
    }
  }

  0
}
