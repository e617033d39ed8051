// Times a catalog that keeps 60 days of prices for each of its products. The default options may
// take three times as long as when collection is put off.
import membranes { HostValue, Options, Program, Runtime }
import membranes/syntax { assign, define, evaluate, global, int, let, list, name, repeat_while }
import membranes/syntax { when }
import ../tests/helpers { counting, items_of }

const products = 500_000
const days_kept = 60
const last_day = 70

fn catalog_program() -> Program {
  (all, i, prices) = (name("all"), name("i"), name("prices"))
  note_price = [
    let("prices", all.item(i)),
    prices.push(name("day")),
    when(prices.size().is_greater_than(int(days_kept)), [evaluate(prices.remove_item(int(0)))]),
  ]

  Program([
    global("all"),
    define(
      "open",
      [],
      [
        assign("all", list([])),
        repeat_while(all.size().is_less_than(int(products)), [all.push(list([]))]),
      ],
    ),
    define("close_day", ["day"], counting(all.size(), note_price)),
  ])
}

// Returns none if a product doesn't end with just the latest days' prices, in order.
fn time_with(options: Options) -> Duration? {
  var runtime = Runtime(options)
  catalog = runtime.load("catalog", catalog_program())
  _ = runtime.invoke(catalog, "open", [])
  start = Clock.monotonic()
  for day in 1..=last_day { _ = runtime.invoke(catalog, "close_day", [:int(day)]) }
  time = Clock.monotonic() - start

  all = runtime.global(catalog, "all")
  latest = List.filled_by(days_kept, at => HostValue.int(last_day - days_kept + 1 + at))
  for product in 0..products {
    if items_of(edit runtime, runtime.item(all, product)) != latest { return none }
  }

  time
}

fn main() -> u8 {
  put_off = time_with(Options { collect_after_bytes: 1 << 40 }) else return 1
  usual = time_with(Options {}) else return 1
  Console.print("{usual} by default, and {put_off} with collection put off")
  if usual <= put_off * 3 { 0 } else { 1 }
}
