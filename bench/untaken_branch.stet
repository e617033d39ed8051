// Times a loop that adds up prices out of order, and has a long fallback that it never needs. It
// has to return within two seconds. test/untaken_branch.sh builds and runs it.
import membranes { Program, Runtime }
import membranes/syntax { assign, define, give, global, int, list, name, record, repeat_while }
import membranes/syntax { variable, when }
import ../tests/helpers { counting }

fn catalog_program(products: Int, entries: Size) -> Program {
  (all, i, sum, price) = (name("all"), name("i"), name("sum"), name("price"))
  add_product = all.push(record([("price", int(5))]))
  fall_back = assign("price", name("defaults").call([]).item(int(0)))
  add_price = [
    variable("price", all.item(i.times(int(7919)).remainder(int(products))).get("price")),
    when(price.is_less_than(int(1)), [fall_back]),
    assign("sum", sum.plus(price)),
  ]

  Program([
    global("all"),
    define(
      "fill",
      [],
      [
        assign("all", list([])),
        repeat_while(all.size().is_less_than(int(products)), [add_product]),
      ],
    ),
    define("defaults", [], [give(list(List.filled_by(entries, n => int(n))))]),
    define(
      "total",
      [],
      [variable("sum", int(0))] + counting(int(5_000_000), add_price) + [give(sum)],
    ),
  ])
}

fn main() -> u8 {
  for products in [65_535, 65_536, 500_000] {
    var runtime = Runtime()
    catalog = runtime.load("catalog", catalog_program(products, 10_000))
    _ = runtime.invoke(catalog, "fill", [])
    start = Clock.monotonic()
    total = runtime.invoke(catalog, "total", [])
    time = Clock.monotonic() - start
    Console.print("{products} products: {time}")
    if time > 2s or total != :int(25_000_000) { return 1 }
  }

  0
}
