// A large app's busy day: a catalog, a wallet and 30 shops take a million orders, while the host
// keeps replacing the shops. It prints a summary that depends on every answer.
import membranes { Error, HostCall, HostValue, Program, Realm, Runtime }
import membranes/syntax { Definition, assign, attempt, closure, define, evaluate, give, global }
import membranes/syntax { int, let, list, name, record, text, throw, variable, when }
import ../tests/helpers { counting }

const shop_count = 30

data Day {
  items: Int = 500_000,
  orders: Int = 1_000_000,
  carts_kept: Int = 10_000,
  orders_between_reloads: Int = 10_000,
}

fn catalog() -> List<Definition> {
  (i, tags) = (name("i"), name("tags"))
  add_item = [
    let("tags", list([text("stocked"), text("aisle ").joined(i.remainder(int(40)))])),
    when(i.remainder(int(3)).equals(int(0)), [tags.push(text("sale"))]),
    name("items").push(record([
      ("id", i),
      ("title", text("Catalog item ").joined(i)),
      ("price", i.times(int(37)).remainder(int(9900)).plus(int(100))),
      ("tags", tags),
    ])),
  ]

  [
    global("items"),
    define("stock", ["count"], [assign("items", list([]))] + counting(name("count"), add_item)),
    define("find", ["id"], [give(name("items").item(name("id")))]),
  ]
}

fn wallet(day: Day) -> List<Definition> {
  (cart, carts, count, total) = (name("cart"), name("carts"), name("count"), name("total"))
  start = [let("lines", cart.get("lines")), variable("total", int(0))]
  add_up = counting(name("lines").size(), [
    assign("total", total.plus(name("price").call([name("lines").item(name("i"))]))),
  ])

  settle = [
    when(
      carts.size().is_less_than(int(day.carts_kept)),
      [carts.push(cart)],
      [carts.set_item(count.remainder(int(day.carts_kept)), cart)],
    ),
    assign("count", count.plus(int(1))),
    when(count.remainder(int(20)).equals(int(0)), [
      throw(record([("reason", text("declined")), ("amount", total)])),
    ]),
    give(record([("number", count), ("total", total), ("status", text("paid"))])),
  ]

  [
    global("carts"),
    global("count"),
    define("open", [], [assign("carts", list([])), assign("count", int(0))]),
    define("pay", ["cart", "price"], start + add_up + settle),
  ]
}

fn shop(day: Day) -> List<Definition> {
  (seed, item, line, stats) = (name("seed"), name("item"), name("line"), name("stats"))
  open = [
    assign("find", name("catalog")),
    assign("pay", name("wallet")),
    assign("log", name("logger")),
    assign("region", record([
      ("name", text("region ").joined(name("number"))),
      ("tax", name("number").remainder(int(12)).plus(int(5))),
    ])),
    assign("stats", record([("orders", int(0)), ("units", int(0)), ("declined", int(0))])),
  ]

  add_line = [
    assign("seed", name("shuffle").call([seed])),
    let("item", name("find").call([seed.remainder(int(day.items))])),
    let("quantity", seed.divided_by(int(7)).remainder(int(4)).plus(int(1))),
    name("lines")
      .push(record([("item", item), ("quantity", name("quantity")), ("price", item.get("price"))])),
    stats.set("units", stats.get("units").plus(name("quantity"))),
  ]

  price = [
    variable("amount", line.get("price").times(line.get("quantity"))),
    when(line.get("item").get("tags").size().is_greater_than(int(2)), [
      assign("amount", name("amount").minus(name("amount").divided_by(int(10)))),
    ]),
    give(name("amount").plus(name("amount").times(name("tax")).divided_by(int(100)))),
  ]

  start = [variable("seed", name("shuffle").call([name("number")])), let("lines", list([]))]
  message = name("region").get("name").joined(text(" took order ")).joined(name("number"))
  check_out = [
    let("cart", record([("number", name("number")), ("lines", name("lines"))])),
    let("tax", name("region").get("tax")),
    stats.set("orders", stats.get("orders").plus(int(1))),
    evaluate(name("log").call([message])),
    attempt([give(name("pay").call([name("cart"), closure(["line"], price)]))], "error", [
      stats.set("declined", stats.get("declined").plus(int(1))),
      give(record([("total", int(0)), ("status", name("error").get("reason"))])),
    ]),
  ]

  line_count = name("number").remainder(int(9)).plus(int(16))
  shuffled = name("n").times(int(48_271)).plus(int(11)).remainder(int(2_147_483_647))
  ["find", "pay", "log", "region", "stats"].map(title => global(title)) + [
    define("open", ["number", "catalog", "wallet", "logger"], open),
    define("shuffle", ["n"], [give(shuffled)]),
    define(
      "order",
      ["number"],
      start + [let("count", line_count)] + counting(name("count"), add_line) + check_out,
    ),
  ]
}

data Summary { takings: Int = 0, declined: Int = 0, logged_bytes: Int = 0, still_held: Int = 0 }

fn Summary.log(edit self, call: HostCall) -> HostValue fails Error {
  [:text(message)] = call.arguments else fail Error.fault(:wrong_type)
  @logged_bytes += message.size
  :nil
}

fn open_shop(edit runtime: Runtime, program: Program, number: Int, services: [HostValue]) -> Realm {
  realm = runtime.load("shop {number}", program)
  _ = runtime.invoke(realm, "open", [HostValue.int(number)] + services)
  realm
}

fn run(day: Day) -> Summary {
  var runtime = Runtime(), summary = Summary {}
  catalog_realm = runtime.load("catalog", Program(catalog()))
  wallet_realm = runtime.load("wallet", Program(wallet(day)))
  _ = runtime.invoke(catalog_realm, "stock", [:int(day.items)])
  _ = runtime.invoke(wallet_realm, "open", [])
  services = [
    runtime.global(catalog_realm, "find"),
    runtime.global(wallet_realm, "pay"),
    runtime.new_function("log", 1),
  ]

  program = Program(shop(day))
  var shops = List.filled_by(shop_count, at => open_shop(edit runtime, program, at, services))
  for number in 1..=day.orders {
    realm = shops[number % shop_count]
    receipt = runtime.invoke(realm, "order", [:int(number)], (edit _, call) => summary.log(call))
    if runtime.get(receipt, "total") is :int(total) { summary.takings += total }
    if runtime.get(receipt, "status") is :text("declined") { summary.declined += 1 }
    runtime.release(receipt)

    if number % day.orders_between_reloads == 0 {
      at = number / day.orders_between_reloads % shop_count
      runtime.disconnect(shops[at])
      summary.still_held += runtime.holders(shops[at]).sum(holding => holding.objects)
      shops[at] = open_shop(edit runtime, program, at, services)
    }
  }

  summary
}

fn main() -> u8 {
  day = match Env.args().map(argument => argument.to_int()) {
    [] => Day {}
    [some(items), some(orders)] => Day { items, orders }
    else => {
      Log.line("usage: busy_day [ITEMS ORDERS]")
      return 2
    }
  }

  Console.print("{run(day)}")
  0
}
