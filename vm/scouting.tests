import ../syntax { Expr, Statement, assign, closure, define, evaluate, give, global, int, let }
import ../syntax { name, nil, record, repeat_while, variable, when }
import ../tests/helpers { counting }
import ./compiler

test "the scout foresees each read of a large list, wherever the program keeps its index" {
  (state, place) = (name("state"), each("variable", "global", "field"))
  seed = if place == "field" { state.get("seed") } else { name(place) }
  following = name("shuffle").call([seed])
  start = [
    let("state", record([("seed", int(1))])),
    variable("variable", int(1)),
    assign("global", int(1)),
    let("find", closure(["at"], [give(name("items").item(name("at")))])),
    variable("sum", int(0)),
  ]

  pass = [
    if place == "field" { state.set("seed", following) } else { assign(place, following) },
    assign("sum", name("sum").plus(name("find").call([seed]).item(int(0)))),
  ]

  main = define("main", ["items"], start + counting(int(20), pass) + [give(name("sum"))])
  shuffle = define("shuffle", ["n"], [give(name("n").times(int(75)).remainder(int(65_537)))])
  var machine = new_machine()
  realm = machine.load(compiler.compile([global("global"), shuffle, main]))
  boxes = List.filled_by(65_537, n => machine.heap.new_list(host, [Value.small(n)]))
  _ = machine.handles.hold(machine.heap.new_list(host, boxes))
  machine.collect(:all)
  var items = nil_value
  machine.handles.each_held(held => { items = held })

  var indexes: List<Int> = [75]
  for at in 0..19 { indexes.push(indexes[at] * 75 % 65_537) }
  function = machine.global(realm, "main") else panic("it is defined")
  expect machine.plain_result(function, [each(items, items.read_only())]) == :int(indexes.sum())
  expect machine.forecast.expected() == indexes.map(at => items.place() + contents_offset + at)
}

// Each way for a function to skip these statements, if the condition is false.
fn ways_to_skip(condition: Expr, skipped: [Statement]) -> List<List<Statement>> {
  [
    [when(condition, skipped)],
    [when(condition.negated(), [], skipped)],
    [when(condition.negated(), [give(nil())])] + skipped,
    [repeat_while(condition, skipped)],
  ]
}

test "the scout stays out of code that never runs, whatever skips it" {
  (items, i, box) = (name("items"), name("i"), name("box"))
  price = box.item(int(0))
  condition = each(
    price.is_less_than(int(1)),
    price.times(int(2)).is_less_than(int(1)),
    int(1).is_greater_than(price),
    price.equals(int(5)).negated(),
    int(5).equals(price).negated(),
    box.item(int(1)),
  )

  // A scout that went there would expect this read too.
  check =
    define("check", ["items", "box"], each(ways_to_skip(condition, [evaluate(items.item(int(1)))])))
  item = items.item(i.times(int(3000)).remainder(items.size()))
  main = define("main", ["items"], counting(int(20), [evaluate(name("check").call([items, item]))]))

  var machine =
    Machine(Limits { max_call_depth: 5 }, Pace { growth_percent: 0, min_bytes: 1 << 40 })
  function = machine.definition(machine.load(compiler.compile([check, main])), "main")
  product = machine.heap.new_list(host, [Value.small(5), Value.bool(false)])
  few = machine.heap.new_list(host, List.filled(2, product))
  many = machine.heap.new_list(host, List.filled(forecast.large_list, product))
  for products in [few, many] { _ = machine.result_of(function, [products]) }
  expect machine.forecast.expected()
    == List.filled_by(20, at => many.place() + contents_offset + at * 3000)
}
