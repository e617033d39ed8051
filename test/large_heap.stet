// Fills over a gigabyte of cells and another of texts, so that references no longer fit in a cell,
// and then shares, views, removes, collects and disconnects out there.
import membranes { Holding, Program, Runtime }
import membranes/syntax { assign, closure, define, give, global, int, let, list, name, nil, record }
import membranes/syntax { text }
import ../tests/helpers { counting }

fn hoarder() -> Program {
  (i, rows, long, line) = (name("i"), name("rows"), name("long"), name("line"))
  add_row = rows.push(list(List.filled(1000, nil()) + [long.joined(i)]))
  Program([
    global("hoard"),
    define(
      "fill",
      ["long"],
      [let("rows", list([])), assign("hoard", rows)] + counting(int(270_000), [add_row]),
    ),
    define(
      "offer",
      [],
      [
        let("line", record([("label", text("no. ").joined(int(7))), ("tags", list([nil()]))])),
        line.get("tags").push(line),
        give(closure([], [give(line.get("tags").item(int(1)).get("label"))])),
      ],
    ),
  ])
}

fn main() -> u8 {
  var runtime = Runtime()
  shop = runtime.load("shop", hoarder())
  _ = runtime.invoke(shop, "fill", [:text("x".repeat(4000))])
  runtime.release(runtime.invoke(shop, "offer", []))
  offer = runtime.invoke(shop, "offer", [])
  views = runtime.new_list([offer, runtime.read_only(offer)])
  removed = runtime.remove_item(views, 0)
  runtime.collect()
  view = runtime.item(views, 0)
  works = runtime.memory_used() > 2 << 30
    and runtime.call(offer, []) == :text("no. 7")
    and removed == offer
    and view == offer
    and runtime.is_read_only(view)
    and runtime.call(view, []) == :text("no. 7")

  runtime.disconnect(shop)
  is_held = runtime.holders(shop) == [Holding { holder: :host, objects: 1 }]
  runtime.collect()
  if works and is_held and runtime.memory_used() < 10_000 { 0 } else { 1 }
}
