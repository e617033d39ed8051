// Removing items when memory is full.
import membranes { HostValue, Options, Program, Realm, Runtime }
import random
import membranes/syntax { assign, attempt, bool, define, evaluate, give, global, int, list, name }
import membranes/syntax { Statement, record, repeat_while, variable }
import ./apps { fill_memory }
import ./helpers { add, items_of, wide }

const max_memory = 1_000_000

fn with_hog(options: Options = Options { max_memory }) -> (Runtime, Realm) {
  (xs, hoard) = (name("xs"), name("hoard"))
  var runtime = Runtime(options)
  hog = runtime.load("hog", Program([
    global("hoard"),
    global("count"),
    define(
      "gorge",
      [],
      [
        assign("hoard", list([])),
        attempt([repeat_while(bool(true), [hoard.push(hoard.size())])], "error", [
          assign("count", hoard.size()),
          give(hoard.remove_item(int(0))),
        ]),
      ],
    ),
    define("remove", ["xs", "i"], [give(xs.remove_item(name("i")))]),
    define(
      "shorten",
      ["xs", "n"],
      [
        repeat_while(xs.size().is_greater_than(name("n")), [
          evaluate(xs.remove_item(xs.size().minus(int(1)))),
        ]),
      ],
    ),
    define(
      "grow",
      ["xs", "n"],
      [repeat_while(xs.size().is_less_than(name("n")), [xs.push(int(1))])],
    ),
    define("doubled_size", ["x"], [give(name("x").joined(name("x")).size())]),
  ]))

  (runtime, hog)
}

test "a mini app that is refused memory can remove an item in its handler" {
  var (runtime, hog) = with_hog()
  expect runtime.invoke(hog, "gorge", []) == :int(0)
  hoard = runtime.global(hog, "hoard")
  expect runtime.global(hog, "count") == :int(runtime.size(hoard) + 1)
  expect runtime.item(hoard, 0) == :int(1) and runtime.memory_used() <= max_memory
}

test "the room of removed items isn't held against anyone" {
  var (runtime, hog) = with_hog()
  lists = List.filled_by(10, _ => runtime.new_list(List.filled(12_000, HostValue.int(1))))

  // Each list moves to a store, and fills it.
  for items in lists { runtime.push(items, :nil) }
  for items in lists { _ = runtime.invoke(hog, "grow", [items, :int(24_000)]) }
  runtime.collect()
  expect runtime.memory_used() > 960_000

  // With what is being made, they then take just under half of the limit.
  kept = each(0, 100, 6000, 12_000)
  for items in lists { _ = runtime.invoke(hog, "shorten", [items, :int(kept)]) }
  size = (495_000 - 40 * kept) / 3
  expect runtime.invoke(hog, "doubled_size", [:text("x".repeat(size))]) == :int(2 * size)
}

test "a list that has a store can be pushed onto after a removal, though memory is full" {
  var (runtime, hog) = with_hog()
  items = runtime.new_list([])
  _ = runtime.new_list([])
  _ = runtime.invoke(hog, "grow", [items, :int(1024)])
  runtime.collect()
  _ = fill_memory(edit runtime, max_memory)
  _ = runtime.invoke(hog, "shorten", [items, :int(700)])
  _ = runtime.invoke(hog, "grow", [items, :int(1024)])
}

test "wide numbers that need no more pages are moved even above the limit" {
  // They are all wide, or so few that each takes its page along.
  spacing = each(1, 512)
  var values =
    List.filled_by(1500, at => HostValue.int(if at % spacing == 0 { wide + at } else { at }))
  var (runtime, hog) = with_hog(Options { max_memory: 0 })
  items = runtime.new_list(values)
  before = runtime.memory_used()
  for _ in 0..600 {
    expect runtime.invoke(hog, "remove", [items, :int(1)]) == values.remove(1)
    expect runtime.memory_used() <= before
  }

  expect items_of(edit runtime, items) == values
}

test "a removal whose wide numbers need another page is refused if that doesn't fit" {
  var values = List.filled_by(1000, at => HostValue.int(if at < 900 { at } else { wide + at }))
  var (runtime, hog) = with_hog()
  items = runtime.new_list(values)

  // Even with the cells of 256 removed items, there isn't room for a page.
  _ = fill_memory(edit runtime, max_memory - each(0, 1000))

  // The wide ones move down until the first is at the start of their page.
  for _ in 0..256 {
    removed = runtime.invoke(hog, "remove", [items, :int(0)]) catch _ { break }
    expect removed == values.remove(0) and runtime.memory_used() <= max_memory
  }

  expect runtime.invoke(hog, "remove", [items, :int(0)]) fails :fault(:out_of_memory)
  expect items_of(edit runtime, items) == values and runtime.memory_used() <= max_memory

  // The last item can always go, and the host is never refused.
  expect runtime.invoke(hog, "remove", [items, :int(values.size - 1)]) == values.pop()
  expect runtime.remove_item(items, 0) == values.remove(0)
  expect items_of(edit runtime, items) == values
}

test "garbage isn't held against a removal that needs a page" {
  var values = List.filled_by(1000, at => HostValue.int(if at < 900 { at } else { wide + at }))
  var (runtime, hog) = with_hog(Options { max_memory, collect_after_bytes: 1 << 40 })
  items = runtime.new_list(values)
  runtime.release(fill_memory(edit runtime, max_memory))
  for _ in 0..600 {
    expect runtime.invoke(hog, "remove", [items, :int(0)]) == values.remove(0)
    expect runtime.memory_used() <= max_memory
  }
}

// Runs the statements until they have ended `n` times without an error.
fn persisting(body: [Statement], handler: [Statement]) -> List<Statement> {
  done = name("done")
  pass = attempt(body + [add("done", 1)], "error", handler)
  [variable("done", int(0)), repeat_while(done.is_less_than(name("n")), [pass])]
}

// Its list of entries has filled memory.
fn with_full_journal() -> (Runtime, Realm) {
  entries = name("entries")
  push = entries.push(record([("a", int(1)), ("b", int(2))]))
  drop = evaluate(entries.remove_item(int(0)))
  var runtime = Runtime(Options { max_memory })
  journal = runtime.load("journal", Program([
    global("entries"),
    define("fill", [], [assign("entries", list([])), repeat_while(bool(true), [push])]),
    define("add", ["n"], persisting([push], [drop])),
    define("insist", ["n"], [drop] + persisting([attempt([push], "error", [])], [])),
  ]))

  expect runtime.invoke(journal, "fill", []) fails :fault(:out_of_memory)
  (runtime, journal)
}

test "dropping the oldest record on each refusal drops about as many as are added" {
  set_time_limit(120s)

  var (runtime, journal) = with_full_journal()
  (entries, added) = (runtime.global(journal, "entries"), each(20, 1000))
  before = runtime.size(entries)
  _ = runtime.invoke(journal, "add", [:int(added)])
  expect before > 48_000 and before + added - runtime.size(entries) <= added + 1
}

test "one removal doesn't make the many refusals after it slow" {
  var (runtime, journal) = with_full_journal()
  entries = runtime.global(journal, "entries")
  before = runtime.size(entries)
  _ = runtime.invoke(journal, "insist", [:int(100_001)])
  expect runtime.size(entries) == before
}

// What can happen in a call. Only the first two take an item out of a list.
type Event = apps_removal | hosts_removal | bad_index | removal_by_view | small_join | large_join
type Events = List<Event> where it.size <= 30

test "after ten refusals, garbage is freed just if an item has been removed" (events: Events) {
  limit = 20_000
  var (runtime, hog) = with_hog(Options { max_memory: limit, collect_after_bytes: 1 << 40 })
  items = runtime.new_list(List.filled(events.size + 1, HostValue.nil))
  (long, note) = (HostValue.text("x".repeat(limit)), HostValue.text("x".repeat(1000)))
  _ = runtime.call(runtime.new_function("pause", 0), [], (edit inner, _) => {
    for _ in 0..10 {
      expect inner.invoke(hog, "doubled_size", [long]) fails :fault(:out_of_memory)
    }

    var has_removed = false
    for event in events {
      // Garbage leaves room for the small join, but not for the large one.
      inner.collect()
      inner.release(fill_memory(edit inner, limit - 2000))
      match event {
        :apps_removal => _ = inner.invoke(hog, "remove", [items, :int(0)])
        :hosts_removal => _ = inner.remove_item(items, inner.size(items) - 1)
        :bad_index =>
          expect inner.invoke(hog, "remove", [items, :int(-1)]) fails :fault(:out_of_range)
        :removal_by_view =>
          expect inner.remove_item(inner.read_only(items), 0) fails :fault(:read_only)
        :small_join => expect inner.invoke(hog, "doubled_size", [:int(1)]) == :int(2)
        :large_join => if replace(edit has_removed, false) {
          expect inner.invoke(hog, "doubled_size", [note]) == :int(2000)
        } else {
          expect inner.invoke(hog, "doubled_size", [note]) fails :fault(:out_of_memory)
        }
      }

      if event is :apps_removal | :hosts_removal { has_removed = true }
    }

    :nil
  })
}

fn random_item(edit runtime: Runtime, edit rng: random.Rng, serial: Int) -> HostValue {
  match rng.below(40) {
    0 => :int(wide + serial)
    1 => :int(Int.max_value() - serial)
    2 | 3 => :text("no. {serial}")
    4 | 5 => runtime.new_list([:int(serial)])
    else => :int(serial)
  }
}

test "a long list of all kinds of values grows and shrinks as a plain one does" {
  set_time_limit(120s)

  var rng = random.new(each(0..40))
  var (runtime, hog) = with_hog(Options { max_memory, collect_after_bytes: [0, 200][rng.below(2)] })
  var values = List.filled(rng.below(900), HostValue.nil)
  items = runtime.new_list(values)
  for serial in 0..3000 {
    // It mostly grows at first, and then mostly shrinks.
    if values.is_empty() or rng.chance(if serial < 1000 { 0.7 } else { 0.2 }) {
      values.push(random_item(edit runtime, edit rng, serial))
      runtime.push(items, values[values.size - 1])
    } else {
      at = [0, values.size - 1, rng.below(values.size)][rng.below(3)]
      expect runtime.invoke(hog, "remove", [items, :int(at)]) == values.remove(at)
    }

    if serial % 100 == 0 { expect items_of(edit runtime, items) == values }
  }
}
