// Times local, wrapped and read-only access, and a disconnect with little and with much shared.
import membranes { HostValue, Program, Runtime }
import membranes/syntax { Definition, Statement, assign, define, give, global, int, list, name }
import membranes/syntax { record, variable }
import ../tests/helpers { counting }

const passes = 10_000_000

// A function of x and n that runs the body n times.
fn workload(title: Str, body: [Statement]) -> Definition {
  define(title, ["x", "n"], [variable("y", record([]))] + counting(name("n"), body))
}

fn workloads() -> Program {
  (x, y) = (name("x"), name("y"))
  Program([
    global("kept"),
    define("make", [], [give(record([("total", int(0)), ("child", record([]))]))]),
    define("echo", ["x"], [give(x)]),
    workload("empty loop", []),
    workload("add to a field", [x.set("total", x.get("total").plus(int(1)))]),
    workload("read an object", [assign("y", x.get("child"))]),
    workload("call with an object", [assign("y", x.call([y]))]),
    workload("make a record", [assign("y", record([("a", x), ("b", x)]))]),
    define("keep", [], [assign("kept", list([])), give(name("kept"))]),
    workload("share", [x.push(record([]))]),
  ])
}

// Returns the nanoseconds that a pass took, in the best of five runs.
fn time_pass(edit runtime: Runtime, workload: HostValue, subject: HostValue) -> Text {
  var best = Duration.from_seconds(3600)
  for _ in 0..5 {
    start = Clock.monotonic()
    _ = runtime.call(workload, [subject, :int(passes)], (edit _, call) => call.arguments[0])
    best = min(best, Clock.monotonic() - start)
  }

  (best.float_seconds() * 1e9 / F64(passes)).to_fixed(1).pad_start(9)
}

fn time_access() {
  var runtime = Runtime()
  (shop, wallet) = (runtime.load("shop", workloads()), runtime.load("wallet", workloads()))
  (cart, echo) = (runtime.invoke(shop, "make", []), runtime.global(shop, "echo"))
  Console.print("ns a pass               local  wrapped     view")
  for title in [
    "empty loop",
    "add to a field",
    "read an object",
    "call with an object",
    "make a record",
  ] {
    subject = if title == "call with an object" { echo } else { cart }
    times =
      [shop, wallet].map(realm => time_pass(edit runtime, runtime.global(realm, title), subject))
    viewed: Text = if title == "add to a field" {
      ""
    } else {
      time_pass(edit runtime, runtime.global(wallet, title), runtime.read_only(subject))
    }

    Console.print(title.pad_end(20) + times.join("") + viewed)
  }

  caller = runtime.global(shop, "call with an object")
  time = time_pass(edit runtime, caller, runtime.new_function("echo", 1))
  Console.print("call the host".pad_end(29) + time)
}

fn time_disconnect(shared: Int) {
  var runtime = Runtime()
  (shop, wallet) = (runtime.load("shop", workloads()), runtime.load("wallet", workloads()))
  _ = runtime.invoke(shop, "share", [runtime.invoke(wallet, "keep", []), :int(shared)])

  start = Clock.monotonic()
  runtime.disconnect(shop)
  disconnected = Clock.monotonic()
  held = runtime.holders(shop).sum(holding => holding.objects)
  listed = Clock.monotonic()
  runtime.collect()
  Console.print(
    "{held.with_commas()} shared: disconnect {disconnected - start}, "
      + "holders {listed - disconnected}, collect {Clock.monotonic() - listed}"
  )
}

fn main() {
  time_access()
  for shared in [1000, 1_000_000, 10_000_000] { time_disconnect(shared) }
}
