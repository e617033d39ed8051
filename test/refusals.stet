// Times a million refusals of memory in one call, which has to return within five seconds.
import membranes { Options, Program, Runtime }
import membranes/syntax { assign, attempt, bool, define, give, global, int, let, list, name, nil }
import membranes/syntax { record, repeat_while }
import ../tests/helpers { counting }

const max_memory = 16_000_000

fn hog_program(field_count: Size) -> Program {
  grab = name("hoard").push(record(List.filled_by(field_count, at => ("f{at}", int(at)))))
  gather = counting(int(100_000), [name("numbers").push(name("i"))])
  Program([
    global("hoard"),
    define(
      "gorge",
      [],
      [assign("hoard", list([])), attempt([repeat_while(bool(true), [grab])], "error", [])],
    ),
    define("persist", [], counting(int(1_000_000), [attempt([grab], "error", [])])),
    define(
      "start_over",
      [],
      [assign("hoard", nil()), let("numbers", list([]))] + gather + [give(name("numbers").size())],
    ),
  ])
}

fn main() -> u8 {
  // The size of the records decides whether it is one of them or the list that is refused.
  for field_count in 0..6 {
    var runtime = Runtime(Options { max_memory })
    hog = runtime.load("hog", hog_program(field_count))
    _ = runtime.invoke(hog, "gorge", [])

    start = Clock.monotonic()
    _ = runtime.invoke(hog, "persist", [])
    (time, used) = (Clock.monotonic() - start, runtime.memory_used())
    Console.print("{field_count} fields: {time}, {used} bytes")
    if time > 5s or used > max_memory { return 1 }
    if runtime.invoke(hog, "start_over", []) != :int(100_000) { return 1 }
  }

  0
}
