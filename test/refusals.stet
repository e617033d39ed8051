// Times a million refusals of memory in one call, which has to return within five seconds.
import membranes { Options, Program, Runtime }
import membranes/syntax { Statement, assign, attempt, bool, define, give, global, int, let, list }
import membranes/syntax { name, nil, record, repeat_while, variable }

const max_memory = 16_000_000

fn repeated(times: Int, statement: Statement) -> List<Statement> {
  i = name("i")
  [
    variable("i", int(0)),
    repeat_while(i.is_less_than(int(times)), [statement, assign("i", i.plus(int(1)))]),
  ]
}

fn hog_program(field_count: Size) -> Program {
  grab = name("hoard").push(record(List.filled_by(field_count, at => ("f{at}", int(at)))))
  gather = repeated(100_000, name("numbers").push(name("i")))
  Program([
    global("hoard"),
    define(
      "gorge",
      [],
      [assign("hoard", list([])), attempt([repeat_while(bool(true), [grab])], "error", [])],
    ),
    define("persist", [], repeated(1_000_000, attempt([grab], "error", []))),
    define(
      "start_over",
      [],
      [assign("hoard", nil()), let("numbers", list([]))] + gather + [give(name("numbers").size())],
    ),
  ])
}

fn main() -> u8 {
  // The size of the records decides whether it is one of them or the list that is refused.
  for field_count in 0..6 {
    var runtime = Runtime(Options { max_memory })
    hog = runtime.load("hog", hog_program(field_count))
    _ = runtime.invoke(hog, "gorge", [])

    start = Clock.monotonic()
    _ = runtime.invoke(hog, "persist", [])
    (time, used) = (Clock.monotonic() - start, runtime.memory_used())
    Console.print("{field_count} fields: {time}, {used} bytes")
    if time > 5s or used > max_memory { return 1 }
    if runtime.invoke(hog, "start_over", []) != :int(100_000) { return 1 }
  }

  0
}
