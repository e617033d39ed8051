import ../syntax { assign, define, give, global, int, let, name, nil, repeat_while, variable, when }

// Returns what is wrong with a function f(n) that has this body.
fn mistake_in(body: [Statement]) -> Mistake? {
  _ = compile([global("total"), define("f", ["n"], body)]) catch e {
    expect e.definition == "f"
    return e.mistake
  }

  none
}

test "a counting loop ends each pass with one instruction" {
  program = compile([
    define(
      "count",
      ["n"],
      [
        variable("i", int(0)),
        repeat_while(name("i").is_less_than(name("n")), [assign("i", name("i").plus(int(1)))]),
      ],
    ),
  ])

  expect program.instructions[1..4]
    == [:jump_if_less(2, 1, false, 4), :count(2, 1, 1, 2), :repeat(1, 3)]
}

test "a name has to be in scope" {
  expect mistake_in([give(name("m"))]) == :unknown_name("m")
  expect mistake_in([let("m", name("m"))]) == :unknown_name("m")
  expect mistake_in([when(name("n"), [let("m", nil())]), give(name("m"))]) == :unknown_name("m")
}

test "a mistake in a short function isn't blamed on its caller" {
  definitions = [define("f", [], [give(name("g").call([]))]), define("g", [], [give(name("m"))])]
  expect compile(definitions) fails BuildError { definition: "g", mistake: :unknown_name("m") }
}

test "only variables and globals can be assigned to" {
  expect mistake_in([variable("m", nil()), assign("m", nil()), assign("total", nil())]) is none
  target = each("m", "n", "f")
  expect mistake_in([let("m", nil()), assign(target, nil())]) == :not_a_variable(target)
}

test "a definition, a parameter or a literal's field can't be repeated" {
  expect mistake_in([give(syntax.record([("a", nil()), ("a", nil())]))]) == :defined_twice("a")
  expect compile([global("a"), define("a", [], [])]) fails BuildError {
    definition: "a",
    mistake: :defined_twice("a"),
  }

  expect compile([define("f", ["n", "n"], [])]) fails BuildError {
    definition: "f",
    mistake: :defined_twice("n"),
  }
}

test "a function can hold 255 values at once" {
  expect mistake_in(List.filled(254, let("m", nil()))) is none
  expect mistake_in(List.filled(255, let("m", nil()))) == :too_many_registers
  expect mistake_in([give(name("f").call(List.filled(300, nil())))]) == :too_many_registers
}

test "deep nesting is refused, and doesn't overflow the stack" {
  var sum = name("n")
  for _ in 0..290 { sum = sum.plus(int(1)) }
  expect mistake_in([give(sum)]) is none
  for _ in 0..2000 { sum = sum.plus(int(1)) }
  expect mistake_in([give(sum)]) == :nested_too_deeply
}

test "a closure can't use a variable from outside, or assign to what it keeps" {
  reads = syntax.closure([], [give(name("total"))])
  writes = syntax.closure([], [assign("total", nil())])
  expect mistake_in([give(reads), give(writes)]) is none
  expect mistake_in([variable("total", nil()), give(each(reads, writes))])
    == :captures_a_variable("total")
  expect mistake_in([let("total", nil()), give(writes)]) == :not_a_variable("total")
}
