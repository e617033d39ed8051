// What the tests, the scripts in test/ and the benchmarks all need. It isn't a .tests file, since
// only tests can import one of those.
import membranes { Error, HostValue, Runtime }
import membranes/syntax { Expr, Statement, assign, evaluate, int, name, repeat_while, variable }

// A number that doesn't fit in a cell.
pub const wide = 1 << 40

// Adds to a variable or a global.
pub fn add(title: Str, amount: Int) -> Statement { assign(title, name(title).plus(int(amount))) }

// Calls the function that has this name, with no arguments.
pub fn run(title: Str) -> Statement { evaluate(name(title).call([])) }

// Runs the body with `i` from 0 up to the limit.
pub fn counting(limit: Expr, body: [Statement]) -> List<Statement> {
  [variable("i", int(0)), repeat_while(name("i").is_less_than(limit), body + [add("i", 1)])]
}

pub fn items_of(edit runtime: Runtime, list: HostValue) -> List<HostValue> fails Error {
  List.filled_by(runtime.size(list), at => runtime.item(list, at))
}
