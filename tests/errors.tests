// The words in which errors are shown.
import membranes { Program, Runtime }
import membranes/syntax { Statement, assign, define, give, int, name, nil, text, throw }

fn shown_on_invoking(title: Str) -> Text {
  var runtime = Runtime()
  shop = runtime.load("shop", Program([
    define("throw_text", ["f"], [throw(text("sold out"))]),
    define("throw_number", ["f"], [throw(int(7))]),
    define("call", ["f"], [give(name("f").call([]))]),
  ]))

  _ = runtime.invoke(shop, title, [runtime.new_function("pay", 0)]) catch error { return "{error}" }
  panic("the call fails")
}

test shown_on_invoking {
  "checkout"     => "the mini app defines nothing named checkout"
  "throw_text"   => "a mini app threw an error: sold out"
  "throw_number" => "a mini app threw an error"
  "call"         => "nothing serves the host function pay"
}

// The statement is the body of a function f(n).
fn shown_on_building(statement: Statement) -> Text {
  _ = Program([define("f", ["n"], [statement])]) catch error { return "{error}" }
  panic("the program is refused")
}

test shown_on_building {
  give(name("m"))    => "in f: nothing is named m"
  assign("n", nil()) => "in f: n can't be assigned to"
}
