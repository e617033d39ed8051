// The calls that build a mini app's program. There is no source text to parse.
//
//     define("double", ["n"], [give(name("n").times(int(2)))])
//
// The parts of an expression are evaluated from left to right.

pub module

import ./vm/membrane

pub type Fault = membrane.Fault

pub type Operator = plus | minus | times | divided_by | remainder
pub type Comparison = equal | less | greater

pub type Expr =
  | nil
  | bool(Bool)
  | int(Int)
  | fault(Fault)
  | text(Text)
  | name(Text)
  | arithmetic(Operator, Expr, Expr)
  | compare(Comparison, Expr, Expr)
  | negation(Expr)
  | both(Expr, Expr)
  | either(Expr, Expr)
  | closure(Function)
  | invocation(Expr, List<Expr>)
  | concatenation(Expr, Expr)
  | record(List<(Text, Expr)>)
  | list(List<Expr>)
  | field(Expr, Text)
  | element(Expr, Expr)
  | removal(Expr, Expr)
  | size_of(Expr)
  | read_only(Expr)
  | is_read_only(Expr)
  | writable(Expr)

pub type Statement =
  | let(Text, Expr)
  | variable(Text, Expr)
  | assign(Text, Expr)
  | evaluate(Expr)
  | give(Expr)
  | when(Expr, List<Statement>, List<Statement>)
  | repeat_while(Expr, List<Statement>)
  | throw(Expr)
  | attempt(List<Statement>, Text, List<Statement>)
  | set_field(Expr, Text, Expr)
  | set_item(Expr, Expr, Expr)
  | push(Expr, Expr)

pub data Function { parameters: List<Text>, body: List<Statement> }

// A name that all of a program's functions can use, and that the host can read.
pub data Definition { name: Text, function: Function? }

// ---- Definitions

// A function that doesn't `give` a result returns nil.
pub fn define(
  take name: Text,
  take parameters: List<Text>,
  take body: List<Statement>,
) -> Definition {
  Definition { name, function: Function { parameters, body } }
}

// A variable that starts as nil, and keeps its value between calls. Each realm has its own.
pub fn global(take name: Text) -> Definition { Definition { name, function: none } }

// ---- Statements

// Names a value, until the end of the block.
pub fn let(take name: Text, take value: Expr) -> Statement { :let(name, value) }

// Like `let`, but it can be assigned to, and a `closure` can't use it.
pub fn variable(take name: Text, take value: Expr) -> Statement { :variable(name, value) }

// Changes a `variable` or a `global`.
pub fn assign(take name: Text, take value: Expr) -> Statement { :assign(name, value) }

pub fn evaluate(take value: Expr) -> Statement { :evaluate(value) }

// Returns from the function.
pub fn give(take result: Expr) -> Statement { :give(result) }

// A condition has to be true or false.
pub fn when(
  take condition: Expr,
  take then: List<Statement>,
  take otherwise: List<Statement> = [],
) -> Statement {
  :when(condition, then, otherwise)
}

pub fn repeat_while(take condition: Expr, take body: List<Statement>) -> Statement {
  :repeat_while(condition, body)
}

// Any value can be thrown.
pub fn throw(take error: Expr) -> Statement { :throw(error) }

// If the body throws, runs the handler with the name `error` for what was thrown.
pub fn attempt(
  take body: List<Statement>,
  take error: Text,
  take handler: List<Statement>,
) -> Statement {
  :attempt(body, error, handler)
}

// ---- Expressions

pub fn nil() -> Expr { :nil }
pub fn bool(value: Bool) -> Expr { :bool(value) }
pub fn int(value: Int) -> Expr { :int(value) }
pub fn text(take value: Text) -> Expr { :text(value) }

// One of the errors that the runtime throws, to compare with what was caught.
pub fn fault(value: Fault) -> Expr { :fault(value) }

// The value of the nearest parameter, `let`, `variable` or definition with this name.
pub fn name(take word: Text) -> Expr { :name(word) }

// Numbers have 64 bits, and a result that doesn't fit is a fault. Division rounds toward zero.
pub fn Expr.plus(take self, take other: Expr) -> Expr { :arithmetic(:plus, self, other) }
pub fn Expr.minus(take self, take other: Expr) -> Expr { :arithmetic(:minus, self, other) }
pub fn Expr.times(take self, take other: Expr) -> Expr { :arithmetic(:times, self, other) }

pub fn Expr.divided_by(take self, take other: Expr) -> Expr {
  :arithmetic(:divided_by, self, other)
}

pub fn Expr.remainder(take self, take other: Expr) -> Expr { :arithmetic(:remainder, self, other) }

// Objects are equal only to themselves and their views. This never fails, even if their realm is
// disconnected.
pub fn Expr.equals(take self, take other: Expr) -> Expr { :compare(:equal, self, other) }
pub fn Expr.is_less_than(take self, take other: Expr) -> Expr { :compare(:less, self, other) }
pub fn Expr.is_greater_than(take self, take other: Expr) -> Expr { :compare(:greater, self, other) }

pub fn Expr.negated(take self) -> Expr { :negation(self) }

// These evaluate `other` only if they need it.
pub fn Expr.and_also(take self, take other: Expr) -> Expr { :both(self, other) }
pub fn Expr.or_else(take self, take other: Expr) -> Expr { :either(self, other) }

// A new function, which keeps the values of the parameters and `let`s around it that it uses. To
// share something that changes, put it in a record.
pub fn closure(take parameters: List<Text>, take body: List<Statement>) -> Expr {
  :closure(Function { parameters, body })
}

pub fn Expr.call(take self, take arguments: List<Expr>) -> Expr { :invocation(self, arguments) }

// Joins two texts. Either may be a number, which is written in decimal.
pub fn Expr.joined(take self, take other: Expr) -> Expr { :concatenation(self, other) }

// ---- Records and lists. These work alike on a realm's own objects and on wrappers.

pub fn record(take fields: List<(Text, Expr)>) -> Expr { :record(fields) }

// A field that was never set reads as nil, and setting it adds it.
pub fn Expr.get(take self, take field: Text) -> Expr { :field(self, field) }

pub fn Expr.set(take self, take field: Text, take value: Expr) -> Statement {
  :set_field(self, field, value)
}

pub fn list(take items: List<Expr>) -> Expr { :list(items) }

// Indexes start at 0.
pub fn Expr.item(take self, take index: Expr) -> Expr { :element(self, index) }

pub fn Expr.set_item(take self, take index: Expr, take value: Expr) -> Statement {
  :set_item(self, index, value)
}

pub fn Expr.push(take self, take value: Expr) -> Statement { :push(self, value) }

// Takes the item out, moves the later ones down by one, and gives it. It fails as `item` would, and
// otherwise throws `read_only` for a view. To drop the item, pass this to `evaluate`.
pub fn Expr.remove_item(take self, take index: Expr) -> Expr { :removal(self, index) }

// The number of a list's items, or of a text's bytes.
pub fn Expr.size(take self) -> Expr { :size_of(self) }

// ---- Views, which share an object for reading only

// A view of anyone's record, list or function. A view or a plain value is given back as it is.
//
// Writing through a view throws `read_only`, and any object that is read, returned or thrown
// through it is a view too. But a function keeps its own access, so it may still write.
pub fn read_only(take value: Expr) -> Expr { :read_only(value) }

pub fn is_read_only(take value: Expr) -> Expr { :is_read_only(value) }

// The original of a view, for its object's owner. Anyone else gets `read_only`, or `disconnected`
// if it is cut. Whatever isn't a view is given back as it is.
pub fn writable(take value: Expr) -> Expr { :writable(value) }
