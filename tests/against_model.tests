// Runs random mini apps in the real runtime and in the model, and compares all that can be seen.
import membranes { Error, HostCall, HostValue, ObjectId, Options, Party, Program, Realm, Runtime }
import random
import ./apps { fill_memory }
import ./model { Model, Plain }
import ./random_programs { Features, Kind, random_program }

const max_depth = 5

type Pair { real: HostValue, plain: Plain }

// A realm's number in the model is its position in `parties`.
type Both {
  runtime: Runtime,
  max_steps: Int,
  litter: Int? = none,  // Before each call, garbage takes memory up to this.
  features: Features = Features {},
  model: Model = Model { max_depth },
  parties: List<Party> = [:host],
  global_names: List<Text> = [],
  held: List<Pair> = [],  // The objects that the host holds.
}

fn serve(edit runtime: Runtime, call: HostCall, victim: Realm?) -> HostValue fails Error {
  if victim is some(realm) { runtime.disconnect(realm) }
  match call.name {
    "apply" => runtime.call(call.arguments[1], call.arguments, (edit inner, next) => {
      serve(edit inner, next, victim)
    })
    "raise" => fail Error.thrown(call.arguments[0])
    else => call.arguments[0]
  }
}

// The host starts with three functions, and a record and a list to start mini apps with.
fn Both.new(options: Options) -> Both {
  var both = Both { runtime: Runtime(options), max_steps: options.max_steps else Int.max_value() }
  both.model.finishing_steps = options.finishing_steps
  for title in ["echo", "raise", "apply"] {
    both.hold(both.runtime.new_function(title, 2), both.model.make(0, :host_function(title)))
  }

  (real, plain) = (both.runtime.new_record([]), both.model.make(0, :record(Map())))
  both.hold(real, plain)
  both.hold(both.runtime.new_list([real]), both.model.make(0, :list([plain])))
  values = [Pair { real: :int(3), plain: :int(3) }, both.held[3], both.held[4], both.held[2]]
  for at, kind in Kind.all { both.runtime.set(real, kind.name, values[at].real) }
  both.model.things[3].body =
    :record(Map.of(Kind.all, kind => (Text(kind.name), values[Int(kind)].plain)))
  both
}

fn Both.hold(edit self, real: HostValue, plain: Plain) {
  if real is :object(_) { @held.push_unique(Pair { real, plain }) }
}

fn Both.realm(self, number: Int) -> Realm {
  :app(realm) = @parties[number] else panic("only the host is number 0")
  realm
}

fn Both.global(edit self, number: Int, name: Str) -> Pair {
  plain = @model.globals[number].get(name) else panic("every program has the same globals")
  Pair { real: @runtime.global(@realm(number), name), plain: @model.pass(plain, 0) }
}

fn Both.load(edit self, seed: Int) {
  definitions = random_program(seed, :reused, @features)
  @global_names = definitions.map(definition => definition.name)
  @parties.push(:app(@runtime.load("app", Program(definitions))))
  @model.load(random_program(seed, :unique, @features))
  @call(@global(@parties.size - 1, "start"), [@held[3]], none)
}

fn Both.call(edit self, function: Pair, arguments: [Pair], victim: Int?) {
  var threw = false, model_threw = false, ran_out = false
  realm = victim.map(number => @realm(number))
  values = arguments.map(pair => pair.real)
  if @litter is some(bytes) {
    @runtime.collect()
    @runtime.release(fill_memory(edit @runtime, bytes))
  }

  real = @runtime.call(
    function.real,
    values,
    (edit inner, call) => serve(edit inner, call, realm),
  ) catch error {
    threw = true
    match error {
      :thrown(value) => value
      :fault(fault) => :fault(fault)
      :out_of_steps => {
        ran_out = true
        :nil
      }
      else => fail error
    }
  }

  @model.victim = victim
  @model.steps_left = @max_steps
  plain = @model.call(0, function.plain, arguments.map(pair => pair.plain)) catch thrown {
    model_threw = true
    thrown.error
  }

  expect threw == model_threw and ran_out == @model.has_run_out()
  @hold(function.real, function.plain)
  if ran_out { return @compare(function) }
  @hold(real, plain)
  @compare(Pair { real, plain })
}

// Walks all that the host can reach in both, and expects the objects to match one for one.
fn Both.compare(edit self, result: Pair) {
  for owner in 1..@parties.size {
    counts = @model.holders(owner, @held.map(pair => pair.plain))
    expected =
      List.filled_by(counts.size, at => (@parties[at], counts[at])).filter(row => row.1 > 0)
    expect @runtime.holders(@realm(owner)).map(row => (row.holder, Int(row.objects))) == expected
  }

  var pending = [result] + @held, seen = Map<ObjectId, Pair>(), seen_plain = Set<Plain>()
  var opened = Set<(ObjectId, Bool)>()  // An object is read once with each kind of access.
  for number in 1..@parties.size {
    expect @runtime.is_connected(@realm(number)) != @model.disconnected.has(number)
    if @model.disconnected.has(number) { continue }
    for name in copy @global_names { pending.push(@global(number, name)) }
  }

  while pending.pop() is some(pair) {
    :object(handle) = pair.real else {
      expect pair.real == host_value(pair.plain)
      continue
    }

    (identity, is_view) = (@model.identity(pair.plain), @model.is_view(pair.plain))
    expect @runtime.is_read_only(pair.real) == is_view
    if seen.get(handle.id()) is some(known) {
      expect known == Pair { ..pair, plain: identity }
    } else {
      seen[handle.id()] = Pair { ..pair, plain: identity }
      expect seen_plain.add(identity)
    }

    if opened.add((handle.id(), is_view)) { pending.append(@contents(pair)) }
  }

  for _, Pair { real, .. } in seen {
    if not @held.any(pair => pair.real == real) { @runtime.release(real) }
  }
}

// Compares two objects apart from their contents, and returns those.
fn Both.contents(edit self, pair: Pair) -> List<Pair> {
  :thing(id) = pair.plain else panic("only the runtime has an object")
  thing = copy @model.things[@model.original(id)]
  expect pair.real is :object(handle) and handle.owner() == @parties[thing.realm]
  if @model.disconnected.has(thing.realm) {
    expect @runtime.size(pair.real) fails :fault(:disconnected)
    return []
  }

  match thing.body {
    :record(fields) => fields.map((field, value) => {
      Pair {
        real: @runtime.get(pair.real, field),
        plain: @model.pass_through(pair.plain, value, 0),
      }
    })
    :list(items) => {
      expect @runtime.size(pair.real) == items.size
      List.filled_by(items.size, at => {
        Pair {
          real: @runtime.item(pair.real, at),
          plain: @model.pass_through(pair.plain, items[at], 0),
        }
      })
    }
    else => []
  }
}

fn host_value(plain: Plain) -> HostValue {
  match plain {
    :nil => :nil
    :bool(truth) => :bool(truth)
    :int(n) => :int(n)
    :text(text) => :text(text)
    :fault(fault) => :fault(fault)
    :thing(_) => panic("an object has no one counterpart")
  }
}

fn Both.step(edit self, edit rng: random.Rng) {
  number = 1 + rng.below(@parties.size - 1)
  if @model.disconnected.has(number) {
    return if rng.chance(0.4) { @load(rng.below(1 << 40)) }
  }

  // The host's first five objects are never released, nor is one that it has another handle for.
  if @held.size > 8 {
    dropped = @held.remove(5 + rng.below(@held.size - 5)).real
    if not @held.any(pair => pair.real == dropped) { @runtime.release(dropped) }
  }

  // The arguments come from any realm, which is how objects get around.
  connected = List.filled_by(@parties.size, at => at).filter(at => not @model.disconnected.has(at))
  arguments = [Kind.record, Kind.function].map(kind => {
    source = connected[rng.below(connected.size)]
    if source == 0 {
      return @held[if kind == :record { 3 } else { rng.below(3) }]
    }

    @global(source, if kind == :record { "<record>" } else { random_function(edit rng) })
  })

  for argument in arguments { @hold(argument.real, argument.plain) }
  victim = if rng.chance(0.1) { some(1 + rng.below(@parties.size - 1)) } else { none }
  @call(@global(number, random_function(edit rng)), arguments, victim)
}

fn Both.play(edit self, edit rng: random.Rng) {
  for _ in 0..3 { @load(rng.below(1 << 40)) }
  for _ in 0..30 { @step(edit rng) }
}

fn random_function(edit rng: random.Rng) -> Text {
  rng.choice(random_programs.function_names + ["<function>"]) else panic("there are four")
}

test "random mini apps do the same in the runtime and in the model" {
  set_time_limit(120s)

  var rng = random.new(each(0..1500))

  // The runtime collects often, or at every chance, so that a value which the collector misses is
  // noticed.
  var both = Both(Options {
    max_call_depth: max_depth,
    max_steps: if rng.chance(0.2) { some(rng.below(12) + 1) } else { none },
    collect_after_percent: [u16(0), 0, 10, 40][rng.below(4)],
    collect_after_bytes: [0, 0, 0, 1000][rng.below(4)],
  })

  both.play(edit rng)
}

test "wherever the steps run out, each visit finishes or stops as it does in the model" {
  set_time_limit(120s)

  var rng = random.new(each(2000..3000))
  var both = Both(Options {
    max_call_depth: max_depth,
    max_steps: 1 + rng.below(6),
    finishing_steps: [0, 1, 2, 3, 5, 1000][rng.below(6)],
    collect_after_percent: 0,
    collect_after_bytes: [0, 1000][rng.below(2)],
  })

  both.play(edit rng)
}

test "garbage can fill memory at any instruction, and nobody is refused or loses a value" {
  set_time_limit(120s)

  var rng = random.new(each(4000..4500))
  max_memory = 2_000_000
  var both = Both(Options { max_call_depth: max_depth, max_memory, collect_after_bytes: 1 << 40 })
  both.litter = max_memory - rng.below([20, 100, 400][rng.below(3)])
  both.play(edit rng)
}

test "random mini apps with views do the same in both, and take the same steps" {
  set_time_limit(120s)

  var rng = random.new(each(5000..6000))
  var both = Both(Options {
    max_call_depth: max_depth,
    max_steps: if rng.chance(0.3) { some(1 + rng.below(8)) } else { none },
    finishing_steps: [0, 1, 3, 1000][rng.below(4)],
    collect_after_percent: 0,
    collect_after_bytes: [0, 1000][rng.below(2)],
  })

  both.features = Features { has_views: true }
  both.play(edit rng)
}

test "random mini apps that remove items do the same in both, and take the same steps" {
  set_time_limit(120s)

  var rng = random.new(each(7000..7600))
  var both = Both(Options {
    max_call_depth: max_depth,
    max_steps: if rng.chance(0.2) { some(1 + rng.below(8)) } else { none },
    collect_after_percent: [u16(0), 10][rng.below(2)],
    collect_after_bytes: [0, 1000][rng.below(2)],
  })

  both.features = Features { has_views: rng.chance(0.5), has_removals: true }
  both.play(edit rng)
}
