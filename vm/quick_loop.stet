// Runs instructions for as long as each takes its usual course: small numbers, no fault, no cut
// wrapper, and no need for more room. It leaves any other to `step`, without having changed
// anything.
//
// It has to make no calls, or its state would be kept in memory and not in registers.
part of machine

fn Machine.run_quickly(edit self, edit frame: Frame) {
  proved require @heap.is_live(frame.realm)

  claim @heap.is_live(frame.realm) and @keeps_connections(old self)

  var next: Size = frame.next, base = frame.base, realm = frame.realm
  last_place = @heap.quick_limit()
  code = @code.items[..]
  edit habits = @habits[..code.size]
  edit heap = @heap

  // A call past the limit is left to the interpreter, and so is its return.
  edit callers = @callers[..min(@callers.size, @limits.max_call_depth)]
  {
    loop {
      edit window = @stack[base..base + reach]

      // A call or a return breaks out of this, to move the window.
      loop {
        // No instruction runs for a disconnected realm.
        invariant heap.is_live(realm)

        match code[next] {
          :load(to, value) => window[to] = value
          :move(to, from) => window[to] = window[from]
          :get_global(to, index) => window[to] = @globals.items[index]
          :set_global(index, from) => @globals.items[index] = window[from]

          :add(to, a, b) => window[to] = sum(small(window[a]), small(window[b]))
          :add_int(to, a, n) => window[to] = sum(small(window[a]), n)
          :subtract(to, a, b) => window[to] = difference(small(window[a]), small(window[b]))
          :multiply(to, a, b) => window[to] = product(small(window[a]), small(window[b]).number())
          :divide(to, a, b) =>
            window[to] = Value.small(small(window[a]).number() / positive(window[b]))
          :remainder(to, a, b) =>
            window[to] = Value.small(small(window[a]).number() % positive(window[b]))
          :multiply_int(to, a, n) => window[to] = product(small(window[a]), n.number())
          :divide_int(to, a, shift, _, multiplier) =>
            window[to] = Value.small(quotient(window[a], multiplier, shift))
          :remainder_int(to, a, shift, n, multiplier) =>
            window[to] = window[a] - Value.small(quotient(window[a], multiplier, shift) * n)

          :make_record(to, sources, shape) => window[to] = heap.quick_literal(
            last_place,
            realm,
            layout.header(:record, u32(shape)),
            sources,
            window,
          )
          :make_list(to, sources) => window[to] = heap.quick_literal(
            last_place,
            realm,
            layout.header(:list, sources.count),
            sources,
            window,
          )
          :fill(object, from, offset) =>
            heap.quick_fill(realm, window[object], offset, window[from])
          :get_field(to, record, key, hint) =>
            window[to] = heap.quick_get(realm, window[record], key, hint)
          :set_field(record, from, key, hint) =>
            heap.quick_set(realm, window[record], key, hint, window[from])
          :get_item(to, list, index) =>
            window[to] = heap.quick_item(realm, window[list], window[index], edit @forecast)
          :set_item(list, index, from) =>
            heap.quick_set_item(realm, window[list], window[index], window[from])
          :push(list, from) => heap.quick_push(realm, window[list], window[from])
          :size(to, subject) => window[to] = heap.quick_size(window[subject])
          :get_captured(to, index) => window[to] = heap.quick_captured(window[0], index)
          :read_only(to, from) => window[to] = window[from].read_only()
          :is_read_only(to, from) => window[to] = Value.bool(window[from].is_view())

          :jump(target) => {
            next = target
            continue
          }
          :repeat(start, _) => {
            if @steps_left <= 0 { fail Unusual {} }
            @steps_left -= 1
            next = start
            continue
          }
          :may_collect(_) => {}  // No collection is due while this loop runs.
          :count(counter, limit, stride, body) => {
            end = small(window[limit])
            next = if count(edit window[counter], stride, edit @steps_left) < end {
              body
            } else {
              next + 2
            }

            continue
          }
          :count_to_int(counter, limit, stride, body) => {
            next = if count(edit window[counter], stride, edit @steps_left) < Value.small(limit) {
              body
            } else {
              next + 2
            }

            continue
          }
          :count_to_size(counter, list, stride, body) => {
            end = heap.quick_size(window[list])
            next = if count(edit window[counter], stride, edit @steps_left) < end {
              body
            } else {
              next + 2
            }

            continue
          }
          :jump_if_same(a, truth, target, value) => {
            if habits[next].note((window[a] == value) == truth) {
              next = target
              continue
            }
          }
          :jump_if(a, truth, target) => {
            if habits[next].note(window[a] == Value.bool(truth)) {
              next = target
              continue
            }

            if window[a] != Value.bool(not truth) { fail Unusual {} }
          }
          :jump_if_equal(a, b, truth, target) => {
            if habits[next].note(heap.quick_equal(window[a], window[b]) == truth) {
              next = target
              continue
            }
          }
          :jump_if_less(a, b, truth, target) => {
            if habits[next].note((small(window[a]) < small(window[b])) == truth) {
              next = target
              continue
            }
          }
          :jump_if_less_than_int(a, truth, target, n) => {
            if habits[next].note((small(window[a]) < n) == truth) {
              next = target
              continue
            }
          }

          :call(call) => {
            callee_base = base + call.window
            if @steps_left <= 0 or callee_base + reach > @stack.size { fail Unusual {} }
            edit caller = callers.get(@depth) else fail Unusual {}
            caller = Caller { frame: Frame { realm, next: next + 1, base }, result: call.result }
            next = enter_quickly(heap, edit window, call, edit realm, edit caller.by_view)
            base = callee_base
            @depth += 1
            @steps_left -= 1
            break
          }
          :call_known(call, address) => {
            callee_base = base + call.window
            if @steps_left <= 0 or callee_base + reach > @stack.size { fail Unusual {} }
            edit caller = callers.get(@depth) else fail Unusual {}
            caller = Caller { frame: Frame { realm, next: next + 1, base }, result: call.result }
            window[call.window] = nil_value
            call.each_argument((to, from) => { window[call.window + to] = window[from] })
            (next, base) = (address, callee_base)
            @depth += 1
            @steps_left -= 1
            break
          }
          :call_inline => {
            if @steps_left <= 0 or @depth >= @limits.max_call_depth { fail Unusual {} }
            @steps_left -= 1
          }
          :give(from) => {
            caller = callers.get(@depth - 1) else fail Unusual {}
            result = quick_result(heap, window[from], realm, caller)
            (realm, next, base) = (caller.frame.realm, caller.frame.next, caller.frame.base)
            @stack[base + caller.result] = result
            @depth -= 1
            break
          }

          :load_large(_, _)
            | :join(_, _, _)
            | :new_record(_, _)
            | :new_list(_, _)
            | :new_function(_, _, _, _)
            | :remove_item(_, _, _)
            | :writable(_, _)
            | :throw(_)
            | :stop(_) => fail Unusual {}
        }

        next += 1
      }
    }
  } catch _ {
    frame = Frame { realm, next: u32(next), base }
  }
}

// Gives the callee its function and its arguments, switches to its realm, and returns its address.
// It sets `by_view` if the function is a view.
inline fn enter_quickly(
  heap: Heap,
  edit window: [Value],
  call: Call,
  edit realm: RealmId,
  edit by_view: Bool,
) -> Address {
  spec is_fair = old window.size == reach
    and call.keeps_its_sources()
    and every index in 0..=Int(call.count) {
      heap.is_quick_use(old realm, (old window)[call.source(index)])
    }

  claim if fails { realm == old realm and window == old window }
  claim if heap.is_live(old realm) { heap.is_live(realm) }
  claim if succeeds {
    by_view == (old by_view or (old window)[call.function].is_view())
  }

  claim if is_fair and succeeds {
    realm == heap.maker((old window)[call.function].place())
      and window[call.window] == (old window)[call.function].original()
      and every index in 1..=Int(call.count) {
        window[call.window + index] == heap.seen_by(realm, (old window)[call.source(index)])
      }
  }

  spec before = window
  function = copy window[call.function]
  prove if is_fair { heap.is_quick_use(realm, window[call.source(0)]) }
  if function.is_local() {
    address = heap.quick_entry(function, call.count)
    window[call.window] = function
    call.each_argument((to, from) => {
      invariant if is_fair { has_passed(heap, before, window, call, realm, to) }

      window[call.window + to] = window[from]
    })

    return address
  }

  if function.is_view() {
    original = function.original()
    (owner, address) = (heap.quick_live_owner(original), heap.quick_entry(original, call.count))
    window[call.window] = original
    call.each_argument((to, from) => {
      invariant if is_fair { has_passed(heap, before, window, call, owner, to) }

      window[call.window + to] = if owner == realm {
        window[from]
      } else {
        heap.quick_cross(window[from], owner)
      }
    })

    (realm, by_view) = (owner, true)
    return address
  }

  owner = heap.quick_owner(function)
  address = heap.quick_entry(function, call.count)
  realm = owner
  window[call.window] = function.original()
  call.each_argument((to, from) => {
    invariant if is_fair { has_passed(heap, before, window, call, owner, to) }

    window[call.window + to] = heap.quick_cross(window[from], owner)
  })

  address
}

// The callee's first registers have been given their values, and no others have changed.
spec fn has_passed(
  heap: Heap,
  before: [Value],
  after: [Value],
  call: Call,
  callee: RealmId,
  count: Int,
) -> Bool {
  before.size == reach
    and after.size == reach
    and 1 <= count <= call.count + 1
    and every at in 0..reach {
      index = at - call.window
      after[at]
        == if index == 0 {
          before[call.function].original()
        } else if 0 < index < count {
          heap.seen_by(callee, before[call.source(index)])
        } else {
          before[at]
        }
    }
}

// Returns a call's result as its caller sees it.
inline fn quick_result(heap: Heap, value: Value, callee: RealmId, caller: Caller) -> Value {
  claim if heap.is_live(callee) { succeeds == heap.is_live(caller.frame.realm) }
  claim if heap.is_quick_use(callee, value) and succeeds {
    result == heap.received_by(caller.frame.realm, value, caller.by_view)
  }

  to = caller.frame.realm
  if to == callee and not caller.by_view { return value }
  if not heap.is_connected(to) { fail Unusual {} }
  if caller.by_view { value.read_only() } else { heap.quick_cross(value, to) }
}

// A small number is kept doubled, so its overflow is that of the whole value.
inline fn small(value: Value) -> Value {
  if value.is_small() { value } else { fail Unusual {} }
}

inline fn sum(a: Value, b: Value) -> Value {
  Value(Int(a).checked_add(Int(b)) else fail Unusual {})
}

inline fn difference(a: Value, b: Value) -> Value {
  Value(Int(a).checked_sub(Int(b)) else fail Unusual {})
}

inline fn product(a: Value, n: Int) -> Value { Value(Int(a).checked_mul(n) else fail Unusual {}) }

inline fn quotient(value: Value, multiplier: u64, shift: division.Shift) -> Int {
  // It is exact for every small number, and rounds toward zero as the interpreter does.
  claim succeeds == value.is_small()
  claim every divisor: u32 {
    if succeeds and division.is_reciprocal(divisor, multiplier, shift) {
      result == value.number() / divisor
    }
  }

  doubled = Int(small(value))
  if doubled >= 0 {
    return Int(division.quotient(u64(doubled), multiplier, shift))
  }

  -Int(division.quotient(u64(-(doubled + 1)) + 1, multiplier, shift))
}

// Adds to a loop's counter, and takes the step for its pass.
inline fn count(edit counter: Value, stride: i32, edit steps_left: Int) -> Value {
  if steps_left <= 0 { fail Unusual {} }
  counter = sum(small(counter), Value.small(stride))
  steps_left -= 1
  counter
}

inline fn positive(value: Value) -> Int {
  n = small(value).number()
  if n > 0 { n } else { fail Unusual {} }
}
