// Two runtimes with the same history number their realms and objects alike.
import membranes { Error }
import sim
import tasks
import ./apps { three_agents, yes }

test "a realm or a handle never equals one of another runtime" {
  var (ours, our_shop, _, _) = three_agents()
  var (theirs, their_shop, _, _) = three_agents()
  expect our_shop != their_shop
  expect ours.invoke(our_shop, "make_cart", []) != theirs.invoke(their_shop, "make_cart", [])
  expect ours.new_list([]) != theirs.new_list([])
}

fn use_strange_realm(way: Int) {
  var (runtime, _, _, _) = three_agents()
  (_, stranger, _, _) = three_agents()
  match way {
    0 => runtime.disconnect(stranger)
    1 => _ = runtime.is_connected(stranger)
    2 => _ = runtime.holders(stranger)
    3 => _ = runtime.name(:app(stranger))
    4 => _ = runtime.global(stranger, "kept")
    else => _ = runtime.invoke(stranger, "make_cart", [])
  }
}

test "another runtime's realm is refused" {
  sim.allow_panics(1)
  way = each(0..6)
  expect tasks.isolated(() => use_strange_realm(way)) fails tasks.StopReport { reason: :panic, .. }
}

fn use_strange_handle(way: Int) {
  var (runtime, shop, _, _) = three_agents()
  var (other, _, _, _) = three_agents()
  (own, stranger) = (runtime.new_list([yes]), other.new_list([yes]))
  fetch = runtime.new_function("fetch", 0)
  match way {
    0 => _ = runtime.size(stranger)
    1 => runtime.push(own, stranger)
    2 => _ = runtime.new_record([("lines", stranger)])
    3 => _ = runtime.call(stranger, [])
    4 => _ = runtime.invoke(shop, "echo", [stranger])
    5 => _ = runtime.call(fetch, [], (edit _, _) => stranger)
    6 => _ = runtime.call(fetch, [], (edit _, _) => fail Error.thrown(stranger))
    7 => runtime.keep(stranger)
    8 => _ = runtime.read_only(stranger)
    9 => _ = runtime.is_read_only(stranger)
    10 => _ = runtime.writable(stranger)
    else => runtime.release(stranger)
  }
}

test "another runtime's handle is refused, however it comes in" {
  sim.allow_panics(1)
  way = each(0..12)
  expect tasks.isolated(() => use_strange_handle(way)) fails tasks.StopReport { reason: :panic, .. }
}
