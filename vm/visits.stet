// A visit is a call into a mini app from another realm, with the local calls that it makes.
//
// So that no caller can cut its work short, each visit has some depth of its own, and some steps of
// its own to finish in (steps.stet). Nothing records where one began, since that would slow every
// call. It is found among the callers when a limit is met.
part of machine

// Returns how many calls deep the running visit is, counting its first, or none if that is over
// `most`. It looks at no more callers than that.
inline fn Machine.calls_in_visit(self, realm: RealmId, most: Size) -> Size? {
  recent = @callers[..@depth].last_items(most)
  recent.size - try recent.find_last_where(caller => caller.frame.realm != realm)
}

// The depth of the running visit's first call.
fn Machine.visit_depth(self, realm: RealmId) -> Size {
  @depth + 1 - (@calls_in_visit(realm, @depth) else panic("the host's frame is below every other"))
}

// A visit may always go this many calls deep, unless `max_call_depth` is less.
const own_depth = 100

inline fn Machine.is_too_deep(self, caller: RealmId, callee: RealmId) -> Bool {
  @depth >= @limits.max_call_depth and not (callee == caller and @has_own_depth_left(caller))
}

// The host's calls aren't a visit's.
fn Machine.has_own_depth_left(self, realm: RealmId) -> Bool {
  most = min(own_depth, @limits.max_call_depth)
  realm != host and most > 0 and @calls_in_visit(realm, most - 1) is not none
}

// With one more call, the realm's visit would be at most 100 deep, and at most `max_call_depth`.
spec fn Machine.is_within_own_depth(self, realm: RealmId) -> Bool {
  realm != host and any at in 0..@depth {
    @callers.get(at) is some(visitor)
      and visitor.frame.realm != realm
      and @depth + 1 - at <= min(100, @limits.max_call_depth)
  }
}
