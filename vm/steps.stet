// Counting steps, and what happens once they have run out.
//
// No visit starts after the steps run out, so those in progress end one by one, from the innermost.
// That is why one count of finishing steps can serve each in turn.
part of machine

// The finishing steps of the visit whose first call is this deep.
type Finishing { depth: Size, steps_left: Size }

// Returns false if the running visit has to stop.
inline fn Machine.take_step(edit self, realm: RealmId) -> Bool {
  // The steps only run out when one is needed and none is left, and nobody is stopped before that.
  claim @has_run_out == (old @has_run_out or old @steps_left == 0)
  claim result or @has_run_out

  if @steps_left == 0 { return @take_finishing_step(realm) }
  @steps_left -= 1
  true
}

fn Machine.take_finishing_step(edit self, realm: RealmId) -> Bool {
  @has_run_out = true

  // It takes a step to go deeper, so the end of a visit is always noticed here.
  visit = match copy @finishing {
    some(last) if last.depth <= @depth => last
    else => Finishing { depth: @visit_depth(realm), steps_left: @limits.finishing_steps }
  }

  if visit.steps_left == 0 { return false }
  @finishing = Finishing { ..visit, steps_left: visit.steps_left - 1 }
  true
}

// Ends the running visit without its handlers, and returns the frame that catches the fault.
fn Machine.stop_visit(edit self, realm: RealmId) -> Frame {
  claim @heap.is_live(result.realm)

  // The catcher is the caller from another realm, or is further out.
  claim any at in @depth..old @depth { @callers[at].frame.realm != realm }

  @depth = @visit_depth(realm) - 1
  @unwind(copy @callers[@depth].frame, Value.fault(:out_of_steps))
}
