// The ways that a conditional jump has ever gone. The quick loop notes them, and the scout keeps to
// them. They only affect speed.

pub data Habit { has_jumped: Bool = false, has_gone_on: Bool = false }

// Returns what it is given.
pub inline fn Habit.note(edit self, jumps: Bool) -> Bool {
  if jumps { @has_jumped = true } else { @has_gone_on = true }
  jumps
}

// A jump that has only gone one way is expected to again, since a guess may come from something
// unknown. That keeps the scout out of code that never runs.
pub inline fn Habit.jumps(self, guess: Bool) -> Bool {
  if @has_jumped == @has_gone_on { guess } else { @has_jumped }
}
