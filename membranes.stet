// A bytecode runtime where mini apps share live objects through wrappers that preserve identity,
// and that can all be cut off in a single step.

pub module
