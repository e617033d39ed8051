// Sends the scout (scout.stet) ahead of the running program, and shows it what it may read.
part of machine

// The frame is about to read a large list.
fn Machine.send_scout(edit self, frame: Frame) {
  if not @forecast.restart() { return }
  cells = @heap.narrow_cells()
  scene = Scene {
    code: @code.items,
    habits: @habits,
    globals: @globals.items,
    cells,
    stack: @stack,
    callers: @callers[..@depth],
  }

  scout.look_ahead(scene, frame, edit @forecast, edit @scout_registers)
  scout.fetch_last_items(cells, @forecast)
}
