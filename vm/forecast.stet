// Which items of large lists a program is expected to read next. It only affects speed.
import ./membrane { Place }

// A list this long is taken not to fit in the cache along with its items.
pub const large_list = 1 << 16

const max_reads = 48
const max_pause = 1 << 12

type ReadCount = Int where 0 <= it <= max_reads

pub type Forecast {
  reads: [Place; max_reads] = [0; max_reads],
  count: ReadCount = 0,
  is_made: Bool = false,
  confirmed: Size = 0,  // How many of them have come true.
  pause: Int = 0,       // It doubles after each forecast that wasn't worth making.
  wait: Int = 0,        // How many more reads to let by before the next forecast.
}

pub fn Forecast.new() -> Forecast { Forecast {} }

pub inline fn Forecast.expected(self) -> [Place] { @reads[..@count] }
pub inline fn Forecast.is_full(self) -> Bool { @count >= max_reads }

pub inline fn Forecast.add(edit self, place: Place) {
  @reads[@count] = place
  @count += 1
}

// Call this for each read of a large list. It returns false if a new forecast is due.
pub inline fn Forecast.note_read(edit self, place: Place) -> Bool {
  if @confirmed < @count and @reads[@confirmed] == place {
    @confirmed += 1
    @wait = 0
    return true
  }

  @wait -= 1
  not @is_due()
}

pub inline fn Forecast.is_due(self) -> Bool { @wait < 0 }

// Forgets the last forecast, and says whether to make another now.
pub fn Forecast.restart(edit self) -> Bool {
  if @is_made {
    @pause = if @was_useful() { 0 } else { min(2 * @pause + 1, max_pause) }
  }

  is_paused = @is_made and @pause > 1

  // The read that is waiting gets by in either case, so the program always moves on.
  @wait = if is_paused { @pause } else { 1 }
  (@count, @confirmed, @is_made) = (0, 0, not is_paused)
  not is_paused
}

// The processor foresees reads that are close together by itself.
fn Forecast.was_useful(self) -> Bool {
  var regions: u64 = 0
  for place in @reads[..@confirmed] {
    regions |= u64(1) << ((u64.wrap(place >> 5) *% 0x9e37_79b9_7f4a_7c15) >> 58)
  }

  regions.count_ones() >= max(3, @count / 4)
}
