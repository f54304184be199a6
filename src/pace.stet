// The film's clock while the frame is loaded, which says what load hangs in each shot. The load
// rises at one steady rate, and waits before and after each rise.
import ./collapse { Break }
import ./measures { shots_per_second }

// In seconds. The load takes `rising_time` to go from nothing to the last break. The waits get
// shorter if there are many breaks.
const rising_time = 5.0
const longest_wait = 0.5
const all_waits = 16.0

// `shots` have been timed so far, and have brought it to `load`. The wait before the next rise
// begins at `start`, in seconds.
pub type Pace {
  wait: F64,
  falling_load: F64,
  shots: Size = 0,
  start: F64 = 0.0,
  pub readonly load: F64 = 0.0,
}

pub fn Pace.new(breaks: [Break]) -> Pace {
  wait = min(longest_wait, all_waits / F64(2 * breaks.size))
  Pace { wait, falling_load: collapse.falling_load(breaks) }
}

// The load in each shot until the next break, which comes at the load `goal`.
pub fn Pace.rise_to(edit self, goal: F64) -> List<F64> {
  // However short the waits are, there's a shot at the last break's load, and one at this one's.
  claim result.size > 0 and identical(result[0], old @load) and result[result.size - 1] == goal
  claim @load == goal

  duration = rising_time * (goal - @load) / @falling_load
  end = @start + @wait + duration + @wait
  var loads: List<F64> = [@load]
  loop {
    now = F64(@shots + loads.size) / shots_per_second
    if now >= end and loads[loads.size - 1] == goal { break }
    loads.push(part_way(@load, goal, now - @start - @wait, duration))
  }

  // If those shots ran over, the next rise still gets its time.
  @shots += loads.size
  @start = max(end, F64(@shots - 1) / shots_per_second)
  @load = goal
  loads
}

// The load at `time` seconds into a rise, which may be before it starts or after it ends.
fn part_way(from: F64, to: F64, time: F64, duration: F64) -> F64 {
  if time >= duration { return to }
  if time <= 0.0 { return from }
  from + (to - from) * (time / duration)
}
