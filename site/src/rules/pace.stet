// The rules run at a fixed rate, whatever the screen's. This shares their ticks out among frames.
import ./world { ticks_per_second }

// A hidden tab gets no frames, so a long gap counts as a short one. Otherwise a tongue could go
// from pink to stuck with no blue frame.
const most_ticks_in_a_frame = 15

// `left_over` is the part of a tick that's carried to the next frame.
pub type Pace { left_over: F64 = 0.0 }

pub fn Pace.new() -> Pace { Pace {} }

// How many ticks to run, for a frame that comes this long after the last.
pub fn Pace.ticks_for(edit self, seconds: F64) -> Int {
  due = @left_over + min(seconds * F64(ticks_per_second), F64(most_ticks_in_a_frame))
  ticks = due.round().to_int_clamped(0, most_ticks_in_a_frame)
  @left_over = due - F64(ticks)
  ticks
}
