// The clock's time from one frame to the next. Unlike the lake's, it doesn't stop in a pause or
// hurry in fast forward.
import ../sim/world { step_seconds }

const longest_frame = 4.0 * step_seconds

// In seconds. `whole` can be hours, since a hidden tab gets no frames. The lake and whatever else
// is there to be watched go by `limited`, so that they pick up where they left off.
pub data FrameTime { whole: F64, limited: F64 }

pub fn FrameTime.new(seconds: F64) -> FrameTime {
  FrameTime { whole: seconds, limited: min(seconds, longest_frame) }
}
