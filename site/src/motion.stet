// How dancers move on the floor, in a performance or a walk-through.
import ./places { Dancer }
import ./routes { Point }

// The dancers stand for this share of a figure before they move, so that a lineup can be read.
const pause = 0.25

// A hidden tab gets no frames, so a longer gap counts as this, and the dancers don't jump ahead.
const longest_frame_ms = 250.0

pub data Pose { key dancer: Dancer, point: Point }

// This is the order to draw them in.
pub fn back_to_front(take all: List<Pose>) -> List<Pose> {
  all.sort_with((a, b) => a.point.y < b.point.y)
  all
}

// Returns how far along their routes the dancers are, when a share of a figure's time has gone.
pub fn eased(share: F64) -> F64 {
  moving = max(share - pause, 0.0) / (1.0 - pause)
  moving * moving * (3.0 - 2.0 * moving)
}

// Says whether the player has asked their browser for less motion.
pub fn is_reduced() -> Bool { Window.matches_media("(prefers-reduced-motion: reduce)") }

// Calls `advance` with the seconds that each frame took, until the task that awaits this stops.
pub fn each_frame(advance: fn(F64)) {
  var last_frame = await Window.next_frame()
  loop {
    now = await Window.next_frame()
    advance(min(now - last_frame, longest_frame_ms) / 1000.0)
    last_frame = now
  }
}
