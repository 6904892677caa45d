// What counts as a long pause.

// The shortest gap that ends a visit.
pub type Pause = Duration where it > 0s, "must be longer than 0s"

pub fn is_long_pause(earlier: Moment, later: Moment, pause: Pause) -> Bool {
  later - earlier >= pause
}
