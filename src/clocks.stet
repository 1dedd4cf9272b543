// Finds jumps of the clock, by comparing it with the steady clock. That one can't be set, and
// stands still while the box sleeps, but runs on while a process is paused.

// Any smaller change is a correction.
const least_jump = 1s

// The clocks can't be read at one instant. If it takes longer than this, they're read again.
const longest_reading = 10ms

// Both clocks are rounded to microseconds.
const rounding = 2us

// The time, and the steady clock just before and just after it was read.
pub type ClockReading {
  pub readonly now: Moment,
  before: MonotonicTime,
  pub readonly after: MonotonicTime,
}
  claim @after - @before <= longest_reading

pub fn read_clocks() -> ClockReading {
  loop {
    before = Clock.monotonic()
    now = Clock.now()
    after = Clock.monotonic()
    if after - before <= longest_reading { return ClockReading { now, before, after } }
  }
}

// Returns how far the clock has jumped ahead since the earlier reading, or none if it hasn't
// jumped. A change that's too close to call is a jump, since skipped time must never count as
// captured.
pub fn ClockReading.jump_since(self, earlier: ClockReading) -> Duration? {
  // However much time really passed, a change of a second is found. A pause is no change at all.
  claim every passed: Duration {
    if @before - earlier.after <= passed <= @after - earlier.before {
      spec change = (@now - earlier.now).micros() - passed.micros()
      if result is none { change.abs() < 1_000_000 } else { change.abs() > 979_000 }
    }
  }

  moved = @now - earlier.now
  least = moved - (@after - earlier.before)
  most = moved - (@before - earlier.after)
  if -least_jump < least - rounding and most + rounding < least_jump { return none }
  (least + most) / 2
}
