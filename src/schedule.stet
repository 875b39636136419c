// Decides when each trial may start. Trials are numbered from 0, in the plan's order.

pub type Limit = Int where it >= 1, "has to be at least 1"

pub type Schedule {
  pub readonly limit: Limit,
  pub readonly total: Size,
  pub readonly started: Size = 0,
  pub readonly running: Set<Size> = Set(),
}
  claim @running.size <= @limit
  claim @started <= @total
  claim every trial in @running { trial < @started }

pub fn Schedule.new(limit: Limit, total: Size) -> Schedule {
  claim result.limit == limit and result.total == total and result.started == 0

  Schedule { limit, total }
}

// Returns the trial to start now, if there is one. It counts as running until it's released.
pub fn Schedule.start_next(edit self) -> Size? {
  // No trial is kept waiting while there's room for it.
  claim (result is not none) == (old @running.size < @limit and old @started < @total)

  // Each trial starts once, and takes a place that no other has.
  claim if result is some(trial) {
    trial == old @started
      and @started == trial + 1
      and @running.has(trial)
      and @running.size == old @running.size + 1
  } else {
    identical(self, old self)
  }

  claim @limit == old @limit and @total == old @total

  if @running.size >= @limit or @started == @total { return none }
  trial = @started
  @started += 1
  _ = @running.add(trial)
  trial
}

// Call this only once the trial's process is gone.
pub fn Schedule.release(edit self, trial: Size) {
  claim every other: Size {
    @running.has(other) == ((old @running).has(other) and other != trial)
  }

  claim identical(self, Schedule { ..old self, running: @running })

  @running.swap_remove(trial)
}

test "a trial starts only when another has made room" {
  var schedule = Schedule.new(limit: 2, total: 4)
  expect [schedule.start_next(), schedule.start_next(), schedule.start_next()] == [0, 1, none]
  schedule.release(1)
  schedule.release(1)
  expect [schedule.start_next(), schedule.start_next()] == [2, none]
  schedule.release(0)
  schedule.release(2)
  expect [schedule.start_next(), schedule.start_next()] == [3, none]
}
