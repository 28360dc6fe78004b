// How sand timers behave. Sand is measured by the seconds that it takes to fall.
import ./times { Seconds, Time }

pub const max_timers = 3

pub type Lengths = List<Time> where 1 <= it.size <= max_timers, "must be one, two or three timers"

// A timer's place in the teacher's list.
pub type Timer = Int where 0 <= it < max_timers

pub const letters: List<Text> = ["A", "B", "C"]

pub data Glass { top: Seconds, bottom: Seconds } where top + bottom <= times.max_seconds

// The sand in every timer. With fewer than three timers, the spare glasses hold none.
pub data Sand { glasses: [Glass; max_timers] }

// Every timer begins with its sand in the bottom bulb.
pub fn Sand.at_rest(lengths: Lengths) -> Sand {
  claim every timer in 0..max_timers { result.glasses[timer].top == 0 }
  claim every timer, length in lengths { result.glasses[timer].bottom == length.seconds }
  claim every spare in lengths.size..max_timers { result.glasses[spare].bottom == 0 }

  var glasses = [Glass { top: 0, bottom: 0 }; max_timers]
  for timer, length in lengths { glasses[timer] = Glass { top: 0, bottom: length.seconds } }
  Sand { glasses }
}

pub fn Sand.turn(edit self, timer: Timer) {
  // The bulbs change places, even if the timer is still running, and no other timer is touched.
  claim @glasses[timer].top == (old @glasses)[timer].bottom
  claim @glasses[timer].bottom == (old @glasses)[timer].top
  claim every other in 0..max_timers { other == timer or @glasses[other] == (old @glasses)[other] }

  glass = @glasses[timer]
  @glasses[timer] = Glass { top: glass.bottom, bottom: glass.top }
}

// Lets the sand fall until a timer runs out, and returns how long that took. Returns none if no
// timer is running.
pub fn Sand.wait(edit self) -> Seconds? {
  claim (result is none) == every glass in old @glasses { glass.top == 0 }
  claim if result is none { self == old self }

  // The wait ends just as a timer runs out, and none ran out earlier.
  claim if result is some(waited) {
    waited > 0 and any glass in old @glasses { glass.top == waited }
  }

  claim if result is some(waited) {
    every glass in old @glasses { glass.top == 0 or glass.top >= waited }
  }

  // All the running timers drain at the same rate, and no sand is made or lost.
  claim if result is some(waited) {
    every timer, glass in old @glasses { @glasses[timer].top == max(glass.top - waited, 0) }
  }

  claim every timer, glass in old @glasses {
    @glasses[timer].top + @glasses[timer].bottom == glass.top + glass.bottom
  }

  waited = try @next_run_out()
  for timer in 0..max_timers {
    glass = @glasses[timer]
    if glass.top > 0 {
      @glasses[timer] = Glass { top: glass.top - waited, bottom: glass.bottom + waited }
    }
  }

  waited
}

fn Sand.next_run_out(self) -> Seconds? {
  var soonest: Seconds = 0
  for glass in @glasses {
    if glass.top > 0 and (soonest == 0 or glass.top < soonest) { soonest = glass.top }
  }

  if soonest == 0 { none } else { soonest }
}
