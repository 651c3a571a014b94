// Adds up one kiosk's downtime and delay, and prices the delay. A second counts once, however many
// faults were open or late in it.
import ./clock { Run }
import ./money { Aed, Price }
import ./spans { Span, count_free, covers }

// The credit for an hour of delay, while one version of the terms was in force.
pub data Rate { during: Span, per_hour: Price }

spec fn is_down(runs: [Run], second: Int) -> Bool {
  any run in runs { run.span.start <= second < run.span.end }
}

// Access wasn't denied, and a fault was open whose clock had already used all that's allowed.
spec fn is_late(runs: [Run], pauses: [Span], second: Int) -> Bool {
  not covers(pauses, second) and any run in runs {
    run.span.start <= second < run.span.end
      and run.carried + count_free(pauses, run.span.start, second) >= run.allowed
  }
}

spec fn count_late(runs: [Run], pauses: [Span], window: Span) -> Int {
  range_list(window.start, window.end).count(second => is_late(runs, pauses, second))
}

pub fn downtime_seconds(runs: [Run], window: Span) -> Int {
  claim result == range_list(window.start, window.end).count(second => is_down(runs, second))

  max(window.end - window.start, 0) - spans.free_seconds(runs.map(run => run.span), window)
}

pub fn late_seconds(runs: [Run], pauses: [Span], window: Span) -> Int {
  claim result == count_late(runs, pauses, window)

  // The contractor is never charged for more time than it had access.
  claim 0 <= result <= count_free(pauses, window.start, window.end)

  unpaused_seconds(overruns_of(runs, pauses), pauses, window)
}

fn overruns_of(runs: [Run], pauses: [Span]) -> List<Span> {
  claim every second: Int {
    is_late(runs, pauses, second) == (covers(result, second) and not covers(pauses, second))
  }

  runs.map(run => run.overrun(pauses))
}

fn unpaused_seconds(overruns: [Span], pauses: [Span], window: Span) -> Int {
  claim result == range_list(window.start, window.end)
    .count(second => covers(overruns, second) and not covers(pauses, second))

  // These are the seconds that are free of pauses, but not of pauses and overruns together.
  spans.free_seconds(pauses, window) - spans.free_seconds(overruns + pauses, window)
}

pub data Credit { late: List<Span>, amount: Aed }

// Delay is priced by the second, and the kiosk's total is rounded down to a fils.
pub fn credit(runs: [Run], pauses: [Span], rates: [Rate]) -> Credit {
  claim every second: Int { covers(result.late, second) == is_late(runs, pauses, second) }
  claim result.amount.units
    == rates.sum(rate => count_late(runs, pauses, rate.during) * rate.per_hour.units) / 3600

  late = spans.without(overruns_of(runs, pauses), pauses)
  Credit { late, amount: rounded(worth(late, rates)) }
}

pub spec fn count_covered(seconds: [Span], window: Span) -> Int {
  range_list(window.start, window.end).count(second => covers(seconds, second))
}

// The exact credit for these seconds of delay, in 3,600ths of a fils.
pub fn worth(late: [Span], rates: [Rate]) -> Int {
  claim result == rates.sum(rate => count_covered(late, rate.during) * rate.per_hour.units)

  // Sweeping all of a long history for each rate would be too slow.
  tidy = spans.merged(late)
  var total = 0
  for rate in rates {
    seconds = unpaused_seconds(spans.near(tidy, rate.during), [], rate.during)
    prove seconds == count_covered(late, rate.during)
    total += seconds * rate.per_hour.units
  }

  total
}

pub fn rounded(worth_in_all: Int) -> Aed { Aed.units(worth_in_all / 3600) }

// Recording a denial can only help the contractor: no second becomes late because of it. This takes
// the time that each run carries as given.
pub proof fn denial_adds_no_delay(runs: [Run], pauses: [Span], denial: Span, second: Int) {
  claim if is_late(runs, pauses + [denial], second) {
    is_late(runs, pauses, second) and not (denial.start <= second < denial.end)
  }
}
