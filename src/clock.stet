// The repair clock of one kiosk's faults. It stands still during `pauses`, when access was denied.
import json { Json }
import ./spans { Span }

// One fault's time on the clock.
pub data Run {
  span: Span,     // From the report to the repair, or to now.
  allowed: u32,   // The seconds that the contract allows for the repair.
  carried: Size,  // The seconds that were spent on the faults that this one repeats.
}

// What was left of the allowance when the fault was reported.
fn Run.allowance(self) -> u32 { u32(max(Int(@allowed) - @carried, 0)) }

// The seconds on the clock at the end of the run, which a repeat starts from.
pub fn Run.used(self, pauses: [Span]) -> Size {
  claim result == @carried + spans.count_free(pauses, @span.start, @span.end)

  @carried + spans.free_seconds(pauses, @span)
}

// When the allowance runs out, unless there's another pause before then.
fn Run.deadline(self, pauses: [Span]) -> spans.Second {
  spans.after_free_seconds(pauses, @span.start, @allowance())
}

// The end of the run that's past its deadline. It may have pauses in it.
pub fn Run.overrun(self, pauses: [Span]) -> Span {
  claim every second: Int {
    if not spans.covers(pauses, second) {
      (result.start <= second < result.end)
        == (@span.start <= second < @span.end
          and @carried + spans.count_free(pauses, @span.start, second) >= @allowed)
    }
  }

  Span { start: @deadline(pauses), end: @span.end }
}

pub data Reading is Json {
  used_seconds: Int,
  carried_seconds: Int,
  paused_seconds: Int,
  late_seconds: Int,
  due_at: Moment,
}

pub fn Run.read(self, pauses: [Span]) -> Reading {
  // Each second of the run is either on the clock or paused.
  spec free = spans.count_free(pauses, @span.start, @span.end)
  claim result.carried_seconds == @carried and result.used_seconds == @carried + free
  claim result.paused_seconds == max(@span.end - @span.start, 0) - free

  // Time by which an earlier fault was late isn't counted again.
  claim result.late_seconds
    == max(result.used_seconds - @allowed, 0) - max(result.carried_seconds - @allowed, 0)

  used = @used(pauses)
  running = used - @carried
  Reading {
    used_seconds: used,
    carried_seconds: @carried,
    paused_seconds: max(@span.end - @span.start, 0) - running,
    late_seconds: max(running - @allowance(), 0),
    due_at: Moment.from_seconds(@deadline(pauses)),
  }
}
