// Times that callers state. Paperwork is often entered late, so they may be in the past.

import error

// The start of 2000, in UTC. No record is older.
pub const earliest = Moment.from_seconds(946_684_800)

// Refuses a time that can't have happened.
pub fn check(field: Str, stated: Moment) {
  if not (earliest <= stated <= Clock.now()) {
    fail error.with_field(
      error.bad_request("must be between 2000 and now", code: "bad_time"),
      field,
    )
  }
}

pub fn stated_or_now(field: Str, stated: Moment?) -> Moment {
  moment = stated else return Clock.now()
  check(field, moment)
  moment
}
