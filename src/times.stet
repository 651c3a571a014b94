// Times that callers state. Paperwork is often entered late, so they may be in the past.

// The start of 2000, in UTC. No record is older.
pub const earliest = Moment.from_seconds(946_684_800)
