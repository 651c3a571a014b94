// Groups visits into stays, since a stay earns one call-out fee however it's logged.
import sql { Row }

pub data Visit is Row { id: Int, arrived_at: Moment, left_at: Moment }

// Visits that are any closer than this are one stay.
const least_gap = 60m

spec fn follows_within_hour(earlier: Visit, later: Visit) -> Bool {
  later.arrived_at.micros() - earlier.left_at.micros() < 3_600_000_000
}

spec fn has_unique_ids(visits: [Visit]) -> Bool {
  every index, visit in visits {
    every other in visits[..index] { other.id != visit.id }
  }
}

// Two visits are one stay exactly when every gap between them is under an hour.
spec fn are_grouped(visits: [Visit], first_ids: Map<Int, Int>) -> Bool {
  every last in 0..visits.size {
    every first in 0..last {
      (first_ids.get(visits[first].id) == first_ids.get(visits[last].id))
        == every at in first..last { follows_within_hour(visits[at], visits[at + 1]) }
    }
  }
}

// Takes every visit, in order of time. Maps each one's id to that of its stay's first visit.
pub fn group(visits: [Visit]) -> Map<Int, Int> {
  claim if has_unique_ids(visits) { are_grouped(visits, result) }

  // Every visit has a stay, and an id that isn't a visit's is never taken for one.
  claim every id: Int {
    result.has(id) == any visit in visits { visit.id == id }
  }

  claim every id: Int {
    if result.get(id) is some(first_id) { result.has(first_id) }
  }

  var first_ids = Map<Int, Int>(), start = 0
  for index, visit in visits {
    // The stay so far runs from `start`, and no earlier one shares its id.
    invariant start == 0
      or (0 < start < index and not follows_within_hour(visits[start - 1], visits[start]))
    invariant every at in start..index - 1 { follows_within_hour(visits[at], visits[at + 1]) }
    invariant if has_unique_ids(visits) {
      every at in start..index { first_ids.get(visits[at].id) == visits[start].id }
    }

    invariant if has_unique_ids(visits) {
      every at in 0..start {
        every later in start..visits.size { first_ids.get(visits[at].id) != visits[later].id }
      }
    }

    invariant if has_unique_ids(visits) { are_grouped(visits[..index], first_ids) }

    if index > 0 and visit.arrived_at - visits[index - 1].left_at >= least_gap { start = index }
    first_ids[visit.id] = visits[start].id
  }

  first_ids
}
