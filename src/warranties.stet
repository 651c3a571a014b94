// Finds the fittings that replaced a part which was still under warranty.
import sql { Row }
import ./terms { Days }

// A fitting whose repair staff have confirmed.
pub data Fitted is Row {
  id: Int,
  kiosk_id: Int,
  part: Text,
  repaired_at: Moment,
  warranty_days: Days,
}

const micros_per_day = 86_400_000_000

spec fn is_earlier(one: Fitted, other: Fitted) -> Bool {
  one.repaired_at < other.repaired_at
    or (one.repaired_at == other.repaired_at and one.id < other.id)
}

spec fn last_instant(fitted: Fitted) -> Int {
  fitted.repaired_at.micros() + fitted.warranty_days * micros_per_day
}

spec fn covers(earlier: Fitted, later: Fitted) -> Bool {
  earlier.kiosk_id == later.kiosk_id
    and earlier.part == later.part
    and is_earlier(earlier, later)
    and later.repaired_at.micros() <= last_instant(earlier)
}

spec fn is_in_order(history: [Fitted]) -> Bool {
  every index, later in history {
    every earlier in history[..index] { is_earlier(earlier, later) }
  }
}

// No warranty is missed, whatever has been fitted since.
spec fn has_all_covered(found: Set<Int>, history: [Fitted]) -> Bool {
  every later in history {
    every earlier in history {
      if covers(earlier, later) { found.has(later.id) }
    }
  }
}

// The contractor never has to give a part away unless a warranty covers it.
spec fn has_only_covered(found: Set<Int>, history: [Fitted]) -> Bool {
  every id: Int {
    if found.has(id) {
      any later in history {
        later.id == id and any earlier in history { covers(earlier, later) }
      }
    }
  }
}

// Takes fittings in order of time and then of id. Returns the ids of those under warranty.
pub fn covered(history: [Fitted]) -> Set<Int> {
  claim if is_in_order(history) { has_all_covered(result, history) }
  claim if is_in_order(history) { has_only_covered(result, history) }

  var found = Set<Int>(), last_ends = Map<(Int, Text), Int>()
  for index, fitted in history {
    // Each kiosk and part has the latest end of any of its warranties so far.
    invariant every earlier in history[..index] {
      last_ends.get((earlier.kiosk_id, earlier.part)) is some(kept)
        and kept >= last_instant(earlier)
    }

    invariant every key: (Int, Text) {
      if last_ends.get(key) is some(kept) {
        any earlier in history[..index] {
          (earlier.kiosk_id, earlier.part) == key and kept == last_instant(earlier)
        }
      }
    }

    invariant if is_in_order(history) { has_all_covered(found, history[..index]) }

    place = (fitted.kiosk_id, fitted.part)
    start = fitted.repaired_at.micros()
    var end = start + fitted.warranty_days * 24h.micros()
    if last_ends.get(place) is some(last_end) and start <= last_end {
      found.add(fitted.id)

      // An older warranty can outlast this one, if the price list has changed.
      end = max(end, last_end)
    }

    last_ends[place] = end
  }

  found
}
