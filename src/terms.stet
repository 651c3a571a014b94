// The contract's prices and periods. New terms never reach back, so nothing that has already
// happened is repriced.
import error
import json { Json }
import sql { Row }
import server/db { Tx }
import server/http { Created, SignedIn }
import server/verbs { Verbs }
import ./access { Bearer, Manager }
import ./delays { Rate }
import ./money { Price }
import ./spans
import ./times

pub fn add_routes(edit router: http.Router<Bearer>) {
  router.query("GET /terms", list_terms)
  router.change("POST /terms", add_version)
}

pub type Hours = Int where 0 <= it <= 87_600
pub type Days = Int where 0 <= it <= 3650

pub data Terms is Json, Row {
  call_out_fee: Price,
  printer_labor: Price,
  scanner_labor: Price,
  screen_labor: Price,
  repair_hours: Hours,  // How long the repair clock may run before a delay begins.
  guarantee_days: Days,
  delay_credit_per_hour: Price,
}

pub data Version is Json, Row { since: Moment, terms: Terms }

// Returns every version, oldest first.
pub fn versions(edit tx: Tx) -> List<Version> {
  tx.all<Version>("select * from {access.terms()} order by since, id")
}

pub fn in_force(edit tx: Tx, at: Moment) -> Terms {
  tx.one<Terms>(
    "select * from {access.terms()} where since <= {at} order by since desc, id desc limit 1"
  ) else fail error.conflict("a manager has to set the contract's terms first", code: "no_terms")
}

data History is Json { items: List<Version> }

fn list_terms(_: SignedIn<Bearer>, edit tx: Tx) -> History { History { items: versions(edit tx) } }

// The first terms also cover the past, so that work from before they were entered has a price.
fn add_version(manager: Manager, edit tx: Tx, terms: Terms) -> Created<Version> {
  since = if versions(edit tx).is_empty() { times.earliest } else { Clock.now() }
  version = Version { since, terms }
  tx.insert(access.terms_for(manager), version)
  Created(version)
}

spec fn is_oldest_first(versions: [Version]) -> Bool {
  every index, version in versions {
    every older in versions[..index] { older.since <= version.since }
  }
}

spec fn applies(rate: Rate, second: Int) -> Bool { rate.during.start <= second < rate.during.end }

// Each version's rate lasts until the next version begins.
pub fn rates_until(versions: [Version], now: Moment) -> List<Rate> {
  claim result.size == versions.size

  // A second that has passed has the rate of the last version to have begun by then.
  claim if is_oldest_first(versions) {
    every index, version in versions {
      result[index].per_hour == version.terms.delay_credit_per_hour and every second: Int {
        if second < now.seconds() {
          applies(result[index], second)
            == (version.since.seconds() <= second
              and every later in versions[index + 1..] { second < later.since.seconds() })
        }
      }
    }
  }

  // No second is charged at two rates.
  claim if is_oldest_first(versions) {
    every second: Int {
      every index, rate in result {
        every other in result[..index] { not (applies(rate, second) and applies(other, second)) }
      }
    }
  }

  List.filled_by(versions.size, index => Rate {
    during: spans.between(versions[index].since, versions.get(index + 1)?.since else now),
    per_hour: versions[index].terms.delay_credit_per_hour,
  })
}
