// The open faults in each terminal, each kiosk's delay credits, and the labor and parts to recover.
import format
import json { Json }
import sql { Row }
import server/db { Tx }
import server/http { SignedIn }
import server/row
import server/verbs { Verbs }
import ./access { Bearer }
import ./clock { Reading }
import ./delays { Rate }
import ./faults { Fault }
import ./fittings
import ./kiosks { Kiosk }
import ./money { Aed }
import ./spans { Span }
import ./terms { Version }
import ./timelines
import ./times

// For a route that reads every kiosk's history. Without a time limit of its own, only two such
// requests on a core could go past the usual limit on CPU time.
pub const long_running = http.Options { time_limit: 60s }

pub fn add_routes(edit router: http.Router<Bearer>) {
  router.with(long_running, group => {
    group.query("GET /open-faults", show_open_faults)
    group.query("GET /delay-credits", show_credits)
    group.query("GET /paid-repeats", show_paid_repeats)
    group.query("GET /paid-warranty-parts", show_paid_warranty_parts)
  })
}

data OpenFault is Json { fault: format.Flat<Fault>, clock: Reading }

data Terminal is Json {
  terminal: Text,
  open: Int = 0,
  late: Int = 0,
  kiosks_affected: Int = 0,
  faults: List<OpenFault> = [],
}

data OpenFaults is Json { terminals: List<Terminal> }

// A fault is open until staff confirm its repair. A terminal that has none is listed too.
fn show_open_faults(_: SignedIn<Bearer>, edit tx: Tx) -> OpenFaults {
  now = Clock.now()
  var terminals = Map<Text, Terminal>()
  for name in tx.all<Text>("select distinct terminal from {access.kiosks()} order by terminal") {
    terminals[name] = Terminal { terminal: name }
  }

  open = tx.all<Fault>("""
    select * from {faults.rows()} listed
    where repaired_at is null and canceled_at is null order by kiosk, id
    """)
  for kiosk, its_faults in open.group_by(fault => copy fault.kiosk) {
    timeline = timelines.load(edit tx, kiosk).timeline(now)
    edit terminal = terminals.get(its_faults[0].terminal) else panic("every terminal is listed")
    terminal.kiosks_affected += 1
    for fault in its_faults {
      reading = timeline.reading(fault.id) else panic("an open fault is on its kiosk's timeline")
      terminal.open += 1
      terminal.late += Int(reading.late_seconds > 0)
      terminal.faults.push(OpenFault { fault: format.Flat(copy fault), clock: reading })
    }
  }

  OpenFaults { terminals: terminals.values() }
}

pub data KioskCredit {
  kiosk: Text,
  terminal: Text,
  downtime_seconds: Int,
  late_seconds: Int,
  credit: Aed,
  credit_if_rejected: Aed,  // If staff reject every repair that awaits confirmation.

  // The seconds that those two credits are for.
  late: List<Span> = [],
  late_if_rejected: List<Span> = [],
}

KioskCredit is Json {
  skip late
  skip late_if_rejected
}

pub data Accrual { kiosks: List<KioskCredit>, rates: List<Rate> }

// Returns all that each kiosk has accrued so far, including for faults that are still open.
pub fn credits(edit tx: Tx) -> Accrual {
  now = Clock.now()
  (ever, rates) = (timelines.span(times.earliest, now), rates_until(terms.versions(edit tx), now))
  var found = List<KioskCredit>()
  for kiosk in tx.all<Kiosk>("select * from {access.kiosks()} order by terminal, code") {
    records = timelines.load(edit tx, kiosk.code)
    timeline = records.timeline(now)
    runs = timeline.runs.values()
    credit = delays.credit(runs, timeline.pauses, rates)
    if_rejected = match records.timeline_if_rejected(now) {
      some(rejected) => delays.credit(rejected.runs.values(), rejected.pauses, rates)
      none => credit
    }

    found.push(KioskCredit {
      kiosk: kiosk.code,
      terminal: kiosk.terminal,
      downtime_seconds: delays.downtime_seconds(runs, ever),
      late_seconds: delays.late_seconds(runs, timeline.pauses, ever),
      credit: credit.amount,
      credit_if_rejected: if_rejected.amount,
      late: credit.late,
      late_if_rejected: if_rejected.late,
    })
  }

  Accrual { kiosks: found, rates }
}

spec fn is_oldest_first(versions: [Version]) -> Bool {
  every index, version in versions {
    every older in versions[..index] { older.since <= version.since }
  }
}

spec fn applies(rate: Rate, second: Int) -> Bool { rate.during.start <= second < rate.during.end }

// Each version's rate lasts until the next version begins.
fn rates_until(versions: [Version], now: Moment) -> List<Rate> {
  claim result.size == versions.size

  // A second that has passed has the rate of the last version to have begun by then.
  claim if is_oldest_first(versions) {
    every index, version in versions {
      result[index].per_hour == version.terms.delay_credit_per_hour and every second: Int {
        if second < now.seconds() {
          applies(result[index], second)
            == (version.since.seconds() <= second
              and every later in versions[index + 1..] { second < later.since.seconds() })
        }
      }
    }
  }

  // No second is charged at two rates.
  claim if is_oldest_first(versions) {
    every second: Int {
      every index, rate in result {
        every other in result[..index] { not (applies(rate, second) and applies(other, second)) }
      }
    }
  }

  List.filled_by(versions.size, index => Rate {
    during: timelines.span(versions[index].since, versions.get(index + 1)?.since else now),
    per_hour: versions[index].terms.delay_credit_per_hour,
  })
}

// The delay credit that approved invoices have taken, less what they gave back.
pub fn deducted(edit tx: Tx) -> Aed {
  row.required(tx.one<Aed>("select coalesce(sum(delay_credit), 0) from {access.invoices()}"))
}

data Credits is Json { accrued: Aed, deducted: Aed, outstanding: Aed, kiosks: List<KioskCredit> }

fn show_credits(_: SignedIn<Bearer>, edit tx: Tx) -> Credits {
  by_kiosk = credits(edit tx).kiosks
  (accrued, taken) = (by_kiosk.sum(kiosk => kiosk.credit), deducted(edit tx))
  Credits { accrued, deducted: taken, outstanding: accrued - taken, kiosks: by_kiosk }
}

// Labor that was paid before a late report showed that its fault was a repeat.
pub data PaidRepeat is Json, Row { fault_id: Int, invoice_id: Int, paid: Aed }
pub data PaidRepeats is Json { recovered: Aed, outstanding: Aed, faults: List<PaidRepeat> }

pub fn paid_repeats(edit tx: Tx) -> PaidRepeats {
  found = tx.all<PaidRepeat>("""
    select fault.id as fault_id, invoice_id, approved as paid
    from {access.invoice_lines()} join {access.faults()} on fault.id = item_id
    where kind = 'labor' and approved > 0 and repeat_of is not null order by fault.id
    """)
  recovered =
    row.required(tx.one<Aed>("select coalesce(sum(labor_recovered), 0) from {access.invoices()}"))
  PaidRepeats { recovered, outstanding: found.sum(each => each.paid) - recovered, faults: found }
}

fn show_paid_repeats(_: SignedIn<Bearer>, edit tx: Tx) -> PaidRepeats { paid_repeats(edit tx) }

// A part that was paid for before staff confirmed the earlier repair whose warranty covers it.
pub data PaidPart is Json, Row { fitting_id: Int, invoice_id: Int, paid: Aed }
pub data PaidParts is Json { recovered: Aed, outstanding: Aed, parts: List<PaidPart> }

// What's outstanding is negative if more was recovered than today's warranties cover.
pub fn paid_warranty_parts(edit tx: Tx) -> PaidParts {
  kiosk_ids = tx.all<Int>("""
    select distinct kiosk_id
    from {access.invoice_lines()} join {access.fittings()} on fitting.id = item_id
    where kind = 'part' and approved > 0
    """)
  covered = fittings.under_warranty(edit tx, Set.of(kiosk_ids)).keys()
  found = tx.all<PaidPart>("""
    select item_id as fitting_id, invoice_id, approved as paid from {access.invoice_lines()}
    where kind = 'part' and approved > 0 and item_id = any({covered}) order by item_id
    """)
  recovered =
    row.required(tx.one<Aed>("select coalesce(sum(parts_recovered), 0) from {access.invoices()}"))
  PaidParts { recovered, outstanding: found.sum(each => each.paid) - recovered, parts: found }
}

fn show_paid_warranty_parts(_: SignedIn<Bearer>, edit tx: Tx) -> PaidParts {
  paid_warranty_parts(edit tx)
}
