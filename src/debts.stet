// What the contractor owes: delay credit, and what it was paid for labor and parts that later
// proved to be free. An approval loads the `Debts`, has `billing.settle` take them off its payment,
// and then records the credit that it deducted.
import json { Json }
import sql { Row }
import server/db { Tx }
import server/http
import server/row
import ./access { Manager }
import ./billing { Balance }
import ./delays { Credit, Rate }
import ./fittings
import ./kiosks { Kiosk }
import ./ledgers { KioskDelay, Ledger }
import ./money { Aed }
import ./spans
import ./terms
import ./timelines
import ./times

// For a route that reads every kiosk's history. Without a time limit of its own, only two such
// requests on a core could go past the usual limit on CPU time.
pub const long_running = http.Options { time_limit: 60s }

// ## All that's owed

pub type Debts { pub readonly balance: Balance, ledger: Ledger }

pub fn load(edit tx: Tx) -> Debts {
  (accrued, taken) = (accrual(edit tx), deducted(edit tx))
  var ledger = load_ledger(edit tx, accrued)
  ledger.fill_in_unrecorded(taken)
  balance = Balance {
    accrued: accrued.total(),
    due: ledger.due(),
    accrued_if_rejected: accrued.total_if_rejected(),
    deducted: taken,
    overpaid_labor: paid_repeats(edit tx).outstanding,
    overpaid_parts: paid_warranty_parts(edit tx).outstanding,
  }

  Debts { balance, ledger }
}

// Saves which seconds of delay an approval's `delay_credit` was for. The amounts that it deducted
// and recovered are saved with its invoice.
pub fn record_deduction(manager: Manager, edit tx: Tx, take before: Debts, delay_credit: Aed) {
  before.ledger.record_approval(before.balance.deducted + delay_credit)
  save_ledger(manager, edit tx, before.ledger)
}

// ## Credit that has accrued

pub data KioskAccrual {
  kiosk: Kiosk,
  downtime_seconds: Int,
  late_seconds: Int,
  credit: Credit,
  credit_if_rejected: Credit,  // If staff reject every repair that awaits confirmation.
}

pub data Accrual { kiosks: List<KioskAccrual>, rates: List<Rate> }

pub fn Accrual.total(self) -> Aed { @kiosks.sum(each => each.credit.amount) }

fn Accrual.total_if_rejected(self) -> Aed { @kiosks.sum(each => each.credit_if_rejected.amount) }

// Returns all that each kiosk has accrued so far, including for faults that are still open.
pub fn accrual(edit tx: Tx) -> Accrual {
  now = Clock.now()
  ever = spans.between(times.earliest, now)
  rates = terms.rates_until(terms.versions(edit tx), now)
  var found = List<KioskAccrual>()
  for kiosk in tx.all<Kiosk>("select * from {access.kiosks()} order by terminal, code") {
    history = timelines.load(edit tx, kiosk.code)
    timeline = history.timeline(now)
    runs = timeline.runs.values()
    credit = delays.credit(runs, timeline.pauses, rates)
    credit_if_rejected = match history.timeline_if_rejected(now) {
      some(rejected) => delays.credit(rejected.runs.values(), rejected.pauses, rates)
      none => credit
    }

    found.push(KioskAccrual {
      kiosk,
      downtime_seconds: delays.downtime_seconds(runs, ever),
      late_seconds: delays.late_seconds(runs, timeline.pauses, ever),
      credit,
      credit_if_rejected,
    })
  }

  Accrual { kiosks: found, rates }
}

// ## Credit that has been deducted

// The delay credit that approved invoices have taken, less what they gave back.
pub fn deducted(edit tx: Tx) -> Aed {
  row.required(tx.one<Aed>("select coalesce(sum(delay_credit), 0) from {access.invoices()}"))
}

data Stretch is Row { kiosk: Text, started_at: Moment, ended_at: Moment }
data Saved is Row { id: Int, stretch: Stretch }

fn saved_stretches(edit tx: Tx) -> List<Saved> {
  tx.all<Saved>("select * from {access.deducted_delay()}")
}

fn load_ledger(edit tx: Tx, accrued: Accrual) -> Ledger {
  by_kiosk = saved_stretches(edit tx).group_by(saved => copy saved.stretch.kiosk)
  kiosks = accrued.kiosks.map(each => KioskDelay {
    kiosk: each.kiosk.code,
    late: each.credit.late,
    late_if_rejected: each.credit_if_rejected.late,
    deducted: (by_kiosk.get(each.kiosk.code) else []).map(
      saved => spans.between(saved.stretch.started_at, saved.stretch.ended_at)
    ),
  })

  Ledger { kiosks, rates: accrued.rates }
}

// Only writes the stretches that have changed, since most of them never do.
fn save_ledger(manager: Manager, edit tx: Tx, ledger: Ledger) {
  var unsaved = Set<Stretch>()
  for delay in ledger.kiosks {
    for span in delay.deducted {
      (started_at, ended_at) = (Moment.from_seconds(span.start), Moment.from_seconds(span.end))
      unsaved.add(Stretch { kiosk: delay.kiosk, started_at, ended_at })
    }
  }

  var stale_ids = List<Int>()
  for saved in saved_stretches(edit tx) {
    if not unsaved.swap_remove(saved.stretch) { stale_ids.push(saved.id) }
  }

  tx.execute("delete from {access.deducted_delay_for(manager)} where id = any({stale_ids})")
  _ = tx.insert_all(access.deducted_delay_for(manager), unsaved.keys())
}

// ## Labor and parts to recover

// Labor that was paid before a late report showed that its fault was a repeat.
pub data PaidRepeat is Json, Row { fault_id: Int, invoice_id: Int, paid: Aed }
pub data PaidRepeats is Json { recovered: Aed, outstanding: Aed, faults: List<PaidRepeat> }

pub fn paid_repeats(edit tx: Tx) -> PaidRepeats {
  found = tx.all<PaidRepeat>("""
    select fault.id as fault_id, invoice_id, approved as paid
    from {access.invoice_lines()} join {access.faults()} on fault.id = item_id
    where kind = 'labor' and approved > 0 and repeat_of is not null order by fault.id
    """)
  recovered =
    row.required(tx.one<Aed>("select coalesce(sum(labor_recovered), 0) from {access.invoices()}"))
  PaidRepeats { recovered, outstanding: found.sum(each => each.paid) - recovered, faults: found }
}

// A part that was paid for before staff confirmed the earlier repair whose warranty covers it.
pub data PaidPart is Json, Row { fitting_id: Int, invoice_id: Int, paid: Aed }
pub data PaidParts is Json { recovered: Aed, outstanding: Aed, parts: List<PaidPart> }

// What's outstanding is negative if more was recovered than today's warranties cover.
pub fn paid_warranty_parts(edit tx: Tx) -> PaidParts {
  kiosk_ids = tx.all<Int>("""
    select distinct kiosk_id
    from {access.invoice_lines()} join {access.fittings()} on fitting.id = item_id
    where kind = 'part' and approved > 0
    """)
  covered = fittings.under_warranty(edit tx, Set.of(kiosk_ids)).keys()
  found = tx.all<PaidPart>("""
    select item_id as fitting_id, invoice_id, approved as paid from {access.invoice_lines()}
    where kind = 'part' and approved > 0 and item_id = any({covered}) order by item_id
    """)
  recovered =
    row.required(tx.one<Aed>("select coalesce(sum(parts_recovered), 0) from {access.invoices()}"))
  PaidParts { recovered, outstanding: found.sum(each => each.paid) - recovered, parts: found }
}
