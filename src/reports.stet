// Four routes that only read: the open faults in each terminal, and what debts.stet finds that the
// contractor owes.
import format
import json { Json }
import server/db { Tx }
import server/http { SignedIn }
import server/verbs { Verbs }
import ./access { Bearer }
import ./clock { Reading }
import ./debts { PaidParts, PaidRepeats }
import ./faults { Fault }
import ./money { Aed }
import ./timelines

pub fn add_routes(edit router: http.Router<Bearer>) {
  router.with(debts.long_running, group => {
    group.query("GET /open-faults", show_open_faults)
    group.query("GET /delay-credits", show_credits)
    group.query("GET /paid-repeats", show_paid_repeats)
    group.query("GET /paid-warranty-parts", show_paid_warranty_parts)
  })
}

data OpenFault is Json { fault: format.Flat<Fault>, clock: Reading }

data Terminal is Json {
  terminal: Text,
  open: Int = 0,
  late: Int = 0,
  kiosks_affected: Int = 0,
  faults: List<OpenFault> = [],
}

data OpenFaults is Json { terminals: List<Terminal> }

// A fault is open until staff confirm its repair. A terminal that has none is listed too.
fn show_open_faults(_: SignedIn<Bearer>, edit tx: Tx) -> OpenFaults {
  now = Clock.now()
  var terminals = Map<Text, Terminal>()
  for name in tx.all<Text>("select distinct terminal from {access.kiosks()} order by terminal") {
    terminals[name] = Terminal { terminal: name }
  }

  open = tx.all<Fault>("""
    select * from {faults.rows()} listed
    where repaired_at is null and canceled_at is null order by kiosk, id
    """)
  for kiosk, its_faults in open.group_by(fault => copy fault.kiosk) {
    timeline = timelines.load(edit tx, kiosk).timeline(now)
    edit terminal = terminals.get(its_faults[0].terminal) else panic("every terminal is listed")
    terminal.kiosks_affected += 1
    for fault in its_faults {
      reading = timeline.reading(fault.id) else panic("an open fault is on its kiosk's timeline")
      terminal.open += 1
      terminal.late += Int(reading.late_seconds > 0)
      terminal.faults.push(OpenFault { fault: format.Flat(copy fault), clock: reading })
    }
  }

  OpenFaults { terminals: terminals.values() }
}

data KioskCredit is Json {
  kiosk: Text,
  terminal: Text,
  downtime_seconds: Int,
  late_seconds: Int,
  credit: Aed,
  credit_if_rejected: Aed,
}

data Credits is Json { accrued: Aed, deducted: Aed, outstanding: Aed, kiosks: List<KioskCredit> }

fn show_credits(_: SignedIn<Bearer>, edit tx: Tx) -> Credits {
  accrual = debts.accrual(edit tx)
  (accrued, deducted) = (accrual.total(), debts.deducted(edit tx))
  kiosks = accrual.kiosks.map(each => KioskCredit {
    kiosk: each.kiosk.code,
    terminal: each.kiosk.terminal,
    downtime_seconds: each.downtime_seconds,
    late_seconds: each.late_seconds,
    credit: each.credit.amount,
    credit_if_rejected: each.credit_if_rejected.amount,
  })

  Credits { accrued, deducted, outstanding: accrued - deducted, kiosks }
}

fn show_paid_repeats(_: SignedIn<Bearer>, edit tx: Tx) -> PaidRepeats {
  debts.paid_repeats(edit tx)
}

fn show_paid_warranty_parts(_: SignedIn<Bearer>, edit tx: Tx) -> PaidParts {
  debts.paid_warranty_parts(edit tx)
}
