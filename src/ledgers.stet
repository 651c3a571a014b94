// Reads and saves the seconds of delay whose credit has been deducted.
import sql { Row }
import server/db { Tx }
import ./access { Manager }
import ./deductions { Account, Ledger }
import ./reports { Accrual }
import ./timelines

data Stretch is Row { kiosk: Text, started_at: Moment, ended_at: Moment }
data Saved is Row { id: Int, stretch: Stretch }

fn saved(edit tx: Tx) -> List<Saved> { tx.all<Saved>("select * from {access.deducted_delay()}") }

pub fn load(edit tx: Tx, accrual: Accrual) -> Ledger {
  by_kiosk = saved(edit tx).group_by(row => copy row.stretch.kiosk)
  accounts = accrual.kiosks.map(each => Account {
    kiosk: each.kiosk,
    late: each.late,
    late_if_rejected: each.late_if_rejected,
    deducted: (by_kiosk.get(each.kiosk) else []).map(
      row => timelines.span(row.stretch.started_at, row.stretch.ended_at)
    ),
  })

  Ledger { accounts, rates: accrual.rates }
}

// Only writes the stretches that have changed, since most of them never do.
pub fn save(manager: Manager, edit tx: Tx, ledger: Ledger) {
  var unsaved = Set<Stretch>()
  for account in ledger.accounts {
    for span in account.deducted {
      (started_at, ended_at) = (Moment.from_seconds(span.start), Moment.from_seconds(span.end))
      unsaved.add(Stretch { kiosk: account.kiosk, started_at, ended_at })
    }
  }

  var stale_ids = List<Int>()
  for row in saved(edit tx) {
    if not unsaved.swap_remove(row.stretch) { stale_ids.push(row.id) }
  }

  tx.execute("delete from {access.deducted_delay_for(manager)} where id = any({stale_ids})")
  _ = tx.insert_all(access.deducted_delay_for(manager), unsaved.keys())
}
