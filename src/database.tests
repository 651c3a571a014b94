// The handlers never try these writes. The database refuses them in case a later one does.
import keys
import sql
import server/scenarios
import server/test_db
import ./scenes { admin, at, bill, with_airport }

with scenarios
with Keys, keys.KeyChecks = scenes.test_keys()

fn is_allowed(statement: Sql) -> Bool {
  with db.Pool = db.new_pool(), db.Db = test_db.of_scene() {
    _ = db.execute(db.unchecked(statement)) catch _ { return false }
  }

  true
}

// Pays a line of the second invoice, which is still undecided.
fn pays(position: Int, approved: Int) -> Sql {
  "update invoice_line set approved = {approved} where invoice_id = 2 and position = {position}"
}

test "the database refuses a payment that wasn't earned, and any change to an approved one" {
  with_airport(airport => {
    for (kiosk, hour) in [("K-1", 0), ("K-1", 10), ("K-2", 20)] {
      airport.fix(airport.report(kiosk, at(1h * hour)), at(1h * (hour + 1)))
    }

    unrepaired = airport.report("K-3", at(0h))
    first = airport.submit("A", [bill("call_out", 1, 150), bill("labor", 1, 200)])
    expect admin().post("/invoices/{first}/approve", "").status() == 200
    _ = airport.submit("B", [
      bill("call_out", 1, 150),  // It's been paid.
      bill("labor", 1, 200),     // So has this.
      bill("labor", 2, 200),     // It's a repeat.
      bill("labor", unrepaired, 200),
      bill("call_out", 99, 150),
      bill("call_out", 2, 999),
      bill("labor", 3, 999),
    ])

    for position in 0..5 { expect not is_allowed(pays(position, 100)) }

    expect not is_allowed(pays(5, 151)) and is_allowed(pays(5, 150))
    expect not is_allowed(pays(6, 201)) and is_allowed(pays(6, 200))
    expect not is_allowed("delete from visit where id = 1")
    expect not is_allowed("update invoice set payment = 1, approved = 1 where id = 1")
    expect not is_allowed("update invoice_line set approved = 1 where invoice_id = 1")
    expect not is_allowed("delete from invoice_line where invoice_id = 1")
    expect not is_allowed("""
      insert into visit (arrived_at, left_at, call_out_fee, logged_by)
      select left_at, left_at + interval '1 hour', 150, 3 from visit where id = 1
      """)
  })
}
