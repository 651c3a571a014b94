// The handlers never try these writes. The database refuses them in case a later one does.
import keys
import sql
import server/scenarios
import server/test_db
import ./scenes { Job, admin, at, bill, with_airport }

with scenarios
with Keys, keys.KeyChecks = scenes.test_keys()

fn is_allowed(statement: Sql) -> Bool {
  with db.Pool = db.new_pool(), db.Db = test_db.of_scene() {
    _ = db.execute(db.unchecked(statement)) catch _ { return false }
  }

  true
}

// Pays a line of the second invoice, which is still undecided.
fn pays(position: Int, approved: Int) -> Sql {
  "update invoice_line set approved = {approved} where invoice_id = 2 and position = {position}"
}

test "the database refuses a payment that wasn't earned, and any change to an approved one" {
  with_airport(airport => {
    for (kiosk, hour) in [("K-1", 0), ("K-1", 10), ("K-2", 20)] {
      airport.fix(airport.report(kiosk, at(1h * hour)), at(1h * (hour + 1)))
    }

    unrepaired = airport.report("K-3", at(0h))
    first = airport.submit("A", [bill("call_out", 1, 150), bill("labor", 1, 200)])
    expect admin().post("/invoices/{first}/approve", "").status() == 200
    _ = airport.submit("B", [
      bill("call_out", 1, 150),  // It's been paid.
      bill("labor", 1, 200),     // So has this.
      bill("labor", 2, 200),     // It's a repeat.
      bill("labor", unrepaired, 200),
      bill("call_out", 99, 150),
      bill("call_out", 2, 999),
      bill("labor", 3, 999),
    ])

    for position in 0..5 { expect not is_allowed(pays(position, 100)) }

    expect not is_allowed(pays(5, 151)) and is_allowed(pays(5, 150))
    expect not is_allowed(pays(6, 201)) and is_allowed(pays(6, 200))
    expect not is_allowed("delete from visit where id = 1")
    expect not is_allowed("update invoice set payment = 1, approved = 1 where id = 1")
    expect not is_allowed("update invoice_line set approved = 1 where invoice_id = 1")
    expect not is_allowed("delete from invoice_line where invoice_id = 1")
    expect not is_allowed("""
      insert into visit (arrived_at, left_at, call_out_fee, logged_by)
      select left_at, left_at + interval '1 hour', 150, 3 from visit where id = 1
      """)
  })
}

test "the database refuses a second fee for a stay, but lets paid stays be joined" {
  (first, second) = each((1, 3), (3, 1))
  with_airport(airport => {
    id = airport.report("K-1", at(0h))
    for left in [50m, 2h, 3h, 4h + 10m - 1us, 5h + 20m - 1us] {
      _ = airport.claim_repair(id, at(left), on_site: 10m)
    }

    // The middle three are one stay, with a full hour on each side.
    lines = [1, 2, 3, 4, 5].map(visit_id => bill("call_out", visit_id, 150))
    for number in ["A", "B"] { _ = airport.submit(number, lines) }

    expect is_allowed(pays(first, 150))
    expect not is_allowed(pays(2, 1)) and not is_allowed(pays(second, 1))
    expect is_allowed(pays(0, 150)) and is_allowed(pays(4, 150))
    expect airport.visit(at(1h), at(90m), [scenes.attended(id)]).status() == 201
  })
}

// Adds a work order that lists a fault, with no regard for guarantees.
fn lists(fault_id: Int, reported_at: Moment) -> Sql {
  """
    with raised as (
      insert into work_order (reported_at, raised_by)
      values (to_timestamp({reported_at.seconds()}), 2) returning id)
    insert into order_line select id, 0, {fault_id}, 'already_reported', '' from raised
    """
}

fn opens_jam(reported_at: Moment) -> Sql {
  """
    insert into fault (kiosk_id, component, symptom, reported_at, last_seen_at,
      labor_price, repair_hours, guarantee_days)
    select 1, 'printer', 'jam', seen, seen, 200, 4, 30
    from to_timestamp({reported_at.seconds()}) seen
    """
}

test "the database refuses to miss a repeat, to forget one or to pay for one" {
  with_airport(airport => {
    for day in [0, 40] {
      airport.fix(airport.report("K-1", at(24h * day)), at(24h * day + 1h))
    }

    guarantee_end = at(24h * 30 + 1h)
    expect not is_allowed(lists(2, guarantee_end)) and is_allowed(lists(2, guarantee_end + 1s))

    expect airport.report("K-1", guarantee_end) == 2
    expect not is_allowed("update fault set repeat_of = null where id = 2")
    for number in ["A", "B"] {
      _ = airport.submit(number, [bill("labor", 1, 200), bill("labor", 2, 200)])
    }

    expect is_allowed(pays(0, 200)) and not is_allowed(pays(1, 200))

    last_repair = at(24h * 40 + 1h)
    expect not is_allowed(opens_jam(last_repair - 1s)) and is_allowed(opens_jam(last_repair))
  })
}

fn approves_second(total: Int) -> Sql {
  """
    update invoice set status = 'approved', approved = {total}, delay_credit = 0, payment = {total}
    where id = 2
    """
}

test "the database refuses a payment that skips the checks on its lines" {
  with_airport(airport => {
    airport.fix(airport.report("K-1", at(0h)), at(1h))
    expect scenes.approval(airport.submit("A", [bill("labor", 99, 200)])).status() == 200
    _ = airport.submit("B", [bill("call_out", 1, 150)])

    expect not is_allowed("insert into invoice_line values (1, 1, 'labor', 1, 200)")
    expect not is_allowed("insert into invoice_line values (2, 1, 'labor', 1, 200, null, 200)")
    expect is_allowed("insert into invoice_line values (2, 1, 'labor', 1, 200)")
    expect not is_allowed("""
      insert into invoice (number, status, billed, submitted_at, submitted_by, payment)
      values ('C', 'approved', 1, now(), 3, 1)
      """)

    expect is_allowed(pays(0, 150)) and not is_allowed(approves_second(150))
    expect is_allowed(pays(1, 200)) and not is_allowed(approves_second(351))
    expect is_allowed(approves_second(350))
  })
}

fn denies(account_id: Int) -> Sql {
  """
    insert into denial (kiosk_id, started_at, reason, recorded_by)
    values (1, now(), '', {account_id})
    """
}

test "the database takes repairs and denials only on the word of staff, and keeps their faults closed" {
  with_airport(airport => {
    (staff_id, contractor_id) = (2, 3)
    expect not is_allowed(denies(contractor_id)) and is_allowed(denies(staff_id))

    _ = airport.claim_repair(airport.report("K-1", at(0h)), at(1h))
    closes: Sql = "update fault set repaired_at = (select repaired_at from work)"
    expect is_allowed("update work set verdict = 'rejected', decided_by = {staff_id}")
    expect not is_allowed(closes)
    expect is_allowed("update work set verdict = 'confirmed', decided_by = {contractor_id}")
    expect not is_allowed(closes)
    expect is_allowed("update work set decided_by = {staff_id}")
    expect not is_allowed("update fault set repaired_at = now()") and is_allowed(closes)

    airport.cancel(airport.report("K-2", at(0h)))
    expect not is_allowed("update fault set repaired_at = null")
    expect not is_allowed("update fault set canceled_at = null")
  })
}

fn reopens(fault_id: Int) -> Sql {
  """
    with undone as (update work set verdict = null where fault_id = {fault_id})
    update fault set repaired_at = null where id = {fault_id}
    """
}

test "the database reopens a fault along with its confirmation, if it's the last of its kind" {
  with_airport(airport => {
    airport.fix(airport.report("K-1", at(0h)), at(1h))
    airport.fix(airport.report("K-2", at(0h)), at(2h))
    airport.cancel(airport.report("K-1", at(5h)))

    expect not is_allowed("update fault set repaired_at = null where id = 2")
    expect not is_allowed(reopens(1)) and is_allowed(reopens(2))
  })
}

test "the database reopens no fault whose labor or parts were paid for" {
  kind = each("call_out", "labor", "part")
  scenes.with_parts(airport => {
    _ = airport.confirmed_job("K-1", at(0h), "jam", ["HEAD"])
    expect scenes.approval(airport.submit("A", [bill(kind, 1, 1)])).json_at("payment") == "1.00"
    expect is_allowed(reopens(1)) == (kind == "call_out")
  })
}

test "the database keeps a repair that staff have decided, even if its whole visit is deleted" {
  action = each("confirm", "reject")
  with_airport(airport => {
    ids = ["K-1", "K-2"].map(kiosk => airport.report(kiosk, at(0h)))
    _ = airport.visit(at(1h), at(2h), ids.map(id => scenes.repaired(id, at(2h))))
    expect airport.decide(Job(1, 1), action).status() == 204

    expect not is_allowed("delete from work where fault_id = 1")
      and not is_allowed("delete from visit")
    expect is_allowed("delete from work where fault_id = 2")
  })
}

test "the database takes work for a canceled fault only if no visit lists it" {
  with_airport(airport => {
    (open, canceled) = (airport.report("K-1", at(0h)), airport.report("K-2", at(0h)))
    airport.cancel(canceled)
    for hour in [1h, 5h] { _ = airport.claim_repair(open, at(hour)) }

    expect [1, 2].map(id => is_allowed("insert into work values ({id}, {canceled}, null, '')"))
      == [true, false]
  })
}

test "the database lets a visit grow, but not shrink or run into another" {
  with_airport(airport => {
    id = airport.report("K-1", at(0h))
    for hour in [1h, 2h] { _ = airport.claim_repair(id, at(hour)) }

    expect is_allowed("update visit set left_at = left_at + interval '1 minute'")
    expect not is_allowed("update visit set left_at = left_at - interval '1 minute'")
    expect not is_allowed("update visit set arrived_at = arrived_at + interval '1 minute'")
    expect not is_allowed("update visit set left_at = left_at + interval '1 hour' where id = 1")
  })
}

test "the database lets work move only to the fault that came back, and no moved report hide a repeat" {
  with_airport(airport => {
    held = airport.claim_repair(airport.report("K-1", at(0h)), at(1h))
    later = airport.visit(at(999h), at(1000h), [scenes.attended(1)]).int_at("id")
    airport.confirm(held)
    (other, again) = (airport.report("K-2", at(2h)), airport.report("K-1", at(998h)))

    expect not is_allowed("update work set fault_id = {again} where visit_id = {held.visit_id}")
    expect not is_allowed("update work set fault_id = {other} where visit_id = {later}")
    expect is_allowed("update work set fault_id = {again} where visit_id = {later}")
    expect not is_allowed("update order_line set fault_id = {again} where fault_id = {other}")
  })
}

fn starts(fault_id: Int, reported_at: Moment) -> Sql {
  "update fault set reported_at = to_timestamp({reported_at.seconds()}) where id = {fault_id}"
}

test "the database lets a fault's start move back, until it's closed" {
  with_airport(airport => {
    ids = ["K-1", "K-2", "K-3"].map(kiosk => airport.report(kiosk, at(5h)))
    airport.fix(ids[1], at(6h))
    airport.cancel(ids[2])

    expect ids.map(id => is_allowed(starts(id, at(3h)))) == [true, false, false]
    expect not is_allowed(starts(ids[0], at(4h)))
  })
}

fn fits_head(fault_id: Int, kiosk_id: Int, repaired: Duration) -> Sql {
  """
    insert into fitting (visit_id, fault_id, kiosk_id, repaired_at, part, price, warranty_days)
    values (1, {fault_id}, {kiosk_id}, to_timestamp({at(repaired).seconds()}), 'HEAD', 900, 180)
    """
}

test "the database takes a part only once, and only for a repair that staff have yet to decide" {
  scenes.with_parts(airport => {
    ids = ["K-1", "K-2", "K-3"].map(kiosk => airport.report(kiosk, at(0h)))
    _ = airport.visit(at(1h), at(2h), [
      scenes.attended(1),
      scenes.repaired(2, at(2h)),
      scenes.repaired(3, at(2h)),
    ])
    airport.confirm(Job(2, 1))

    expect not is_allowed(fits_head(3, 1, 2h)) and not is_allowed(fits_head(3, 3, 1h))
    expect ids.map(id => is_allowed(fits_head(id, id, 2h))) == [false, false, true]
    expect not is_allowed(fits_head(3, 3, 2h))
  })
}

test "the database refuses to pay for a part twice, above its price, unconfirmed or under warranty" {
  scenes.with_parts(airport => {
    // The second is at the last instant of the first's warranty, and the third just after its own.
    for time in [at(-24h * 400), at(-24h * 220), at(-24h * 40 + 1us)] {
      _ = airport.confirmed_job("K-1", time - 1h, "jam", ["HEAD"])
    }

    _ = airport.claimed_job("K-2", at(0h), "jam", ["HEAD"])
    expect scenes.approval(airport.submit("A", [bill("part", 1, 1)])).status() == 200
    _ = airport.submit("B", [1, 2, 4, 99, 3].map(id => bill("part", id, 999)))

    for position in 0..4 { expect not is_allowed(pays(position, 1)) }

    expect not is_allowed(pays(4, 901)) and is_allowed(pays(4, 900))
    expect not is_allowed("delete from visit where id = 1")
  })
}

fn gives_back(amount: Int) -> Sql {
  """
    update invoice set status = 'approved', approved = 0, delay_credit = 0,
      parts_recovered = {-amount}, payment = {amount}
    where id = 2
    """
}

test "the database gives back no more for parts than was recovered" {
  scenes.with_parts(airport => {
    _ = airport.pay_for_covered_head()
    _ = airport.submit("B", [bill("call_out", 1, 0)])
    _ = scenes.approval(airport.submit("C", [bill("call_out", 1, 150)]))

    expect is_allowed(pays(0, 0))
    expect not is_allowed(gives_back(151)) and is_allowed(gives_back(150))
  })
}
