// Starts the server on rows that an earlier build wrote.
import keys
import sql
import server/scenarios
import server/test_db
import ./database { Migrations }
import ./main
import ./money { Aed }
import ./scenes { admin, at, bill }
import ./terms { Terms }

with scenarios
with Keys, keys.KeyChecks = scenes.test_keys()

// The position of rejoin_late_reports, which is the first step that changes stored rows. Steps are
// only added at the end, so it doesn't move.
const first_upgrade = 17

// The rows are added before the first upgrade, and the server runs the rest as it starts.
fn with_upgraded(rows: Sql, scene: fn()) {
  test_db.run(main.main, Migrations.steps[..first_upgrade], inserts: [rows], scene)
}

// As an earlier build left them. Faults 1 to 4 are one kiosk's jams, of which 2 was canceled. The
// three reports were entered last, and all joined to fault 4.
const misplaced_reports: Sql = """
  insert into kiosk (code, terminal) values ('K-1', 'T1');
  insert into fault (kiosk_id, component, symptom, reported_at, last_seen_at, repaired_at,
    canceled_at, labor_price, repair_hours, guarantee_days)
  values
    (1, 'printer', 'jam', '2026-01-01', '2026-01-01', '2026-01-03', null, 200, 4, 30),
    (1, 'printer', 'jam', '2026-02-20', '2026-02-20', null, '2026-02-21', 200, 4, 30),
    (1, 'printer', 'jam', '2026-03-01', '2026-03-01', '2026-03-03', null, 200, 4, 30),
    (1, 'printer', 'jam', '2026-06-01', '2026-06-01', null, null, 200, 4, 30);
  insert into work_order (reported_at, raised_by)
  values ('2026-01-02', 1), ('2026-01-20', 1), ('2026-05-01', 1);
  insert into order_line select id, 0, 4, 'already_reported', '' from work_order
  """

test "an upgrade moves late reports to their own faults, and marks the repeats that they show" {
  with_upgraded(misplaced_reports, () => {
    joined = [1, 2, 3].map(id => admin().get("/work-orders/{id}").int_at("faults.0.fault.id"))
    expect joined == [1, 3, 4]
    expect admin().get("/faults/3").int_at("repeat_of") == 1
    expect [1, 2, 4].all(id => not admin().get("/faults/{id}").contains("repeat_of"))
  })
}

// As an earlier build left them: an open fault, a repaired one and a canceled one. Each was
// reported on the 5th, and then got reports from the 2nd and the 3rd.
const late_starts: Sql = """
  insert into kiosk (code, terminal) values ('K-1', 'T1');
  insert into fault (kiosk_id, component, symptom, reported_at, last_seen_at, repaired_at,
    canceled_at, labor_price, repair_hours, guarantee_days)
  values
    (1, 'printer', 'jam', '2026-01-05', '2026-01-05', null, null, 200, 4, 30),
    (1, 'printer', 'dead', '2026-01-05', '2026-01-05', '2026-01-06', null, 200, 4, 30),
    (1, 'printer', 'other', '2026-01-05', '2026-01-05', null, '2026-01-06', 200, 4, 30);
  insert into work_order (reported_at, raised_by)
  values ('2026-01-05', 1), ('2026-01-02', 1), ('2026-01-03', 1);
  insert into order_line
  select work_order.id, fault.id, fault.id, 'already_reported', '' from work_order, fault
  """

test "an upgrade moves a fault back to its earliest report, unless it's closed" {
  with_upgraded(late_starts, () => {
    days = [1, 2, 3].map(id => copy admin().get("/faults/{id}").text_at("reported_at")[..10])
    expect days == ["2026-01-02", "2026-01-05", "2026-01-05"]
  })
}

// As an earlier build left them: a visit, and the invoice that paid its fee.
const before_parts: Sql = """
  insert into kiosk (code, terminal) values ('K-1', 'T1');
  insert into fault (kiosk_id, component, symptom, reported_at, last_seen_at,
    labor_price, repair_hours, guarantee_days)
  values (1, 'printer', 'jam', '2026-01-01', '2026-01-01', 200, 4, 30);
  insert into visit values (1, '2026-01-02', '2026-01-03', 150, 1);
  insert into work values (1, 1, '2026-01-03', '');
  insert into invoice (number, status, billed, submitted_at, submitted_by,
    approved, delay_credit, payment, credit_carried)
  values ('A', 'approved', 150, '2026-01-04', 1, 150, 20, 130, 0);
  insert into invoice_line values (1, 0, 'call_out', 1, 150, 'accepted', 150)
  """

test "after an upgrade, stored work has no parts and an approved invoice has recovered none" {
  with_upgraded(before_parts, () => {
    expect admin().get("/visits/1").json_at("work.0.parts") == "[]"
    expect scenes.figures(admin().get("/invoices/1"), "settlement.") == [150, 20, 0, 0, 130, 0]
  })
}

// As an earlier build left them: a jam with a credit of 400, and the invoice that deducted that.
const before_deducted_delay: Sql = """
  insert into kiosk (code, terminal) values ('K-1', 'T1');
  insert into fault (kiosk_id, component, symptom, reported_at, last_seen_at,
    labor_price, repair_hours, guarantee_days)
  values (1, 'printer', 'jam', '2023-01-01 00:00Z', '2023-01-01 00:00Z', 200, 4, 30);
  insert into work_order (reported_at, raised_by) values ('2023-01-01 00:00Z', 1);
  insert into order_line values (1, 0, 1, 'new', '');
  insert into denial (kiosk_id, started_at, reason, recorded_by)
  values (1, '2023-01-02 20:00Z', '', 1);
  insert into invoice (number, status, billed, submitted_at, submitted_by,
    approved, delay_credit, payment, credit_carried)
  values ('A', 'approved', 900, '2023-01-04', 1, 900, 400, 500, 0)
  """

test "after an upgrade, what was deducted counts for the oldest delay, and isn't deducted again" {
  is_claimed = each(false, true)
  with_upgraded(before_deducted_delay, () => {
    airport = scenes.open_airport(Terms { ..scenes.usual_terms, call_out_fee: 900 })
    airport.fix(airport.report("K-2", at(200h)), at(244h))
    _ = airport.claim_repair(airport.report("K-3", at(300h)), at(301h))
    if is_claimed { _ = airport.claim_repair(1, at(2h)) }

    carried: Aed = if is_claimed { -400 } else { 0 }
    expect airport.approve("B", [bill("call_out", 1, 900)]) == [900, 400, 0, 0, 500, carried]
    expect airport.approve("C", [bill("call_out", 2, 900)]) == [900, 0, 0, 0, 900, carried]
  })
}
