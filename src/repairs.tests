import keys
import random
import tasks
import server/scenarios
import ./scenes { Airport, Job, approval, at, attended, bill, outcomes, repaired, with_airport }
import ./terms { Terms }

with scenarios
with Keys, keys.KeyChecks = scenes.test_keys()

fn Airport.status_of(self, id: Int) -> Text { @staff.get("/faults/{id}").text_at("status") }

fn Airport.visits_for(self, id: Int) -> List<Int> {
  fault = @staff.get("/faults/{id}")
  List.filled_by(fault.int_at("work.size"), index => fault.int_at("work.{index}.visit_id"))
}

test "a fault takes several visits, and is closed when staff confirm its repair" {
  with_airport(airport => {
    id = airport.report("K-1", at(0h))
    looked = airport.visit(at(1h), at(2h), [attended(id)]).int_at("id")
    expect airport.decide(Job(id, looked), "confirm").text_at("code") == "no_repair"

    fixed = airport.claim_repair(id, at(5h))
    expect airport.staff.get("/faults?status=awaiting_confirmation").int_at("items.size") == 1
    expect airport.decide(Job(id, looked), "confirm").text_at("code") == "wrong_visit"
    expect airport.contractor.post("/faults/{id}/confirm", `{"visit_id":2}`).status() == 403
    airport.confirm(fixed)
    expect airport.decide(fixed, "reject").text_at("code") == "not_open"

    fault = airport.contractor.get("/faults/{id}")
    expect fault.text_at("status") == "repaired" and fault.text_at("repaired_at") == "{at(5h)}"
    expect fault.text_at("work.1.verdict") == "confirmed" and fault.int_at("work.1.decided_by") == 2
    expect airport.staff.delete("/visits/{fixed.visit_id}").text_at("code") == "visit_decided"
  })
}

test "a rejected repair leaves the fault open, and takes earlier claims with it" {
  with_airport(airport => {
    id = airport.report("K-1", at(0h))
    (first, second) = (airport.claim_repair(id, at(1h)), airport.claim_repair(id, at(2h)))
    expect airport.decide(first, "confirm").text_at("code") == "wrong_visit"
    airport.reject(second)
    expect airport.status_of(id) == "open"
    expect airport.decide(first, "confirm").text_at("code") == "no_repair"
    airport.fix(id, at(3h))
  })
}

test "a repair counts as failed once the fault has been seen again, until staff confirm it" {
  with_airport(airport => {
    id = airport.report("K-1", at(0h))
    first = airport.claim_repair(id, at(1h))
    expect airport.report("K-1", at(1h)) == id
    expect airport.decide(first, "reject").text_at("code") == "no_repair"

    expect airport.report("K-1", at(3h)) == id
    late = airport.claim_repair(id, at(2h))
    expect airport.decide(late, "reject").text_at("code") == "no_repair"
    expect airport.status_of(id) == "open"

    airport.confirm(first)
    airport.confirm(Job { ..late, fault_id: id + 1 })
    expect [0, 1, 2].map(step => airport.status_of(id + step)) == ["repaired", "repaired", "open"]
  })
}

test "a closed fault takes late paperwork, but no more repairs or visits" {
  with_airport(airport => {
    id = airport.report("K-1", at(0h))
    airport.fix(id, at(5h))
    expect airport.report("K-1", at(4h)) == id
    expect airport.visit(at(6h), at(7h), [attended(id)]).text_at("code") == "not_open"
    expect airport.visit(at(1h), at(2h), [repaired(id, at(2h))]).text_at("code") == "not_open"
    expect airport.visit(at(1h), at(2h), [attended(id)]).status() == 201
    expect airport.report("K-1", at(6h)) != id
  })
}

test "a canceled fault is forgotten when the same one is reported" {
  with_airport(airport => {
    id = airport.report("K-1", at(0h))
    airport.cancel(id)
    expect airport.try_cancel(id).text_at("code") == "not_open"
    expect airport.status_of(id) == "canceled" and airport.report("K-1", at(1h)) != id
    expect airport.staff.get("/faults?kiosk=K-1").int_at("items.size") == 2
    expect airport.staff.get("/faults?kiosk=K-2").int_at("items.size") == 0
  })
}

test "a report that races with a confirmation is never lost" {
  with_airport(airport => {
    id = airport.report("K-1", at(0h))
    job = airport.claim_repair(id, at(1h))
    _ = tasks.map_index(2, i => {
      if i == 0 { airport.decide(job, "confirm").status() } else { airport.report("K-1", at(2h)) }
    })

    expect airport.staff.get("/faults?status=open").int_at("items.size") == 1
  })
}

fn Airport.bill_two_visits_and_faults(self) -> Int {
  @submit(
    "A",
    [1, 2].map(id => bill("call_out", id, 150)) + [1, 2].map(id => bill("labor", id, 200)),
  )
}

test "a repair that's confirmed after its fault came back isn't charged for the time it held" {
  with_airport(airport => {
    first = airport.claim_repair(airport.report("K-1", at(0h)), at(2h))
    expect airport.report("K-1", at(72h)) == 1
    expect airport.contractor.post("/faults/1/confirm", `{"visit_id":1}`).status() == 403
    airport.confirm(first)
    expect airport.staff.get("/faults/1").text_at("repaired_at") == "{at(2h)}"

    order = airport.staff.get("/work-orders/2")
    expect order.text_at("faults.0.finding") == "repeat"
    expect order.int_at("faults.0.fault.id") == 2 and order.int_at("faults.0.fault.repeat_of") == 1
    expect order.text_at("faults.0.fault.status") == "open"
    expect order.text_at("faults.0.fault.reported_at") == "{at(72h)}"

    airport.fix(2, at(73h))
    expect airport.downtime_and_credit() == (10_800, "0.00")
    id = airport.bill_two_visits_and_faults()
    expect outcomes(id) == ["accepted", "accepted", "accepted", "repeat"]
    expect approval(id).json_at("payment") == "500.00"
  })
}

test "a fault that came back after the guarantee becomes a new one, and takes its repair along" {
  with_airport(airport => {
    expect airport.report("K-1", at(0h)) == 1 and airport.report("K-1", at(960h)) == 1
    (first, second) = (airport.claim_repair(1, at(2h)), airport.claim_repair(1, at(961h)))
    airport.confirm(first)

    fault = airport.staff.get("/faults/2")
    expect not fault.contains("repeat_of") and fault.text_at("status") == "awaiting_confirmation"
    expect fault.int_at("work.size") == 1 and fault.int_at("work.0.visit_id") == second.visit_id
    airport.confirm(Job { ..second, fault_id: 2 })
    expect airport.downtime_and_credit() == (10_800, "0.00")
    expect approval(airport.bill_two_visits_and_faults()).json_at("payment") == "700.00"
  })
}

test "a late confirmation keeps an earlier report's start and a later visit's fee, unlike a prompt one" {
  is_prompt = each(true, false)
  with_airport(airport => {
    id = airport.report("K-1", at(10h))
    job = airport.claim_repair(id, at(11h))
    if is_prompt { airport.confirm(job) }

    expect airport.report("K-1", at(2h)) == id
    expect airport.visit(at(20h), at(21h), [attended(id)]).status()
      == if is_prompt { 409 } else { 201 }
    _ = airport.report("K-1", at(72h))
    if not is_prompt { airport.confirm(job) }

    airport.fix(2, at(73h))
    expect airport.downtime_and_credit()
      == if is_prompt { (7200, "0.00") } else { (36_000, "60.00") }
    fees = List.filled_by(9, index => bill("call_out", index + 1, 150))
    expect airport.approve("A", fees)[0] == if is_prompt { 300 } else { 450 }
  })
}

test "confirming a later repair first makes an earlier one's failure final" {
  with_airport(airport => {
    first = airport.claim_repair(airport.report("K-1", at(0h)), at(2h))
    second = airport.claim_repair(airport.report("K-1", at(72h)), at(73h))
    airport.confirm(second)
    expect airport.decide(first, "confirm").status() == 409
    expect airport.staff.get("/faults").int_at("items.size") == 1
    expect airport.downtime_and_credit() == (262_800, "690.00")
  })
}

test "of the repairs before a report, only the last can be confirmed, and not if it was rejected" {
  is_rejected = each(false, true)
  with_airport(airport => {
    id = airport.report("K-1", at(0h))
    (first, second) = (airport.claim_repair(id, at(1h)), airport.claim_repair(id, at(2h)))
    if is_rejected { airport.reject(second) }

    expect airport.report("K-1", at(2h)) == id
    expect airport.decide(first, "confirm").text_at("code") == "no_repair"
    expect airport.decide(second, "confirm").status() == if is_rejected { 409 } else { 204 }
  })
}

test "work moves with its verdict if its visit ended after the fault came back, and keeps its fee" {
  with_airport(airport => {
    (id, other) = (airport.report("K-1", at(0h)), airport.report("K-2", at(0h)))
    held = airport.claim_repair(id, at(2h))
    expect airport.report("K-1", at(10h)) == id
    before = airport.visit(at(9h), at(10h), [attended(id)]).int_at("id")
    failed = airport.visit(at(12h), at(13h), [repaired(id, at(13h)), attended(other)]).int_at("id")
    airport.reject(Job(id, failed))
    airport.confirm(held)

    expect airport.visits_for(id) == [held.visit_id, before]
      and airport.visits_for(other) == [failed]
    expect airport.visits_for(3) == [failed] and airport.status_of(3) == "open"
    expect airport.staff.get("/faults/3").text_at("work.0.verdict") == "rejected"
    fees = [held.visit_id, before, failed].map(visit_id => bill("call_out", visit_id, 150))
    expect approval(airport.submit("A", fees)).json_at("approved") == "450.00"
  })
}

test "a repair stays with its fault, even if that came back before the visit ended" {
  with_airport(airport => {
    id = airport.report("K-1", at(0h))
    visit_id = airport.visit(at(1h), at(5h), [repaired(id, at(2h))]).int_at("id")
    expect airport.report("K-1", at(3h)) == id
    airport.confirm(Job(id, visit_id))
    expect airport.visits_for(id) == [visit_id] and airport.visits_for(id + 1).is_empty()
  })
}

test "paperwork that races with a late confirmation ends up on the fault that came back" {
  rival = each("report", "visit", "confirm")
  with_airport(airport => {
    id = airport.report("K-1", at(0h))
    job = airport.claim_repair(id, at(1h))
    expect airport.report("K-1", at(5h)) == id
    order = scenes.order_body(at(3h), [scenes.fault_body("K-1", "printer", "jam")])
    (first, second) = scenes.at_once(
      () => airport.decide(job, "confirm"),
      () => match rival {
        "report" => airport.staff.post("/work-orders", order)
        "visit" => airport.visit(at(6h), at(7h), [repaired(id, at(7h))])
        else => airport.decide(job, "confirm")
      },
    )

    listed = airport.staff.get("/faults")
    expect listed.int_at("items.size") == 2 and airport.visits_for(id) == [job.visit_id]
    expect listed.text_at("items.1.reported_at") == "{at(if rival == "report" { 3h } else { 5h })}"
    is_saved = rival == "report" or listed.text_at("items.1.status") == "awaiting_confirmation"
    expect [first.status(), second.status()].sorted()
      == if is_saved { [201, 204] } else { [204, 409] }
  })
}

// Gives K-1 and K-2 the same jams and visits, an hour or more apart. Staff reject some repairs on
// both, and confirm the others on K-1 alone. Returns the visits whose repairs they confirmed.
fn Airport.play_twins(self, edit rng: random.Rng) -> List<Int> {
  var confirmed = List<Int>(), now = at(0h)
  for _ in 0..8 {
    now += 1h * rng.below(3) * rng.below(30)  // It often comes back at the instant of the repair.
    ids = ["K-1", "K-2"].map(kiosk => @report(kiosk, now))
    if rng.chance(0.3) { continue }

    now += 1h * rng.between(1, 9)
    visit_id = @visit(now - 30m, now, ids.map(id => repaired(id, now, ["HEAD"]))).int_at("id")
    if rng.chance(0.3) {
      for id in ids { @reject(Job(id, visit_id)) }
    } else {
      @confirm(Job(ids[0], visit_id))
      confirmed.push(visit_id)
    }
  }

  confirmed
}

// All that's shown of the kiosk's faults, apart from their ids.
fn Airport.history_of(self, kiosk: Str) -> List<Text> {
  listed = @staff.get("/faults?kiosk={kiosk}")
  List.filled_by(listed.int_at("items.size"), index => {
    // An open fault's clock is still running, so each is read at the same time.
    scenarios.move_clock(scenes.next_midnight - Clock.now())
    id = listed.int_at("items.{index}.id")
    fault = @staff.get("/faults/{id}")
    fields = ["status", "reported_at", "last_seen_at", "clock"].map(name => fault.json_at(name))
    "{fields} {fault.contains("repeat_of")} {@visits_for(id)}"
  })
}

test "repairs that are confirmed late give the same clocks, repeats and charges as prompt ones" {
  var rng = random.new(u64(each(1..=12)))
  scenes.with_server(() => {
    airport = scenes.open_airport(Terms { ..scenes.usual_terms, guarantee_days: 1 })
    _ = scenes.set_part("HEAD", "printer", 900, 1)
    for visit_id in airport.play_twins(edit rng) {
      listed = airport.staff.get("/faults?kiosk=K-2")
      latest = listed.int_at("items.{listed.int_at("items.size") - 1}.id")
      airport.confirm(Job(latest, visit_id))
    }

    expect airport.history_of("K-1") == airport.history_of("K-2")

    credits = airport.staff.get("/delay-credits")
    expect credits.json_at("kiosks.0") == credits.json_at("kiosks.1").replace("K-2", "K-1")
    for id in 1..airport.staff.get("/work-orders").int_at("items.size") by 2 {
      (prompt, late) =
        (airport.staff.get("/work-orders/{id}"), airport.staff.get("/work-orders/{id + 1}"))
      expect prompt.text_at("faults.0.finding") == late.text_at("faults.0.finding")

      lines = [prompt, late].map(order => bill("labor", order.int_at("faults.0.fault.id"), 200))
      found = outcomes(airport.submit("{id}", lines))
      expect found[0] == found[1]
    }

    // Each visit fitted a part in K-1, and then one in K-2.
    parts =
      outcomes(airport.submit("parts", List.filled_by(16, index => bill("part", index + 1, 900))))
    for pair in parts.chunks(2) { expect pair[0] == pair[1] }
  })
}
