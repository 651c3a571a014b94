// Deducts delay credit, carries it and gives it back, through the real routes. ledgers.tests has
// the calculation's own tests.
import json
import keys
import random
import server/scenarios
import ./money { Aed }
import ./scenes {
  Airport, Job, admin, approval, at, bill, head, with_a_and_b, with_airport, with_parts,
}
import ./terms { Terms }

with scenarios
with Keys, keys.KeyChecks = scenes.test_keys()

test "credit that an invoice can't cover is carried, and credit that wasn't due is given back" {
  with_airport(airport => {
    fault_id = airport.report("K-1", at(0h))
    airport.fix(fault_id, at(24h))
    expect airport.approve("A", [bill("call_out", 1, 150)]) == [150, 150, 0, 0, 0, 50]
    expect admin().get("/delay-credits").json_at("outstanding") == "50.00"

    _ = airport.deny("K-1", at(0h), at(10h))
    expect airport.approve("B", [bill("labor", fault_id, 200)]) == [200, -50, 0, 0, 250, 0]
    expect admin().get("/delay-credits").json_at("deducted") == "100.00"
  })
}

test "credit isn't given back for a backdated repair until staff confirm it" {
  action = each("confirm", "reject")
  with_airport(airport => {
    fault_id = airport.report("K-1", at(0h))
    paid_visit = airport.visit(at(1h), at(2h), [scenes.attended(fault_id)]).int_at("id")
    lines = [bill("call_out", paid_visit, 150)]
    expect approval(airport.submit("A", lines)).json_at("delay_credit") == "150.00"

    job = airport.claim_repair(fault_id, at(3h))
    expect approval(airport.submit("B", lines)).json_at("payment") == "0.00"
    expect airport.decide(job, action).status() == 204
    expect approval(airport.submit("C", lines)).json_at("payment")
      == if action == "confirm" { "150.00" } else { "0.00" }
  })
}

// Reports a jam in K-1. Access is denied from 44 hours later, so its credit stays at 400.
fn Airport.stuck_jam(self, reported_at: Moment) -> Int {
  @deny_for_good("K-1", reported_at + 44h)
  @report("K-1", reported_at)
}

test "a claimed repair doesn't set one kiosk's deducted credit against another's" {
  action = each("confirm", "reject")
  with_parts(airport => {
    stuck = airport.stuck_jam(at(0h))
    prompt = airport.confirmed_job("K-2", at(100h), "dead", ["HEAD"])
    expect airport.approve("A", [head(1)]) == [900, 400, 0, 0, 500, 0]

    slow = airport.confirmed_job("K-2", at(200h), "jam", took: 44h)
    claimed = airport.claim_repair(stuck, at(2h))
    expect airport.approve("B", prompt.fee_and_labor() + slow.fee_and_labor())
      == [700, 400, 0, 0, 300, -400]

    expect airport.decide(claimed, action).status() == 204
    expect airport.approve("C", [bill("call_out", claimed.visit_id, 150)])
      == if action == "confirm" { [150, -400, 0, 0, 550, 0] } else { [150, 0, 0, 0, 150, 0] }
  })
}

test "a claimed repair doesn't set a deducted credit against an older fault in the same kiosk" {
  with_parts(airport => {
    stuck = airport.stuck_jam(at(200h))
    prompt = airport.confirmed_job("K-2", at(100h), "dead", ["HEAD"])
    expect airport.approve("A", [head(1)]) == [900, 400, 0, 0, 500, 0]

    slow = airport.confirmed_job("K-1", at(0h), "dead", took: 44h)
    _ = airport.claim_repair(stuck, at(202h))
    expect airport.approve("B", prompt.fee_and_labor() + slow.fee_and_labor())
      == [700, 400, 0, 0, 300, -400]
  })
}

test "a claimed repair puts off credit that hasn't been deducted, though another fault's has" {
  with_parts(airport => {
    _ = airport.claim_repair(airport.stuck_jam(at(0h)), at(2h))
    slow = airport.confirmed_job("K-2", at(200h), "jam", ["HEAD"], took: 44h)
    expect airport.approve("A", [head(1)]) == [900, 400, 0, 0, 500, 0]
    expect airport.approve("B", slow.fee_and_labor()) == [350, 0, 0, 0, 350, 0]
  })
}

// Approves an invoice for `amount`, by way of a prompt job in K-3 that has a HEAD and nothing
// owing.
fn Airport.approve_new(self, number: Int, amount: Int) -> List<Aed> {
  job = @confirmed_job("K-3", at(5000h * number), "jam", ["HEAD"])
  fitting_id = admin().get("/visits/{job.visit_id}").int_at("work.0.parts.0.id")
  @approve("{number}", [bill("part", fitting_id, amount)])
}

test "an approval that covers part of the credit deducts the oldest delay, in whichever kiosk" {
  (claimed, held) = each((1, 170), (2, 70))
  with_parts(airport => {
    _ = airport.stuck_jam(at(10h))  // It's late from 14 to 54, and K-2 from 24 to 64.
    airport.deny_for_good("K-2", at(64h))
    _ = airport.report("K-2", at(20h))
    expect airport.approve_new(1, 240) == [240, 240, 0, 0, 0, 560]  // That's all delay up to 31.

    _ = airport.claim_repair(claimed, at(10h * claimed + 1h))
    owed = Aed(400 - (240 - held))
    expect airport.approve_new(2, 900) == [900, owed, 0, 0, 900 - owed, Aed(-held)]
  })
}

test "a claimed repair puts off the delay that a fault has gained since its credit was deducted" {
  with_parts(airport => {
    stuck = airport.stuck_jam(at(0h))
    expect airport.approve_new(1, 900) == [900, 400, 0, 0, 500, 0]

    expect airport.staff.delete("/access-denials/1").status() == 204
    _ = airport.claim_repair(stuck, at(2h))
    expect airport.approve_new(2, 900) == [900, 0, 0, 0, 900, -400]
  })
}

test "credit stays deducted when its confirmed repair is taken back, and an earlier one is claimed" {
  with_parts(airport => {
    job = airport.confirmed_job("K-1", at(0h), "jam", took: 44h)
    expect airport.approve_new(1, 900) == [900, 400, 0, 0, 500, 0]

    airport.unconfirm(job)
    expect airport.staff.delete("/visits/{job.visit_id}").status() == 204
    _ = airport.claim_repair(job.fault_id, at(2h))
    _ = airport.confirmed_job("K-2", at(200h), "jam", took: 44h)
    expect airport.approve_new(2, 900) == [900, 400, 0, 0, 500, -400]
  })
}

test "credit that a denial cleared stays deducted only if it wasn't given back" {
  is_given_back = each(false, true)
  with_parts(airport => {
    stuck = airport.stuck_jam(at(0h))
    expect airport.approve_new(1, 900) == [900, 400, 0, 0, 500, 0]

    // Nothing is given back while another repair's rejection could make it due again.
    if not is_given_back {
      _ = airport.claim_repair(airport.report("K-2", at(500h)), at(502h))
    }

    denial_id = airport.deny("K-1", at(0h), at(44h))
    expect airport.approve_new(2, 900)
      == if is_given_back { [900, -400, 0, 0, 1300, 0] } else { [900, 0, 0, 0, 900, -400] }

    expect airport.staff.delete("/access-denials/{denial_id}").status() == 204
    _ = airport.claim_repair(stuck, at(2h))
    _ = airport.confirmed_job("K-2", at(200h), "dead", took: 44h)
    expect airport.approve_new(3, 900)
      == [900, 400, 0, 0, 500, if is_given_back { 0 } else { -400 }]
  })
}

test "a repair that's claimed during an approval either puts off its credit or leaves it deducted" {
  with_parts(airport => {
    stuck = airport.stuck_jam(at(0h))
    _ = airport.confirmed_job("K-2", at(100h), "dead", ["HEAD"])
    id = airport.submit("A", [head(1)])
    work = [scenes.repaired(stuck, at(2h))]
    (paid, claimed) = scenes.at_once(() => approval(id), () => airport.visit(at(1h), at(2h), work))
    expect claimed.status() == 201

    _ = airport.confirmed_job("K-2", at(200h), "jam", took: 44h)
    expect airport.approve_new(1, 900)
      == [900, 400, 0, 0, 500, -json.decode<Aed>(paid.json_at("delay_credit"))]
  })
}

test "reading an invoice or refusing its approval deducts nothing, so a claim still puts it off" {
  with_a_and_b(airport => {
    stuck = airport.report("A", at(0h))
    airport.deny_for_good("A", at(44h))
    _ = airport.confirmed_job("B", at(100h), "dead", ["HEAD"])
    id = airport.submit("1", [head(1)])
    expect admin().get("/invoices/{id}").json_at("settlement.payment") == "500.00"
    refused = scenes.approval_up_to(id, "499")
    expect refused.status() == 409 and refused.text_at("code") == "payment_changed"

    _ = airport.claim_repair(stuck, at(2h), on_site: 1h)
    expect scenes.figures(approval(id)) == [900, 0, 0, 0, 900, 0]
    expect admin().get("/delay-credits").body
      == `{"accrued":0.00,"deducted":0.00,"outstanding":0.00,"kiosks":[`
        + `{"kiosk":"B","terminal":"T1","downtime_seconds":3600,"late_seconds":0,`
        + `"credit":0.00,"credit_if_rejected":0.00},`
        + `{"kiosk":"A","terminal":"T2","downtime_seconds":7200,"late_seconds":0,`
        + `"credit":0.00,"credit_if_rejected":400.00}]}`
  })
}

test "a canceled fault's credit is only given back once another kiosk's repair is confirmed" {
  with_a_and_b(airport => {
    stuck = airport.report("A", at(0h))
    airport.deny_for_good("A", at(44h))
    _ = airport.confirmed_job("B", at(100h), "dead", ["HEAD"])
    expect airport.approve("1", [head(1)]) == [900, 400, 0, 0, 500, 0]

    waiting = airport.claimed_job("B", at(200h), "jam")
    airport.cancel(stuck)
    expect airport.approve("2", [bill("call_out", 1, 150)]) == [150, 0, 0, 0, 150, -400]

    airport.confirm(waiting)
    expect airport.approve("3", [bill("labor", waiting.fault_id, 200)]) == [200, -400, 0, 0, 600, 0]
  })
}

test "a repeat's credit isn't deducted again when the visit that claimed its repair is struck" {
  with_a_and_b(airport => {
    first = airport.confirmed_job("A", at(0h), "jam")
    repeat = airport.report("A", at(100h))
    airport.deny_for_good("A", at(143h))
    prompt = airport.confirmed_job("B", at(200h), "dead", ["HEAD"])
    expect airport.approve("1", [head(1)]) == [900, 400, 0, 0, 500, 0]

    claimed = airport.claim_repair(repeat, at(101h))
    slow = airport.confirmed_job("B", at(300h), "jam", took: 44h)
    expect airport.approve("2", prompt.fee_and_labor() + slow.fee_and_labor())
      == [700, 400, 0, 0, 300, -400]

    expect airport.staff.delete("/visits/{claimed.visit_id}").status() == 204
    expect airport.approve("3", first.fee_and_labor()) == [350, 0, 0, 0, 350, 0]
  })
}

test "credit that a struck denial had cleared isn't set against older delay in another kiosk" {
  with_a_and_b(airport => {
    stuck = airport.report("A", at(200h))
    airport.deny_for_good("A", at(244h))
    prompt = airport.confirmed_job("B", at(100h), "dead", ["HEAD"])
    expect airport.approve("1", [head(1)]) == [900, 400, 0, 0, 500, 0]

    _ = airport.claimed_job("B", at(500h), "jam")
    denial_id = airport.deny("A", at(200h), at(244h))
    expect airport.approve("2", [bill("call_out", 1, 150)]) == [150, 0, 0, 0, 150, -400]

    expect airport.staff.delete("/access-denials/{denial_id}").status() == 204
    _ = airport.claim_repair(stuck, at(202h), on_site: 1h)
    slow = airport.confirmed_job("B", at(0h), "damaged", took: 44h)
    expect airport.approve("3", slow.fee_and_labor() + [bill("labor", prompt.fault_id, 200)])
      == [550, 400, 0, 0, 150, -400]
  })
}

data Drawn { fault_id: Int, repaired_at: Moment }

// Reports each kind of fault at a random time, and confirms the repairs of about half. Returns the
// others, each with a time at which the contractor could say that it was repaired.
fn Airport.draw_faults(self, edit rng: random.Rng, kinds: [(Text, Text)]) -> List<Drawn> {
  var open = List<Drawn>()
  for (kiosk, symptom) in kinds {
    start = 1h * rng.below(250)
    fault_id = @report(kiosk, at(start), symptom)

    // No two of these visits are in the same part of an hour, so they can't overlap.
    repaired_at = at(start + 1h * rng.below(50) + 2m * fault_id)
    if rng.chance(0.5) {
      open.push(Drawn { fault_id, repaired_at })
    } else {
      @confirm(@claim_repair(fault_id, repaired_at, on_site: 1m))
    }
  }

  open
}

test "once a fault's credit is deducted, claiming its repair changes no payment, whatever is owed" {
  var rng = random.new(u64(each(1..=12)))
  scenes.with_server(() => {
    airport = scenes.open_airport(Terms { ..scenes.usual_terms, call_out_fee: 100_000 })
    var kinds = List<(Text, Text)>()
    for kiosk in ["K-1", "K-2", "K-3"] {
      _ = airport.deny(kiosk, at(1h * rng.below(100)), at(1h * rng.between(100, 120)))
      airport.deny_for_good(kiosk, at(300h))
      for symptom in ["jam", "dead", "damaged", "other"] { kinds.push((kiosk, symptom)) }
    }

    // Each round's fee covers all the credit so far.
    rng.shuffle(edit kinds)
    var deducted = List<Drawn>()
    for round in 0..4 {
      open = airport.draw_faults(edit rng, kinds[3 * round..3 * round + 3])
      start = 1000h + 10h * round
      job = airport.claimed_job("K-1", at(start), "poor_print")
      id = airport.submit("{round}", [bill("call_out", job.visit_id, 100_000)])
      unclaimed = admin().get("/invoices/{id}")

      for drawn in deducted {
        _ = airport.claim_repair(drawn.fault_id, drawn.repaired_at, on_site: 1m)
      }

      settlement = approval(id)
      for name in ["delay_credit", "payment"] {
        expect settlement.json_at(name) == unclaimed.json_at("settlement.{name}")
      }

      expect settlement.json_at("credit_carried")
        == admin().get("/delay-credits").json_at("outstanding")
      deducted = open
    }
  })
}
