// Claims repairs for delay whose credit has been deducted, through the real routes.
import json
import keys
import server/scenarios
import ./scenes { Airport, Job, bill, head, long_ago, with_parts }

with scenarios
with Keys, keys.KeyChecks = scenes.test_keys()

// Reports a jam in K-1, and denies access for good 44 hours later, so that its credit stays at 400.
fn Airport.stuck_jam(self, start: Duration) -> Int {
  id = @report("K-1", long_ago(start))
  denial = json.object().put("kiosk", "K-1").put("started_at", long_ago(start + 44h)).finish()
  expect @staff.post("/access-denials", denial).status() == 201
  id
}

// Reports a fault, and confirms its repair. One that took 44 hours has a credit of 400.
fn Airport.finish(
  self,
  kiosk: Str,
  symptom: Str,
  start: Duration,
  took: Duration,
  parts: List<Text> = [],
) -> Job {
  job = @repair(@report(kiosk, long_ago(start), symptom), start + took - 30m, start + took, parts)
  @confirm(job)
  job
}

test "a claimed repair doesn't set one kiosk's deducted credit against another's" {
  action = each("confirm", "reject")
  with_parts(airport => {
    stuck = airport.stuck_jam(0h)
    prompt = airport.finish("K-2", "dead", 100h, 1h, ["HEAD"])
    expect airport.figures("A", [head(1)]) == [900, 400, 500, 0]

    slow = airport.finish("K-2", "jam", 200h, 44h)
    claimed = airport.repair(stuck, 1h, 2h, [])
    expect airport.figures("B", prompt.fee_and_labor() + slow.fee_and_labor())
      == [700, 400, 300, -400]

    expect airport.decide(stuck, claimed.visit_id, action).status() == 204
    expect airport.figures("C", [bill("call_out", claimed.visit_id, 150)])
      == if action == "confirm" { [150, -400, 550, 0] } else { [150, 0, 150, 0] }
  })
}

test "a claimed repair doesn't set a deducted credit against an older fault in the same kiosk" {
  with_parts(airport => {
    stuck = airport.stuck_jam(200h)
    prompt = airport.finish("K-2", "dead", 100h, 1h, ["HEAD"])
    expect airport.figures("A", [head(1)]) == [900, 400, 500, 0]

    slow = airport.finish("K-1", "dead", 0h, 44h)
    _ = airport.repair(stuck, 201h, 202h, [])
    expect airport.figures("B", prompt.fee_and_labor() + slow.fee_and_labor())
      == [700, 400, 300, -400]
  })
}

test "a claimed repair puts off credit that hasn't been deducted, though another fault's has" {
  with_parts(airport => {
    _ = airport.repair(airport.stuck_jam(0h), 1h, 2h, [])
    slow = airport.finish("K-2", "jam", 200h, 44h, ["HEAD"])
    expect airport.figures("A", [head(1)]) == [900, 400, 500, 0]
    expect airport.figures("B", slow.fee_and_labor()) == [350, 0, 350, 0]
  })
}
