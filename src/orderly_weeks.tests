// Plays random weeks at the airport through the real routes, beside a model that follows the rules
// an hour at a time. The model shares no code with the server.
import keys
import random
import server/scenarios
import ./scenes { Airport, Job, admin, at, bill, repaired, usual_terms, with_server }
import ./terms { Terms }

with scenarios
with Keys, keys.KeyChecks = scenes.test_keys()

const last_hour = 200
const guarantee_hours = 24

// One symptom of one kiosk's printer.
data Trouble {
  symptom: Text,
  open_id: Int? = none,
  is_repeat: Bool = false,
  hours_used: Int = 0,
  repaired_in: Int? = none,
}

data Kiosk {
  code: Text,
  troubles: List<Trouble> = [Trouble { symptom: "jam" }, Trouble { symptom: "dead" }],
  hours_down: Int = 0,
  hours_late: Int = 0,
}

data Bills { lines: List<Text> = [], earned: Int = 0, repeats: Int = 0, visited_in: Int? = none }

fn Trouble.report(edit self, airport: Airport, kiosk: Str, hour: Int) {
  id = airport.report(kiosk, at(1h * hour), @symptom)
  if @open_id is some(known) {
    expect id == known
    return
  }

  @open_id = id
  @is_repeat = @repaired_in is some(last) and hour - last <= guarantee_hours
  if not @is_repeat { @hours_used = 0 }
}

fn Kiosk.pass_hour(edit self, is_denied: Bool) {
  @hours_down += Int(@troubles.any(trouble => trouble.open_id is not none))
  if is_denied { return }

  @hours_late += Int(@troubles.any(each => each.open_id is not none and each.hours_used >= 4))
  for edit trouble in @troubles { trouble.hours_used += Int(trouble.open_id is not none) }
}

// The contractor works on every open fault, and bills for all of it. A few repairs don't hold.
fn visit(
  airport: Airport,
  edit kiosks: List<Kiosk>,
  edit bills: Bills,
  edit rng: random.Rng,
  hour: Int,
) {
  now = at(1h * hour)
  ids = kiosks.flat_map(kiosk => kiosk.troubles.filter_map(trouble => trouble.open_id))
  if ids.is_empty() { return }

  visit_id = airport.visit(now - 30m, now, ids.map(id => repaired(id, now))).int_at("id")

  // A visit in the hour before ended 30 minutes before this one began, so they're one stay.
  if bills.visited_in != hour - 1 { bills.earned += 150 }
  bills.visited_in = hour
  for edit kiosk in kiosks {
    for edit trouble in kiosk.troubles {
      id = trouble.open_id else continue
      bills.lines.extend([bill("call_out", visit_id, 150), bill("labor", id, 200)])
      holds = hour == last_hour or rng.below(4) > 0
      expect airport.decide(Job(id, visit_id), if holds { "confirm" } else { "reject" }).status()
        == 204
      if not holds { continue }

      trouble.open_id = none
      trouble.repaired_in = hour
      if trouble.is_repeat { bills.repeats += 1 } else { bills.earned += 200 }
    }
  }
}

test "downtime, delay and payment agree with an hour-by-hour model" {
  set_time_limit(120s)
  var rng = random.new(u64(each(1..=4)))
  with_server(() => {
    airport = scenes.open_airport(Terms { ..usual_terms, guarantee_days: guarantee_hours / 24 })
    var kiosks: List<Kiosk> = [Kiosk { code: "K-1" }, Kiosk { code: "K-2" }], bills = Bills {}
    for hour in 0..last_hour {
      if rng.below(6) == 0 { visit(airport, edit kiosks, edit bills, edit rng, hour) }

      for edit kiosk in kiosks {
        for edit trouble in kiosk.troubles {
          if rng.below(20) == 0 { trouble.report(airport, kiosk.code, hour) }
        }

        is_denied = rng.below(10) == 0
        if is_denied {
          _ = airport.deny(kiosk.code, at(1h * hour), at(1h * (hour + 1)))
        }

        kiosk.pass_hour(is_denied)
      }
    }

    visit(airport, edit kiosks, edit bills, edit rng, last_hour)
    report = admin().get("/delay-credits")
    for index, kiosk in kiosks {
      expect report.int_at("kiosks.{index}.downtime_seconds") == kiosk.hours_down * 3600
      expect report.int_at("kiosks.{index}.late_seconds") == kiosk.hours_late * 3600
    }

    credit = kiosks.sum(kiosk => kiosk.hours_late) * 10
    expect bills.repeats > 0 and credit > 0
    for (number, payment) in [("A", bills.earned - credit), ("B", 0)] {
      approval = admin().post("/invoices/{airport.submit(number, bills.lines)}/approve", "")
      expect approval.json_at("payment") == "{payment}.00"
    }
  })
}
