import json { Json }
import keys
import random
import server/scenarios
import ./scenes { Airport, approval, at, attended, bill, outcomes, with_airport }
import ./terms { Terms }

with scenarios
with Keys, keys.KeyChecks = scenes.test_keys()

// Logs visits for a fault whose clock is paused, so that no credit is deducted from their fees.
fn Airport.attend_paused_fault(self, times: [(Duration, Duration)]) {
  id = @report("K-1", at(0h))
  @deny_for_good("K-1", at(0h))
  for (arrived, left) in times {
    expect @visit(at(arrived), at(left), [attended(id)]).status() == 201
  }
}

fn Airport.bill_fees(self, number: Str, visit_ids: [Int]) -> Int {
  @submit(number, visit_ids.map(id => bill("call_out", id, 150)))
}

test "an hour that's logged as six visits earns one fee" {
  with_airport(airport => {
    airport.attend_paused_fault(List.filled_by(6, part => (1h + 10m * part, 70m + 10m * part - 1s)))
    id = airport.bill_fees("A", [1, 2, 3, 4, 5, 6])
    expect approval(id).json_at("payment") == "150.00"
    expect outcomes(id)[0] == "accepted" and outcomes(id)[1..].all(each => each == "billed_twice")
    expect outcomes(airport.bill_fees("B", [6])) == ["already_paid"]
  })
}

test "visits are separate stays if they're a full hour apart" {
  with_airport(airport => {
    airport.attend_paused_fault([(1h, 2h), (3h, 4h), (5h - 1s, 6h)])
    id = airport.bill_fees("A", [3, 1, 2])
    expect outcomes(id) == ["accepted", "accepted", "billed_twice"]
    expect approval(id).json_at("payment") == "300.00"
  })
}

test "the line that's paid for a stay has its own visit's fee as its price" {
  (visit_id, fee) = each((1, "150.00"), (2, "180.00"))
  with_airport(airport => {
    now = Clock.now() - at(0h)
    _ = scenes.set_terms(Terms { ..scenes.usual_terms, call_out_fee: 180 })
    scenarios.wait(1h)
    airport.attend_paused_fault([(now - 1h, now), (now + 10m, now + 20m)])
    lines = [visit_id, 3 - visit_id].map(id => bill("call_out", id, 999))
    expect approval(airport.submit("A", lines)).json_at("payment") == fee
  })
}

test "approved fees stand when their visits prove to be one stay, which then earns no more" {
  with_airport(airport => {
    airport.attend_paused_fault([(1h, 2h), (4h, 5h)])
    id = airport.bill_fees("A", [1, 2])
    expect approval(id).json_at("payment") == "300.00"
    approved = airport.staff.get("/invoices/{id}").body

    between = airport.visit(at(150m), at(210m), [attended(1)]).int_at("id")
    next =
      airport.bill_fees("B", [between, airport.visit(at(8h), at(9h), [attended(1)]).int_at("id")])
    expect approval(next).json_at("payment") == "150.00"
    expect outcomes(next) == ["already_paid", "accepted"]
    expect airport.staff.get("/invoices/{id}").body == approved
  })
}

test "invoices for two parts of a stay that are approved at once pay one fee" {
  with_airport(airport => {
    airport.attend_paused_fault([(1h, 2h), (150m, 3h)])
    (first, second) = (airport.bill_fees("A", [1]), airport.bill_fees("B", [2]))
    (one, other) = scenes.at_once(() => approval(first), () => approval(second))
    expect [one.json_at("payment"), other.json_at("payment")].sorted() == ["0.00", "150.00"]
  })
}

data Logged is Json { id: Int, arrived_at: Moment, left_at: Moment }

// A slow model, which takes visits in any order. It spreads out from one to all that are near it.
fn ids_in_stay(log: [Logged], id: Int) -> List<Int> {
  var stay = log.filter(visit => visit.id == id)
  for _ in log {
    stay = log.filter(visit => stay.any(known => {
      visit.arrived_at < known.left_at + 1h and known.arrived_at < visit.left_at + 1h
    }))
  }

  stay.map(visit => visit.id)
}

// Logs, extends or strikes a visit, which may be refused. Many gaps are within 1us of an hour.
fn Airport.change_visits(self, edit rng: random.Rng) {
  arrived_at = at(20m * rng.between(1, 60)) + 1us * rng.between(-1, 1)
  left_at = arrived_at + 20m * rng.between(1, 3)
  reply = @visit(arrived_at, left_at, [attended(1)])
  if reply.status() == 201 { return }

  other = @visit_log()
      .first_where(visit => visit.arrived_at <= left_at and arrived_at <= visit.left_at)
    else panic("a visit is only refused for an overlap")
  _ = if rng.chance(0.5) {
    @extend(other.id, arrived_at, left_at)
  } else {
    @staff.delete("/visits/{other.id}")
  }
}

fn Airport.visit_log(self) -> List<Logged> {
  json.decode<List<Logged>>(@staff.get("/visits").json_at("items"))
}

test "a fee is approved just if its stay has had none, however visits are logged, extended or struck" {
  var rng = random.new(u64(each(1..=10))), paid = List<Int>()
  with_airport(airport => {
    airport.attend_paused_fault([])
    for round in 1..=10 {
      for _ in 0..3 { airport.change_visits(edit rng) }

      var billed = List<Int>(), expected = List<Text>()
      log = airport.visit_log()
      for _ in 0..3 {
        id = rng.between(1, 2 * round + 1)
        stay = ids_in_stay(log, id)
        expected.push(
          if billed.any(other => other == id or stay.has(other)) {
            "billed_twice"
          } else if paid.any(other => stay.has(other)) {
            "already_paid"
          } else if stay.is_empty() {
            "unknown"
          } else {
            paid.push(id)
            "accepted"
          }
        )
        billed.push(id)
      }

      invoice_id = airport.bill_fees("{round}", billed)
      reply = approval(invoice_id)
      expect reply.status() == 200 and outcomes(invoice_id) == expected
      expect reply.json_at("payment") == "{150 * expected.count(each => each == "accepted")}.00"
    }
  })
}
