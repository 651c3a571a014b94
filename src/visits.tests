import keys
import tasks
import server/scenarios { Reply }
import ./scenes { Airport, Job, at, attended, repaired, visit_body, with_airport }

with scenarios
with Keys, keys.KeyChecks = scenes.test_keys()

test "one visit covers several work orders, and can't be split to earn a second fee" {
  with_airport(airport => {
    (first, second) = (airport.report("K-1", at(0h)), airport.report("K-3", at(0h)))
    id = airport.visit(at(1h), at(2h), [repaired(first, at(90m))]).int_at("id")

    for (arrived, left) in [(1h, 2h), (30m, 3h), (70m, 80m), (2h, 3h), (30m, 1h)] {
      expect airport.visit(at(arrived), at(left), [attended(second)]).text_at("code")
        == "same_visit"
    }

    expect airport.contractor.post("/visits/{id}/work", attended(second)).status() == 204
    visit = airport.staff.get("/visits/{id}")
    expect visit.json_at("work_order_ids") == "[1,2]" and visit.json_at("call_out_fee") == "150.00"
    expect airport.staff.get("/visits").int_at("items.size") == 1
  })
}

test "a visit that doesn't match the reported faults saves nothing" {
  with_airport(airport => {
    id = airport.report("K-1", at(2h))
    for (arrived, left, work, code) in [
      (3h, 4h, attended(99), "unknown_fault"),
      (1h, 2h, attended(id), "not_open"),
      (4h, 3h, attended(id), "bad_time"),
      (-300_000h, 4h, attended(id), "bad_time"),
      (3h, 90_000h, attended(id), "bad_time"),
      (3h, 4h, repaired(id, at(5h)), "bad_time"),
      (3h, 4h, repaired(id, at(150m)), "bad_time"),
      (1h, 4h, repaired(id, at(2h)), "bad_time"),
    ] {
      expect airport.visit(at(arrived), at(left), [work]).text_at("code") == code
    }

    twice = airport.visit(at(3h), at(4h), [attended(id), attended(id)])
    expect twice.text_at("code") == "listed_twice"
    expect airport.visit(at(3h), at(4h), []).status() == 400
    expect airport.staff.post("/visits", visit_body(at(3h), at(4h), [attended(id)])).status() == 403
    expect airport.staff.get("/visits").int_at("items.size") == 0
  })
}

test "work that has several things wrong with it is refused for the first of them" {
  scenes.with_a_and_b(airport => {
    expect airport.report("A", at(10h)) == 1
    cases: List<(Duration, List<Text>, Int, Text)> = [
      (1h, [`{"fault_id":99,"parts":["BELT"]}`], 400, "parts_without_repair"),
      (1h, [repaired(99, at(50h), ["BELT"])], 400, "unknown_fault"),
      (1h, [repaired(1, at(50h), ["BELT"])], 409, "not_open"),
      (11h, [repaired(1, at(50h), ["BELT"])], 400, "bad_time"),
      (11h, [attended(1), repaired(1, at(12h), ["BELT"])], 409, "listed_twice"),
      (11h, [repaired(1, at(12h), ["BELT"])], 400, "unknown_part"),
    ]
    for (arrived, work, status, code) in cases {
      refused = airport.visit(at(arrived), at(arrived + 1h), work)
      expect refused.status() == status and refused.text_at("code") == code
    }

    expect airport.staff.get("/visits").int_at("items.size") == 0
  })
}

test "when two technicians log the same time at once, it's one visit" {
  with_airport(airport => {
    ids = [airport.report("K-1", at(0h)), airport.report("K-2", at(0h))]
    statuses = tasks.map_index(2, i => airport.visit(at(1h), at(2h), [attended(ids[i])]).status())
    expect statuses.sorted() == [201, 409]
  })
}

test "a visit can attend a canceled fault only if it had arrived by then" {
  with_airport(airport => {
    id = airport.report("K-1", at(0h))
    airport.cancel(id)
    canceled_at = json.decode<Moment>(airport.staff.get("/faults/{id}").json_at("canceled_at"))
    scenarios.wait(2h)

    (left_at, work) = (canceled_at + 1h, [attended(id)])
    expect airport.visit(canceled_at + 1us, left_at, work).text_at("code") == "not_open"
    expect airport.visit(canceled_at, left_at, work).json_at("call_out_fee") == "150.00"
  })
}

fn is_not_open(reply: Reply) -> Bool {
  reply.status() == 409 and reply.text_at("code") == "not_open"
}

fn visit_ids(airport: Airport) -> List<Int> {
  listed = airport.staff.get("/visits")
  List.filled_by(listed.int_at("items.size"), index => listed.int_at("items.{index}.id"))
}

test "a canceled fault earns the trip that it caused, and no more" {
  with_airport(airport => {
    mistyped = airport.report("K-1", at(0h))
    airport.cancel(mistyped)
    expect airport.visit(at(1h), at(2h), [attended(mistyped)]).status() == 201
    expect is_not_open(airport.visit(at(25h), at(26h), [attended(mistyped)]))

    airport.fix(airport.report("K-2", at(50h)), at(51h))
    for visit_id in [1, visit_ids(airport)[1]] {
      expect is_not_open(airport.contractor.post("/visits/{visit_id}/work", attended(mistyped)))
    }

    later = airport.report("K-1", at(100h), "dead")
    for start in [101h, 125h] {
      expect airport.visit(at(start), at(start + 1h), [attended(later)]).status() == 201
    }

    airport.cancel(later)
    expect is_not_open(airport.visit(at(149h), at(150h), [attended(later)]))
    expect airport.approve("A", visit_ids(airport).map(id => scenes.bill("call_out", id, 150)))
      == [600, 0, 0, 0, 600, 0]
  })
}

test "when two visits for a canceled fault are logged at once, one is refused" {
  with_airport(airport => {
    work = [attended(airport.report("K-1", at(0h)))]
    airport.cancel(1)
    (first, second) = scenes.at_once(
      () => airport.visit(at(1h), at(2h), work),
      () => airport.visit(at(25h), at(26h), work),
    )
    expect [first.status(), second.status()].sorted() == [201, 409]
    expect is_not_open(first) or is_not_open(second)
  })
}

test "a visit earns its fee though the report that it answered was entered after a later one" {
  with_airport(airport => {
    id = airport.report("K-1", at(10h))
    expect airport.report("K-1", at(2h)) == id
    expect airport.visit(at(1h), at(2h), [attended(id)]).text_at("code") == "not_open"
    visit = airport.visit(at(3h), at(4h), [repaired(id, at(4h))])
    expect visit.status() == 201

    // The later report shows that this repair didn't last.
    expect airport.staff.get("/faults/{id}").text_at("status") == "open"
    invoice_id = airport.submit("A", [scenes.bill("call_out", visit.int_at("id"), 150)])
    expect scenes.approval(invoice_id).json_at("approved") == "150.00"
  })
}

test "a technician who stays on after the first has left records a repair without a second fee" {
  with_airport(airport => {
    (first, second) = (airport.report("K-1", at(0h)), airport.report("K-3", at(0h)))
    id = airport.visit(at(1h), at(2h), [repaired(first, at(90m))]).int_at("id")
    airport.confirm(Job(first, id))  // Now it can't be struck.

    work = repaired(second, at(150m))
    expect airport.visit(at(90m), at(3h), [work]).text_at("code") == "same_visit"
    _ = airport.extend(id, at(90m), at(3h))
    expect airport.contractor.post("/visits/{id}/work", work).status() == 204
    expect airport.visit(at(2h + 1s), at(3h), [work]).text_at("code") == "same_visit"
    airport.confirm(Job(second, id))
    expect airport.staff.get("/visits/{id}").json_at("work_order_ids") == "[1,2]"
  })
}

test "time that's added to one visit and logged as another at once is only in one of them" {
  with_airport(airport => {
    work = [attended(airport.report("K-1", at(0h)))]
    id = airport.visit(at(1h), at(2h), work).int_at("id")
    (extended, logged) = scenes.at_once(
      () => airport.extend(id, at(2h), at(4h)),
      () => airport.visit(at(3h), at(4h), work),
    )
    is_one_visit = airport.staff.get("/visits").int_at("items.size") == 1
    expect (extended.status(), logged.status())
      == if is_one_visit { (200, 409) } else { (409, 201) }
  })
}
