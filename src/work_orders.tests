import keys
import random
import tasks
import server/scenarios
import ./scenes {
  Job, add_account, at, fault_body, order_body, place_kiosk, with_airport, with_server,
}

with scenarios
with Keys, keys.KeyChecks = scenes.test_keys()

test "a work order lists faults, and one that's still open isn't opened twice" {
  with_airport(airport => {
    (jam, dark) = (fault_body("K-1", "printer", "jam"), fault_body("K-3", "screen", "dead"))
    first = airport.staff.post("/work-orders", order_body(at(0h), [jam, dark, jam]))
    expect first.json_at("faults")
      == `[{"fault_id":1,"finding":"new"},`
        + `{"fault_id":2,"finding":"new"},{"fault_id":1,"finding":"already_reported"}]`
    expect airport.report("K-1", at(1h)) == 1
    expect airport.report("K-2", at(1h)) == 3
    expect airport.report("K-1", at(1h), symptom: "poor_print") == 4

    order = airport.contractor.get("/work-orders/1")
    expect order.text_at("faults.1.fault.terminal") == "T2"
    expect order.json_at("faults.1.fault.labor_price") == "300.00"
    expect order.text_at("faults.0.fault.reported_at") == "{at(0h)}"
    expect order.text_at("faults.0.fault.last_seen_at") == "{at(1h)}"
    expect airport.contractor.get("/work-orders").int_at("items.size") == 4
  })
}

test "a work order with a bad line or time saves nothing" {
  with_airport(airport => {
    jam = fault_body("K-1", "printer", "jam")
    for bad in [fault_body("K-9", "printer", "jam"), fault_body("K-1", "screen", "jam")] {
      reply = airport.staff.post("/work-orders", order_body(at(0h), [jam, bad]))
      expect reply.status() == 400 and reply.text_at("field") == "faults[1]"
    }

    for reported_at in [Clock.now() + 1h, times.earliest - 1s] {
      reply = airport.staff.post("/work-orders", order_body(reported_at, [jam]))
      expect reply.status() == 400 and reply.text_at("field") == "reported_at"
    }

    expect airport.staff.post("/work-orders", order_body(at(0h), [])).status() == 400
    expect airport.contractor.post("/work-orders", order_body(at(0h), [jam])).status() == 403
    expect airport.staff.get("/work-orders").int_at("items.size") == 0
  })
}

test "no fault is raised before there are terms" {
  with_server(() => {
    _ = place_kiosk("K-1", "T1")
    body = order_body(at(0h), [fault_body("K-1", "printer", "jam")])
    expect add_account("amal", "staff").post("/work-orders", body).text_at("code") == "no_terms"
  })
}

test "reports of one fault that arrive together open it once" {
  with_airport(airport => {
    ids = tasks.map_index(3, _ => airport.report("K-1", at(0h)))
    expect ids[0] == ids[1] and ids[1] == ids[2]
  })
}

test "a fault starts at its earliest report, whichever is entered first, until it's closed" {
  (first, second) = each((10h, 20h), (20h, 10h))
  with_airport(airport => {
    id = airport.report("K-1", at(first))
    expect airport.report("K-1", at(second)) == id
    visit_id = airport.visit(at(21h), at(22h), [scenes.repaired(id, at(22h))]).int_at("id")
    expect airport.staff.get("/faults/{id}").text_at("reported_at") == "{at(10h)}"
    airport.confirm(Job(id, visit_id))
    expect airport.downtime_and_credit() == (43_200, "80.00")

    late = order_body(at(5h), [fault_body("K-1", "printer", "jam")])
    expect airport.staff.post("/work-orders", late).text_at("faults.0.finding")
      == "already_reported"
    expect airport.staff.get("/faults/{id}").text_at("reported_at") == "{at(10h)}"
    expect airport.downtime_and_credit() == (43_200, "80.00")
  })
}

// Each order has to be saved, with no deadlock (40P01) on the way, and each fault opened once.
fn raise_at_once(orders: [List<Text>]) {
  with_airport(airport => {
    since = scenarios.checkpoint()
    statuses = tasks.map_index(orders.size, index => {
      airport.staff.post("/work-orders", order_body(at(0h), orders[index])).status()
    })

    expect statuses.all(status => status == 201)
    expect not since.was_logged("40P01")
    expect airport.staff.get("/faults").int_at("items.size")
      == Set.of(orders.flat_map(lines => copy lines)).size
  })
}

test "two people who walk a terminal from opposite ends don't hold up each other's work orders" {
  lines = ["K-1", "K-2", "K-3"].map(kiosk => fault_body(kiosk, "screen", "dead"))
  raise_at_once([lines, lines.reversed()])
}

test "work orders that are raised at once never deadlock, whatever they list" {
  var rng = random.new(u64(each(1..=8))), orders = List.filled(3, List<Text>())
  for edit lines in orders {
    for _ in 0..rng.between(2, 8) {
      lines.push(fault_body("K-{rng.between(1, 3)}", Component.all[rng.below(3)].name, "dead"))
    }
  }

  raise_at_once(orders)
}
