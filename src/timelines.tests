import json
import keys
import server/scenarios { wait }
import ./scenes { Airport, at, with_airport }

with scenarios
with Keys, keys.KeyChecks = scenes.test_keys()

// The hours used, carried, paused and late.
fn Airport.hours(self, id: Int) -> List<Int> {
  fault = @contractor.get("/faults/{id}")
  ["used", "carried", "paused", "late"].map(name => fault.int_at("clock.{name}_seconds") / 3600)
}

test "denied access pauses only that kiosk's clock, and overlapping denials count once" {
  with_airport(airport => {
    (first, second) = (airport.report("K-1", at(10h)), airport.report("K-2", at(10h)))
    for (start, end) in [(12h, 15h), (8h, 11h), (13h, 14h), (19h, 30h)] {
      _ = airport.deny("K-1", at(start), at(end))
    }

    airport.fix(first, at(20h))
    airport.fix(second, at(21h))
    expect airport.hours(first) == [5, 0, 5, 1] and airport.hours(second) == [11, 0, 0, 7]
    expect airport.staff.get("/faults/{first}").text_at("clock.due_at") == "{at(18h)}"
  })
}

test "a repeat's clock goes on from where the last one stopped" {
  with_airport(airport => {
    airport.fix(airport.report("K-1", at(0h)), at(3h))
    second = airport.report("K-1", at(100h))
    airport.fix(second, at(103h))
    third = airport.report("K-1", at(200h))
    airport.fix(third, at(201h))
    expect airport.hours(second) == [6, 3, 0, 2] and airport.hours(third) == [7, 6, 0, 1]
    expect airport.staff.get("/faults/{second}").text_at("clock.due_at") == "{at(101h)}"

    // A denial that's entered late gives time back to the whole chain.
    id = airport.deny("K-1", at(0h), at(2h))
    expect airport.hours(second) == [4, 1, 0, 0] and airport.hours(third) == [5, 4, 0, 1]
    expect airport.staff.delete("/access-denials/{id}").status() == 204
    expect airport.hours(second) == [6, 3, 0, 2]
  })
}

test "a claimed repair holds the clock, which catches up if it's rejected" {
  with_airport(airport => {
    start = Clock.now() - 10h
    id = airport.report("K-1", start)
    job = airport.claim_repair(id, start + 2h)
    expect airport.hours(id) == [2, 0, 0, 0]
    airport.reject(job)
    expect airport.hours(id) == [10, 0, 0, 6]
  })
}

test "a denial with no end pauses the clock until staff end it" {
  with_airport(airport => {
    id = airport.report("K-1", Clock.now() - 1h)
    body = `{"kiosk":"K-1","reason":"no airside pass"}`
    expect airport.contractor.post("/access-denials", body).status() == 403
    path = "/access-denials/{airport.staff.post("/access-denials", body).int_at("id")}/end"
    wait(2h)
    expect airport.hours(id) == [1, 0, 2, 0]

    for bad in [at(0h), Clock.now() + 1h] {
      reply = airport.staff.post(path, json.object().put("ended_at", bad).finish())
      expect reply.text_at("code") == "bad_time"
    }

    expect airport.staff.post(path, `{}`).status() == 204
    expect airport.staff.post(path, `{}`).text_at("code") == "already_ended"
    wait(1h)
    expect airport.hours(id) == [2, 0, 2, 0]
    expect airport.contractor.get("/access-denials").text_at("items.0.reason") == "no airside pass"
  })
}

test "a denial can't be in the future, or end before it starts" {
  with_airport(airport => {
    future = Clock.now() + 1h
    cases: List<(Moment, Moment?)> = [(future, none), (at(0h), future), (at(1h), at(0h))]
    for (start, end) in cases {
      body = json.object().put("kiosk", "K-1").put("started_at", start).put("ended_at", end)
      expect airport.staff.post("/access-denials", body.finish()).text_at("code") == "bad_time"
    }
  })
}
