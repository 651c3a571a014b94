import keys
import server/scenarios { wait }
import ./scenes { Job, admin, at, repaired, set_part, with_parts }

with scenarios
with Keys, keys.KeyChecks = scenes.test_keys()

test "a visit with bad parts saves nothing, and a good one gets the price from its time" {
  with_parts(airport => {
    expect set_part("HEAD", "printer", 1000, 180).status() == 200
    id = airport.report("K-1", at(0h))
    for (part, code) in [("GLASS", "wrong_component"), ("BELT", "unknown_part")] {
      refused = airport.visit(at(30m), at(1h), [repaired(id, at(1h), [part])])
      expect refused.status() == 400 and refused.text_at("code") == code
    }

    for work in [repaired(id, at(1h), ["HEAD", "HEAD"]), `{"fault_id":1,"parts":["HEAD"]}`] {
      expect airport.visit(at(30m), at(1h), [work]).status() == 400
    }

    expect admin().get("/visits").int_at("items.size") == 0

    visit_id = airport.visit(at(30m), at(1h), [repaired(id, at(1h), ["HEAD"])]).int_at("id")
    for path in ["/visits/{visit_id}", "/faults/{id}"] {
      expect admin().get(path).json_at("work.0.parts")
        == `[{"id":1,"part":"HEAD","price":900.00,"warranty_days":180}]`
    }
  })
}

test "work that's added to a visit takes up to ten parts, in order, and no more later" {
  with_parts(airport => {
    codes = List.filled_by(11, index => "P-{20 - index}")
    for code in codes { _ = set_part(code, "printer", 1, 1) }

    (first, second) = (airport.report("K-1", at(0h)), airport.report("K-2", at(0h)))
    expect airport.visit(at(30m), at(1h), [`{"fault_id":1,"parts":[]}`]).status() == 201
    attempts: List<(Int, List<Text>, Int)> = [
      (second, codes, 400),
      (second, ["HEAD", "GLASS"], 400),
      (second, copy codes[..10], 204),
      (second, ["HEAD"], 409),
      (first, ["HEAD"], 409),
    ]
    for (id, used, status) in attempts {
      expect airport.contractor.post("/visits/1/work", repaired(id, at(1h), used)).status()
        == status
    }

    visit = admin().get("/visits/1")
    expect visit.json_at("work.0.parts") == "[]" and visit.int_at("work.1.parts.size") == 10
    for index in 0..10 {
      expect visit.text_at("work.1.parts.{index}.part") == codes[index]
    }
  })
}

test "a fitting keeps the price and warranty from its repair, not from its report or visit" {
  with_parts(airport => {
    (id, arrived_at) = (airport.report("K-1", at(0h)), Clock.now())
    wait(1m)
    _ = set_part("HEAD", "printer", 901, 181)
    repaired_at = Clock.now()
    wait(1m)
    _ = set_part("HEAD", "printer", 902, 182)
    _ = airport.visit(arrived_at, Clock.now(), [repaired(id, repaired_at, ["HEAD"])])
    _ = set_part("HEAD", "printer", 903, 183)
    expect admin().get("/faults/{id}").json_at("work.0.parts")
      == `[{"id":1,"part":"HEAD","price":901.00,"warranty_days":181}]`
  })
}

test "fittings move with their work at a late confirmation, and go if their visit is struck" {
  with_parts(airport => {
    expect airport.report("K-1", at(0h)) == 1 and airport.report("K-1", at(960h)) == 1
    _ = airport.visit(at(1h), at(2h), [repaired(1, at(2h), ["HEAD"])])
    _ = airport.visit(at(960h + 30m), at(961h), [repaired(1, at(961h), ["HEAD", "ROLLER"])])
    before = admin().get("/faults/1")
    expect before.int_at("work.0.parts.size") == 1 and before.int_at("work.1.parts.1.id") == 3

    airport.confirm(Job(1, 1))
    expect admin().get("/faults/1").json_at("work.0.parts") == before.json_at("work.0.parts")
    expect admin().get("/faults/2").json_at("work.0.parts") == before.json_at("work.1.parts")

    expect airport.staff.delete("/visits/2").status() == 204
    _ = airport.visit(at(960h + 30m), at(961h), [repaired(2, at(961h), ["ROLLER"])])
    expect admin().get("/faults/2").json_at("work.0.parts")
      == `[{"id":4,"part":"ROLLER","price":60.00,"warranty_days":90}]`
  })
}
