import keys
import server/scenarios
import ./scenes { admin, part_body, set_part, with_airport, with_server }

with scenarios
with Keys, keys.KeyChecks = scenes.test_keys()

test "only a manager changes a part's price and warranty, and nobody its component" {
  with_airport(airport => {
    expect set_part("HEAD", "printer", 900, 180).status() == 200
    changed = set_part("HEAD", "printer", 1000, 90)
    expect changed.body
      == `{"id":1,"code":"HEAD","component":"printer","price":1000.00,"warranty_days":90}`

    expect set_part("HEAD", "screen", 1, 1).status() == 409
    for client in [airport.staff, airport.contractor] {
      expect client.put("/parts/HEAD", part_body("printer", 1000, 90)).status() == 403
      expect client.get("/parts").json_at("items") == "[{changed.body}]"
    }
  })
}

test "a part needs a code like a kiosk's, a component, a price and a warranty of up to ten years" {
  with_server(() => {
    expect set_part("head", "printer", 900, 180).status() == 404
    expect set_part("HEAD", "keypad", 900, 180).status() == 400
    for (price, days) in [(-1, 0), (1_000_001, 0), (0, -1), (0, 3651)] {
      expect set_part("HEAD", "printer", price, days).status() == 400
    }

    for (price, days) in [(0, 0), (1_000_000, 3650)] {
      expect set_part("HEAD", "printer", price, days).status() == 200
    }
  })
}

test "the price list is paged in order of code" {
  with_server(() => {
    for code in ["ROLLER", "HEAD", "BELT", "HEAD"] { _ = set_part(code, "printer", 1, 1) }

    first = admin().get("/parts?limit=2")
    expect [0, 1].map(index => first.text_at("items.{index}.code")) == ["BELT", "HEAD"]
    second = admin().get("/parts?limit=2&after={first.text_at("next")}")
    expect second.int_at("items.size") == 1 and second.text_at("items.0.code") == "ROLLER"
  })
}

test "a part that's added for two components at once gets one of them, with that one's price" {
  with_server(() => {
    (first, second) = scenes.at_once(
      () => set_part("CABLE", "printer", 1, 1),
      () => set_part("CABLE", "screen", 2, 2),
    )
    expect [first.status(), second.status()].sorted() == [200, 409]
    saved = if first.status() == 200 { first } else { second }
    expect admin().get("/parts").json_at("items") == "[{saved.body}]"
  })
}
