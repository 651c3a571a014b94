import keys
import server/scenarios
import ./scenes { admin, with_server }

with scenarios
with Keys, keys.KeyChecks = scenes.test_keys()

test "a kiosk is registered once, and can be moved" {
  with_server(() => {
    expect scenes.place_kiosk("K-1", "T1").status() == 200
    expect scenes.place_kiosk("K-1", "T3").status() == 200
    expect scenes.place_kiosk("k-1", "T1").status() == 404
      and scenes.place_kiosk("K-1", "t1").status() == 400

    kiosks = admin().get("/kiosks")
    expect kiosks.int_at("items.size") == 1 and kiosks.text_at("items.0.terminal") == "T3"
  })
}
