import server/scenarios { anonymous }
import ./scenes { add_account, admin, place_kiosk, with_server }

with scenarios
with Keys, KeyChecks = scenes.test_keys()

test "only managers hand out tokens, and a replaced or withdrawn token stops working" {
  with_server(() => {
    (amal, omar) = (add_account("amal", "staff"), add_account("omar", "contractor"))
    expect amal.get("/kiosks").status() == 200 and anonymous().get("/kiosks").status() == 401
    expect amal.post("/accounts/2/token", "").status() == 403
    expect omar.get("/accounts").status() == 403
    expect admin().get("/accounts").text_at("items.2.role") == "contractor"

    expect admin().post("/accounts/2/token", "").status() == 201
    expect admin().delete("/accounts/3/token").status() == 204
    expect amal.get("/kiosks").status() == 401 and omar.get("/kiosks").status() == 401
  })
}

test "a kiosk is registered once, and can be moved" {
  with_server(() => {
    expect place_kiosk("K-1", "T1").status() == 200
    expect place_kiosk("K-1", "T3").status() == 200
    expect place_kiosk("k-1", "T1").status() == 404 and place_kiosk("K-1", "t1").status() == 400

    kiosks = admin().get("/kiosks")
    expect kiosks.int_at("items.size") == 1 and kiosks.text_at("items.0.terminal") == "T3"
  })
}
