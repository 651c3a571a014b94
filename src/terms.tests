import keys
import server/scenarios
import ./scenes { admin, set_terms, usual_terms, with_server }

with scenarios
with Keys, keys.KeyChecks = scenes.test_keys()

test "the first terms cover the past, and later ones start when they're set" {
  with_server(() => {
    expect set_terms(usual_terms).text_at("since").starts_with("2000-01-01")
    expect set_terms(Terms { ..usual_terms, call_out_fee: 175.5 }).status() == 201

    history = admin().get("/terms")
    expect history.json_at("items.0.terms.call_out_fee") == "150.00"
    expect history.json_at("items.1.terms.call_out_fee") == "175.50"
    expect history.text_at("items.1.since").starts_with("2027-03-01")
  })
}

test "a price can't be negative, huge or finer than a fils" {
  with_server(() => {
    for fee in ["-1", "1000000.01", "1.005"] {
      expect admin().post("/terms", json.encode(usual_terms).replace("150.00", fee)).status() == 400
    }
  })
}
