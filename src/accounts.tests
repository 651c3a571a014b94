import json
import keys
import tasks
import server/scenarios { Reply, TestClient, anonymous }
import ./scenes { admin, at, bill, fault_body, with_airport, with_server }

with scenarios
with Keys, keys.KeyChecks = scenes.test_keys()

test "only managers hand out tokens, and a replaced or withdrawn token stops working" {
  with_server(() => {
    (amal, omar) = (scenes.add_account("amal", "staff"), scenes.add_account("omar", "contractor"))
    expect amal.get("/kiosks").status() == 200 and anonymous().get("/kiosks").status() == 401
    expect amal.post("/accounts/2/token", "").status() == 403
    expect omar.get("/accounts").status() == 403
    expect admin().get("/accounts").text_at("items.2.role") == "contractor"

    expect admin().post("/accounts/2/token", "").status() == 201
    expect admin().delete("/accounts/3/token").status() == 204
    expect amal.get("/kiosks").status() == 401 and omar.get("/kiosks").status() == 401
  })
}

// Calls `meanwhile` once the request's headers have arrived, and before its body has.
fn post_around(
  client: TestClient,
  path: Str,
  body: Str,
  meanwhile: concurrent fn() -> Reply,
) -> Reply {
  replies = tasks.map_index(2, index => {
    if index == 0 { return client.with_slow_body(600ms).post(path, body) }

    _ = tasks.sleep(200ms)
    meanwhile()
  })

  expect replies[1].status() / 100 == 2
  replies[0]
}

test "a manager whose token is withdrawn can't get another by a request that had already begun" {
  with_server(() => {
    leaver = scenes.add_account("hind", "manager")
    path = "/accounts/2/token"
    expect post_around(leaver, path, `{}`, () => admin().delete(path)).status() == 401
  })
}

// Returns the path of a list that the role may add to, and a body that adds to it.
fn addition_by(role: Role) -> (Text, Text) {
  match role {
    :contractor => ("/invoices", scenes.invoice_body("A", [bill("labor", 1, 200)]))
    :staff => ("/work-orders", scenes.order_body(at(0h), [fault_body("K-1", "printer", "jam")]))
    :manager => ("/terms", json.encode(scenes.usual_terms))
  }
}

// A table can only be written for a caller in one of these roles, so this covers every write.
test "in any role, a write is saved only if its token is still good when the write is made" {
  (role, method, is_own_token) = (each(Role.all), each("DELETE", "POST"), each(true, false))
  with_airport(_ => {
    (client, (path, body)) = (scenes.add_account("hind", role.name), addition_by(role))
    token_path = "/accounts/{if is_own_token { 4 } else { 2 }}/token"
    before = admin().get(path).int_at("items.size")
    reply = post_around(client, path, body, () => admin().call(method, token_path, ""))
    added = admin().get(path).int_at("items.size") - before
    expect (reply.status(), added) == if is_own_token { (401, 0) } else { (201, 1) }
  })
}

fn issue(issuer: TestClient, account_id: Int) -> Reply {
  issuer.post("/accounts/{account_id}/token", "")
}

test "a manager who has left has no token in another manager's name" {
  with_airport(airport => {
    (leaver, stayer) = (scenes.add_account("m", "manager"), scenes.add_account("n", "manager"))
    added = leaver.post("/accounts", `{"name":"o","role":"manager"}`).int_at("id")
    for id in [1, 5, added] { expect issue(leaver, id).status() == 403 }

    expect stayer.get("/accounts").status() == 200 and issue(leaver, 99).status() == 404
    path = "/invoices/{airport.submit("A", [bill("labor", 1, 200)])}/approve"
    expect issue(leaver, 2).status() == 201
    replaced = scenes.with_token("m", issue(leaver, 4).text_at("token"))
    expect replaced.get("/accounts").status() == 200

    expect admin().delete("/accounts/4/token").status() == 204
    expect replaced.post(path, "").status() == 401 and stayer.post(path, "").status() == 200
  })
}

// Returns the id of the account in whose name the client approves the invoice, if it can.
fn approver(client: TestClient, id: Int) -> Int? {
  if client.post("/invoices/{id}/approve", "").status() != 200 { return none }

  admin().get("/invoices/{id}").int_at("decided_by")
}

test "whoever asks for whichever token, only account 1 gets to approve in another's name" {
  (issuer_id, account_id) = (each(0..=5), each(1..=6))
  with_airport(airport => {
    // Each has a stored token and is at its account's id, after ADMIN_TOKEN at 0.
    clients = [
      admin(),
      scenes.with_token("first", issue(admin(), 1).text_at("token")),
      airport.staff,
      airport.contractor,
      scenes.add_account("m", "manager"),
      scenes.add_account("n", "manager"),
      scenes.add_account("p", "contractor"),
    ]
    invoice_id = airport.submit("A", [bill("labor", 1, 200)])
    reply = issue(clients[issuer_id], account_id)

    is_for_manager = account_id is 1 | 4 | 5
    is_allowed =
      issuer_id <= 1 or (issuer_id >= 4 and (account_id == issuer_id or not is_for_manager))
    expect reply.status() == if is_allowed { 201 } else { 403 }
    expect clients[account_id].get("/kiosks").status() == if is_allowed { 401 } else { 200 }

    if is_allowed
        and approver(scenes.with_token("new", reply.text_at("token")), invoice_id) is some(id) {
      expect issuer_id <= 1 or id == issuer_id
    }
  })
}

test "a manager can withdraw another manager's token" {
  with_airport(_ => {
    (first, second) = (scenes.add_account("m", "manager"), scenes.add_account("n", "manager"))
    expect first.delete("/accounts/5/token").status() == 204
      and second.get("/kiosks").status() == 401
    expect first.delete("/accounts/1/token").status() == 204
      and admin().get("/kiosks").status() == 200
  })
}
