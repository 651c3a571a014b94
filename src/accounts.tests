import keys
import tasks
import server/scenarios { Reply, TestClient }
import ./scenes { admin, with_server }

with scenarios
with Keys, keys.KeyChecks = scenes.test_keys()

// Calls `meanwhile` once the request's headers have arrived, and before its body has.
fn post_around(
  client: TestClient,
  path: Str,
  body: Str,
  meanwhile: concurrent fn() -> Reply,
) -> Reply {
  replies = tasks.map_index(2, index => {
    if index == 0 { return client.with_slow_body(600ms).post(path, body) }

    _ = tasks.sleep(200ms)
    meanwhile()
  })

  expect replies[1].status() / 100 == 2
  replies[0]
}

test "a manager whose token is withdrawn can't get another by a request that had already begun" {
  with_server(() => {
    leaver = scenes.add_account("hind", "manager")
    path = "/accounts/2/token"
    expect post_around(leaver, path, `{}`, () => admin().delete(path)).status() == 401
  })
}
