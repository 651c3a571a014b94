// Steps that the tests share. A scene runs the real server beside an empty database, on a simulated
// network and clock.
import json
import keys { FakeKeys }
import server/db { Schema }
import server/scenarios { Reply, TestClient, as_user }
import server/test_db
import ./database
import ./main
import ./terms { Terms }

const admin_token: Str = "the admin's token for tests"

// The test database accepts any client, so its password is empty.
pub fn test_keys() -> FakeKeys {
  FakeKeys.with_keys([("DATABASE_URL", "".bytes), ("ADMIN_TOKEN", admin_token.bytes)])
}

pub fn with_server(scene: fn()) { test_db.run(main.main, database.Migrations.steps, scene) }

fn with_token(name: Str, token: Str) -> TestClient {
  as_user(name).with_header("authorization", "Bearer {token}")
}

pub fn admin() -> TestClient { with_token("admin", admin_token) }

pub fn add_account(name: Str, role: Str) -> TestClient {
  body = json.object().text("name", name).text("role", role).finish()
  id = admin().post("/accounts", body).int_at("id")
  with_token(name, admin().post("/accounts/{id}/token", "").text_at("token"))
}

pub fn place_kiosk(code: Str, terminal: Str) -> Reply {
  admin().put("/kiosks/{code}", json.object().text("terminal", terminal).finish())
}

pub const usual_terms = Terms {
  call_out_fee: 150,
  printer_labor: 200,
  scanner_labor: 250,
  screen_labor: 300,
  repair_hours: 4,
  guarantee_days: 30,
  delay_credit_per_hour: 10,
}

pub fn set_terms(new: Terms) -> Reply { admin().post("/terms", json.encode(new)) }
