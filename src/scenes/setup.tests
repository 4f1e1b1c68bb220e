// The tests in this folder run the real server beside a database of its own, on a simulated network
// and clock. This file starts it, and gives it accounts.
import json
import sql
import server/db { Schema }
import server/scenarios { TestClient, as_user }
import server/test_db
import ../access { Role }
import ../database { Migrations }
import ../main

const admin_token: Str = "sixteen-bytes-xx"  // The shortest that's allowed.

pub fn with_server(scene: fn()) { with_rows([], scene) }

// Stores the rows before the server starts. To store them as an earlier build did, give the number
// of migrations that it had, and the server runs the rest.
pub fn with_rows(rows: [Sql], migrations: Int = Migrations.steps.size, scene: fn()) {
  settings: [Str] = ["ADMIN_TOKEN={admin_token}"]
  test_db.run(main.main, Migrations.steps[..migrations], settings: settings, inserts: rows, scene)
}

// Writes to the database as a route without any checks would, and returns whether that was saved.
pub fn is_saved(statement: sql.Statement) -> Bool {
  with db.Pool = db.new_pool(), db.Db = test_db.of_scene() {
    db.read_committed(tx => tx.execute(statement)) catch _ { return false }
  }

  true
}

fn with_token(name: Str, token: Str) -> TestClient {
  as_user(name).with_header("authorization", "Bearer {token}")
}

pub fn admin() -> TestClient { with_token("admin", admin_token) }

pub fn add_account(name: Str, role: Role) -> Int {
  admin().post("/accounts", json.object().put("name", name).put("role", role).finish()).int_at("id")
}

pub fn sign_in(name: Str, id: Int) -> TestClient {
  with_token(name, admin().post("/accounts/{id}/token", "").text_at("token"))
}

pub fn join(name: Str, role: Role) -> TestClient { sign_in(name, add_account(name, role)) }
