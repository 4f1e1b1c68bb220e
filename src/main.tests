// These tests run the real server beside an empty database, on a simulated network and clock.
import json
import keys { FakeKeys }
import server/db { Schema }
import server/scenarios { TestClient, anonymous, as_user }
import server/test_db

with scenarios

const admin_token: Str = "the admin's token for tests"

// The test database accepts any client, so its password is empty.
with Keys, KeyChecks =
  FakeKeys.with_keys([("DATABASE_URL", "".bytes), ("ADMIN_TOKEN", admin_token.bytes)])

fn with_server(scene: fn()) { test_db.run(main, database.Migrations.steps, scene) }

fn with_token(name: Str, token: Str) -> TestClient {
  as_user(name).with_header("authorization", "Bearer {token}")
}

fn admin() -> TestClient { with_token("admin", admin_token) }

fn add_account(name: Str, role: Role) -> Int {
  admin().post("/accounts", json.object().put("name", name).put("role", role).finish()).int_at("id")
}

fn sign_in(name: Str, id: Int) -> TestClient {
  with_token(name, admin().post("/accounts/{id}/token", "").text_at("token"))
}

fn join(name: Str, role: Role) -> TestClient { sign_in(name, add_account(name, role)) }

test "only the admin hands out tokens, and a new token ends the last one" {
  with_server(() => {
    ann = join("ann", each(Role.applicant, :faculty, :admissions))
    expect ann.get("/catalog").status() == 200 and anonymous().get("/catalog").status() == 401
    expect ann.post("/accounts", `{"name":"bo","role":"faculty"}`).status() == 403
    expect ann.post("/accounts/2/token", "").status() == 403
    expect admin().post("/accounts/2/token", "").status() == 201
    expect ann.get("/catalog").status() == 401
  })
}

test "a catalog course is added, and then changed under any spelling of its code" {
  with_server(() => {
    office = join("office", :admissions)
    expect office.put("/catalog/MATH101", `{"title":"Calculus","credits":3}`).status() == 204
    expect office.put("/catalog/math-101", `{"title":"Calculus I","credits":4.5}`).status() == 204
    expect office.put("/catalog/MATH101", `{"title":"Calculus","credits":0}`).status() == 400
    expect office.get("/catalog").json_at("items")
      == `[{"code":"MATH101","title":"Calculus I","credits":4.50}]`
  })
}

test "only admissions change the catalog" {
  with_server(() => {
    for role in [Role.applicant, :faculty, :admin] {
      expect join("ann", role).put("/catalog/U1", `{"title":"Art","credits":3}`).status() == 403
    }
  })
}
