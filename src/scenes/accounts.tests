// Accounts and their tokens.
import sql
import server/scenarios { anonymous }
import server/test_db
import ../access { Role }
import ../main
import ./setup { admin, is_saved, join, with_rows, with_server }

with scenarios

test "the server doesn't start without an ADMIN_TOKEN of 16 bytes" {
  settings: List<Str> = each([], ["ADMIN_TOKEN=fifteen-bytes-x"])
  scenarios.run(main.main, autostart: false, settings: settings, () => {
    ended = scenarios.run_command("")
    expect ended.exit_code == 2 and ended.stderr.contains("ADMIN_TOKEN")
  })
}

test "only the admin hands out tokens, and a new token ends the last one" {
  with_server(() => {
    ann = join("ann", each(Role.applicant, :faculty, :admissions))
    expect ann.get("/catalog").status() == 200 and anonymous().get("/catalog").status() == 401
    expect ann.post("/accounts", `{"name":"bo","role":"faculty"}`).status() == 403
    expect ann.post("/accounts/2/token", "").status() == 403
    expect admin().post("/accounts/2/token", "").status() == 201
    expect ann.get("/catalog").status() == 401
  })
}

test "the first admin isn't issued a token, since that couldn't end ADMIN_TOKEN" {
  with_server(() => {
    reply = admin().post("/accounts/1/token", "")
    expect reply.status() == 409 and reply.text_at("code") == "set_by_operator"
    expect join("bo", :admin).post("/accounts/1/token", "").status() == 409
  })
}

test "a token that was stored for the first admin is ended, and no writer can store another" {
  store: Sql = "update account set token_hash = sha256('old') where id = 1"
  with_rows([store], migrations: 13, () => {
    expect test_db.rows("select count(token_hash) from account") == [[some("0")]]
    expect not is_saved("update account set token_hash = sha256('new') where id = 1")
  })
}
