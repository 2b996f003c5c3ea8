import json
import server/scenarios { TestClient, anonymous }
import ./room { with_server }

with scenarios

test "only an admin adds accounts" {
  with_server(() => {
    new = `{"name":"eve","role":"admin"}`
    expect anonymous().post("/accounts", new).status() == 401
    for (role, status) in [("buyer", 403), ("technician", 403), ("admin", 201)] {
      (_, client) = room.add_account("ann", role)
      expect client.post("/accounts", new).status() == status
    }
  })
}

test "technicians can list the buyers, and buyers can't" {
  with_server(() => {
    (_, buyer) = room.add_account("bo", "buyer")
    (_, technician) = room.add_account("tess", "technician")
    expect technician.get("/buyers").json_at("items") == `[{"id":2,"name":"bo"}]`
    expect buyer.get("/buyers").status() == 403
  })
}

test "only an admin replaces a token, and that ends the last one" {
  with_server(() => {
    (id, tess) = room.add_account("tess", "technician")
    expect tess.post("/accounts/{id}/token", "").status() == 403
    token = room.admin().post("/accounts/{id}/token", "").text_at("token")
    expect tess.get("/buyers").status() == 401
    expect room.with_token("tess", token).get("/buyers").status() == 200
    expect room.admin().post("/accounts/1/token", "").text_at("code") == "token_is_a_setting"
  })
}

test "only an admin lists the accounts, and is shown no token" {
  with_server(() => {
    (_, tess) = room.add_account("Tess", "technician")
    (_, bo) = room.add_account("Bo", "buyer")
    listed = room.admin().get("/accounts")
    expect listed.status() == 200
    expect listed.json_at("items")
      == `[{"id":1,"name":"admin","role":"admin"},{"id":2,"name":"Tess","role":"technician"},`
        + `{"id":3,"name":"Bo","role":"buyer"}]`

    first = room.admin().get("/accounts?limit=2")
    expect first.int_at("items.size") == 2
    expect first.int_at("items.0.id") == 1 and first.int_at("items.1.id") == 2
    second = room.admin().get("/accounts?limit=2&after={first.text_at("next")}")
    expect second.json_at("items") == `[{"id":3,"name":"Bo","role":"buyer"}]`

    expect tess.get("/accounts").status() == 403 and bo.get("/accounts").status() == 403
    expect anonymous().get("/accounts").status() == 401
  })
}

// The admin starts with nothing but their own token, and reads the list a page at a time.
fn listed_ids(name: Str, limit: Int) -> List<Int> {
  var ids = List<Int>(), after = ""
  loop {
    reply = room.admin().get("/accounts?limit={limit}&after={after}")
    expect reply.status() == 200
    page = json.parse(reply.body)
    for account in page.at("items").items() {
      if account.at("name").text() == name { ids.push(account.at("id").int()) }
    }

    after = page.at("next").opt_text() else return ids
  }
}

test "whatever their role, someone who has left can be found by name and shut out" {
  with_server(() => {
    roles = access.Role.all.map(role => role.name)
    var clients = List<TestClient>()
    for role in roles { clients.push(room.add_account("a {role}", role).1) }

    (leaver, limit) = (each(0..roles.size), each(1, 2, 100))
    [id] = listed_ids("a {roles[leaver]}", limit) else panic("they're listed exactly once")
    expect room.admin().post("/accounts/{id}/token", "").status() == 201
    for at, client in clients {
      expect client.get("/styles").status() == if at == leaver { 401 } else { 200 }
    }
  })
}
