import server/scenarios { anonymous }
import ./room { with_server }

with scenarios

test "only an admin adds accounts" {
  with_server(() => {
    new = `{"name":"eve","role":"admin"}`
    expect anonymous().post("/accounts", new).status() == 401
    for (role, status) in [("buyer", 403), ("technician", 403), ("admin", 201)] {
      (_, client) = room.add_account("ann", role)
      expect client.post("/accounts", new).status() == status
    }
  })
}

test "technicians can list the buyers, and buyers can't" {
  with_server(() => {
    (_, buyer) = room.add_account("bo", "buyer")
    (_, technician) = room.add_account("tess", "technician")
    expect technician.get("/buyers").json_at("items") == `[{"id":2,"name":"bo"}]`
    expect buyer.get("/buyers").status() == 403
  })
}

test "only an admin replaces a token, and that ends the last one" {
  with_server(() => {
    (id, tess) = room.add_account("tess", "technician")
    expect tess.post("/accounts/{id}/token", "").status() == 403
    token = room.admin().post("/accounts/{id}/token", "").text_at("token")
    expect tess.get("/buyers").status() == 401
    expect room.with_token("tess", token).get("/buyers").status() == 200
    expect room.admin().post("/accounts/1/token", "").text_at("code") == "token_is_a_setting"
  })
}
