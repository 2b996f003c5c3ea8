import server/scenarios { anonymous }
import ./room { with_server }

with scenarios

test "only an admin adds accounts" {
  with_server(() => {
    new = `{"name":"eve","role":"admin"}`
    expect anonymous().post("/accounts", new).status() == 401
    for (role, status) in [("buyer", 403), ("technician", 403), ("admin", 201)] {
      (_, client) = room.add_account("ann", role)
      expect client.post("/accounts", new).status() == status
    }
  })
}
