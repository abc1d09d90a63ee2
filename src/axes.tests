import json
import server/scenarios { anonymous, kill, start }
import ./helpers { logged_in, with_server }

with scenarios

test "names are added once, kept in order and survive a crash" {
  with_server(() => {
    root = logged_in("root")
    expect root.post("/axes", `{"departments":["Sales","Eng","Eng"]}`).status() == 200
    kill()
    start([])
    expect root.post("/axes", `{"departments":["Eng"],"quarters":["Q1"]}`).body
      == `{"departments":["Eng","Sales"],"locations":[],"quarters":["Q1"]}`
  })
}

test "a stranger, a blank name and an axis that's too long are refused" {
  with_server(() => {
    root = logged_in("root")
    expect anonymous().post("/axes", `{"departments":["Eng"]}`).status() == 401
    expect root.post("/axes", `{"departments":[" "]}`).status() == 400

    most = json.object().put("locations", List.filled_by(2_000, i => "site {i}")).finish()
    expect root.post("/axes", most).status() == 200
    expect root.post("/axes", `{"locations":["one more"]}`).text_at("error") == "grid_too_large"
  })
}
