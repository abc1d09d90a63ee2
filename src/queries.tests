import json
import server/scenarios { anonymous, served_routes }
import ./helpers {
  add_small_grid, cell_body, logged_in, numbers, refusal, with_company, with_eng_and_ops, with_plan,
  with_server,
}

with scenarios

test "a slip in a query is refused, and changes nothing" {
  with_eng_and_ops((ann, fay) => {
    before = fay.get("/grid")
    replies = [fay, ann, anonymous()].map(
      sender => sender.post("/axes?copy_from=2027-Q4", `{"quarters":["2028-Q1"]}`)
    )
    expect fay.get("/axes").int_at("quarters.size") == 1
    expect replies.map(reply => reply.status()) == [400, 403, 401]
    expect refusal(replies[0]) == "400 unexpected_query"

    for url in ["/grid?departmnt=Eng", "/grid?department=Eng&x=1", "/axes?x=1"] {
      expect refusal(fay.get(url)) == "400 unexpected_query"
    }

    edited = fay.put("/cell?quarter=2028-Q1", cell_body("Eng/Lima/2027-Q4", 31))
    expect refusal(edited) == "400 unexpected_query"
    expect fay.get("/grid?department=").status() == 400
    expect numbers(fay.get("/grid?department=Eng")) == [30, 10]
    expect fay.get("/grid").body == before.body
  })
}

test "a query is refused even if it's empty or the body is bad, but not for accounts or health" {
  with_eng_and_ops((ann, fay) => {
    expect refusal(ann.get("/axes?")) == "400 unexpected_query"
    expect refusal(fay.post("/axes/remove?axis=location&name=Oslo", "")) == "400 unexpected_query"
    expect refusal(ann.put("/cell?quarter=2027-Q4", cell_body("Eng/Lima/*", 31)))
      == "400 unexpected_query"

    expect logged_in("root").get("/planners?x=1").status() == 200
    expect anonymous().get("/healthz?x=1").status() == 200
  })
}

test "the routes for totals judge a query after the body, and refuse it in their own words" {
  with_eng_and_ops((_, fay) => {
    for (path, message, with_bad_body) in [
      ("/total", "name the total in the body", "400 bad_request"),
      ("/total/lock", "name the total in the body", "400 bad_request"),
      ("/lock", "this route takes no query", "400 unexpected_query"),
    ] {
      bare = fay.put("{path}?", good_body("PUT", path) else panic("it's a route of the grid"))
      expect refusal(bare) == "400 unexpected_query" and bare.text_at("message") == message
      expect refusal(fay.put("{path}?x=1", `{}`)) == with_bad_body
    }

    expect numbers(fay.get("/grid?")) == [30, 10, 6, 0]
  })
}

// A body that the route accepts. Those of accounts and health have none, since they ignore a query.
fn good_body(method: Str, path: Str) -> Text? {
  if path.starts_with("/planners") { return none }
  cell = cell_body("Eng/Lima/2027-Q4", 31)
  match "{method} {path}" {
    "POST /join" | "POST /login" | "POST /logout" | "PUT /password" | "GET /healthz" => none
    "GET /grid" | "GET /axes" => ""
    "POST /axes" => `{"quarters":["2028-Q2"]}`
    "POST /axes/remove" => `{"axis":"quarter","name":"2028-Q1"}`
    "PUT /cell" => cell
    "PUT /cells" => `{"cells":[` + cell + "]}"
    "PUT /lock" => cell.replace(`"people":31`, `"locked":true`)
    "PUT /total" => `{"people":50,"seen":{"version":0}}`
    "PUT /total/lock" => `{"people":46,"locked":true}`
    else => panic("give the new route a good body here")
  }
}

test "no route of the grid acts on a request whose query it would ignore" {
  with_eng_and_ops((_, fay) => {
    _ = fay.post("/axes", `{"quarters":["2028-Q1"]}`)
    before = fay.get("/grid")
    (method, path) = served_routes()[each(0..served_routes().size)]
    body = good_body(method, path) else return

    for query in ["x=1", "x", "=Eng", "%zz=1", "copy_from=2027-Q4", "quarter=2027-Q4&people=1"] {
      expect refusal(fay.call(method, "{path}?{query}", body)) == "400 unexpected_query"
      expect anonymous().call(method, "{path}?{query}", body).status() == 401
    }

    expect fay.get("/grid").body == before.body
    expect fay.call(method, path, body).status() == 200
  })
}

test "a total that's named in the query is refused, and isn't taken for the grand total" {
  with_plan((_, fay) => {
    reply = fay.put("/total?department=Sales", `{"people":8,"seen":{"version":0}}`)
    expect numbers(fay.get("/grid")) == [10, 20, 30, 40, 0, 0, 0, 0]
    expect reply.status() == 400 and reply.text_at("error") == "unexpected_query"
  })
}

test "a total's lock that's named in the query is refused, and isn't taken for the grand total's" {
  with_company((_, fay) => {
    before = fay.get("/grid")
    expect refusal(fay.put("/total/lock?quarter=Q1", `{"locked":true,"people":100}`))
      == "400 unexpected_query"
    expect fay.get("/grid").body == before.body
  })
}

// How a client may write an axis and its name, rightly or wrongly.
type Naming = right | escaped | misspelled | capitalized | empty | bare | misspelled_and_empty

fn Naming.key(self, axis: Str) -> Text {
  match self {
    :right | :escaped | :empty | :bare => axis
    :misspelled | :misspelled_and_empty => "{axis}s"
    :capitalized => axis.upper_ascii()
  }
}

fn Naming.value(self, name: Str) -> Text {
  if self is :empty | :bare | :misspelled_and_empty { "" } else { name }
}

fn Naming.in_query(self, axis: Str, name: Str) -> Text {
  match self {
    :escaped => "%{Int(axis[0]).hex(2)}{axis[1..]}={name}"
    :bare => axis
    else => "{@key(axis)}={@value(name)}"
  }
}

test "a view is of just the part that its query names, or else it's refused" (
  namings: [Naming?; 3],
) {
  set_time_limit(120s)
  var fields = List<Text>()
  meant = [("department", "Eng"), ("location", "Oslo"), ("quarter", "2027-Q4")]
  for i, (axis, name) in meant {
    naming = namings[i] else continue
    fields.push(naming.in_query(axis, name))
  }

  with_eng_and_ops((ann, _) => {
    reply = ann.get("/grid?{fields.join("&")}")
    if namings.any(naming => naming is some(:misspelled | :misspelled_and_empty | :capitalized)) {
      expect refusal(reply) == "400 unexpected_query"
    } else if namings.any(naming => naming is some(:empty | :bare)) {
      expect refusal(reply) == "400 bad_request"
    } else {
      for i, (axis, name) in meant {
        expect reply.json_at("seen").contains("\"{axis}\":\"{name}\"") == (namings[i] is not none)
      }
    }
  })
}

test "however a total's names are sent, no cell outside them changes" (
  namings: [Naming?; 3],
  is_in_query: [Bool; 3],
) {
  set_time_limit(120s)
  with_server(() => {
    root = logged_in("root")
    add_small_grid(root)
    meant = [("department", "Eng"), ("location", "Oslo"), ("quarter", "Q1")]
    var url = "/total", body = json.object().put("people", 80)
    for i, (axis, name) in meant {
      naming = namings[i] else continue
      if is_in_query[i] {
        url.add("{if url.has('?') { "&" } else { "?" }}{naming.in_query(axis, name)}")
      } else {
        body = body.put(naming.key(axis), naming.value(name))
      }
    }

    _ = root.put(url, body.object("seen", json.object().put("version", 0)).finish())
    after = root.get("/grid")
    for cell, people in numbers(after) {
      for i, (axis, name) in meant {
        expect people == 0 or namings[i] is none or after.text_at("cells.{cell}.{axis}") == name
      }
    }
  })
}
