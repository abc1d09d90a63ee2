import server/scenarios { anonymous }
import ./helpers { cell_body, numbers, refusal, with_eng_and_ops }

with scenarios

test "a slip in a query is refused, and changes nothing" {
  with_eng_and_ops((ann, fay) => {
    before = fay.get("/grid")
    replies = [fay, ann, anonymous()].map(
      sender => sender.post("/axes?copy_from=2027-Q4", `{"quarters":["2028-Q1"]}`)
    )
    expect fay.get("/axes").int_at("quarters.size") == 1
    expect replies.map(reply => reply.status()) == [400, 403, 401]
    expect refusal(replies[0]) == "400 unexpected_query"

    for url in ["/grid?departmnt=Eng", "/grid?department=Eng&x=1", "/axes?x=1"] {
      expect refusal(fay.get(url)) == "400 unexpected_query"
    }

    edited = fay.put("/cell?quarter=2028-Q1", cell_body("Eng/Lima/2027-Q4", 31))
    expect refusal(edited) == "400 unexpected_query"
    expect fay.get("/grid?department=").status() == 400
    expect numbers(fay.get("/grid?department=Eng")) == [30, 10]
    expect fay.get("/grid").body == before.body
  })
}
