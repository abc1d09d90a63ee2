import server/scenarios
import ./helpers { lock_total, numbers, paths, put_lock, refusal, type_total, with_company }

with scenarios

test "a locked total holds its cells against itself, a wider total and one that crosses it" {
  with_company((_, fay) => {
    _ = lock_total(fay, "Eng/*/Q1", 40)
    before = fay.get("/grid")
    expect type_total(fay, "Eng/*/Q1", 40, before).status() == 200
    for (path, people) in [("Eng/*/Q1", 41), ("*/*/Q1", 39)] {
      refused = type_total(fay, path, people, before)
      expect refusal(refused) == "409 no_room" and refused.int_at("held") == 40
      expect paths(refused, "locks").is_empty() and paths(refused, "locked_totals") == ["Eng/*/Q1"]
    }

    expect fay.get("/grid").body == before.body
    expect numbers(type_total(fay, "*/*/Q1", 130, before)) == [30, 10, 36, 24, 23, 7]
    _ = type_total(fay, "*/Lima/Q1", 69, fay.get("/grid"))
    expect numbers(fay.get("/grid?quarter=Q1")) == [30, 10, 24, 24, 15, 7]
  })
}

test "a refusal names just the locked totals that hold the cells in its way" {
  with_company((ann, fay) => {
    _ = put_lock(ann, "Eng/Lima/Q1", true)
    for (path, people) in [("*/Lima/Q1", 69), ("*/*/Q2", 0), ("Ops/*/*", 40), ("*/Oslo/*", 31)] {
      _ = lock_total(fay, path, people)
    }

    low = type_total(fay, "Eng/*/*", 39, fay.get("/grid"))
    expect low.int_at("held") == 40 and paths(low, "locks") == ["Eng/Lima/Q1"]
    expect paths(low, "locked_totals") == ["*/Oslo/*", "*/Lima/Q1"]

    high = type_total(fay, "Eng/*/*", 41, fay.get("/grid"))
    expect paths(high, "locked_totals") == ["*/Oslo/*", "*/*/Q2", "*/Lima/Q1"]
  })
}
