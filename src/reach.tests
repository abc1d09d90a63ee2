import server/scenarios
import ./cell { max_people }
import ./helpers {
  lock_total, numbers, paths, put_lock, refusal, type_cell, type_cells, type_total, with_company,
}

with scenarios

test "beneath locked totals, the rest makes up the difference in the same change" {
  with_company((_, fay) => {
    for path in ["*/*/*", "*/*/Q1"] { _ = lock_total(fay, path, 100) }
    reply = type_total(fay, "Eng/*/Q1", 52, fay.get("/grid"))
    expect numbers(reply) == [39, 13, 19, 13, 12, 4] and reply.int_at("seen.version") == 10
    for field in ["seen", "cells", "totals"] {
      expect reply.json_at(field) == fay.get("/grid?quarter=Q1").json_at(field)
    }

    for i in 0..6 {
      expect reply.text_at("cells.{i}.origin.kind") == "spread"
      expect reply.json_at("cells.{i}.origin.total")
        == `{"department":"Eng","quarter":"Q1","people":52}`
    }

    expect numbers(type_total(fay, "Eng/*/Q1", 30, fay.get("/grid"))) == [23, 7, 28, 19, 17, 6]
    blank = fay.get("/grid?quarter=Q2")
    for i in 0..6 { expect blank.text_at("cells.{i}.origin.kind") == "blank" }
  })
}

test "the rest is spread around locked totals and unseen edits, or else its refusal names them" {
  with_company((ann, fay) => {
    _ = lock_total(fay, "*/*/Q1", 100)
    _ = lock_total(fay, "Sales/*/Q1", 20)
    view = fay.get("/grid")
    expect type_cell(ann, "Ops/Lima/Q1", 24).status() == 200
    before = fay.get("/grid")

    refused = type_total(fay, "Eng/*/Q1", 57, view)
    expect refusal(refused) == "409 no_room" and refused.int_at("held") == 44
    expect paths(refused, "unseen_edits") == ["Ops/Lima/Q1"]
    expect paths(refused, "locked_totals") == ["*/*/Q1", "Sales/*/Q1"]
    expect fay.get("/grid").body == before.body

    reply = type_total(fay, "Eng/*/Q1", 52, view)
    expect numbers(reply) == [39, 13, 24, 4, 15, 5]
    expect paths(reply, "unseen_edits") == ["Ops/Lima/Q1"]
  })
}

test "a total can't change if the rest is empty, and a locked total that crosses it isn't above" {
  with_company((_, fay) => {
    _ = lock_total(fay, "*/*/Q1", 100)
    _ = lock_total(fay, "Eng/*/*", 40)
    for people in [41, 39] {
      refused = type_total(fay, "Eng/*/Q1", people, fay.get("/grid"))
      expect refusal(refused) == "409 no_room" and refused.int_at("held") == 0
      expect paths(refused, "locked_totals") == ["Eng/*/*", "*/*/Q1"]
    }

    expect numbers(type_total(fay, "Ops/*/*", 45, fay.get("/grid"))) == [24, 3, 16, 2]
    expect numbers(fay.get("/grid?quarter=Q1")) == [30, 10, 24, 16, 15, 5]
  })
}

test "the typed total's own cells are judged first" {
  with_company((ann, fay) => {
    _ = lock_total(fay, "*/*/Q1", 100)
    for path in ["Eng/Lima/Q1", "Eng/Oslo/Q1", "Ops/Lima/Q1"] { _ = put_lock(ann, path, true) }
    refused = type_total(fay, "Eng/*/Q1", 101, fay.get("/grid"))
    expect refused.int_at("held") == 40 and paths(refused, "locked_totals").is_empty()
    expect paths(refused, "locks") == ["Eng/Lima/Q1", "Eng/Oslo/Q1"]
  })
}

test "the rest holds a locked cell, a list's unseen edits, and edits outside of the sender's view" {
  with_company((ann, fay) => {
    narrow = fay.get("/grid?department=Ops")
    wide = lock_total(fay, "*/*/Q1", 100)
    expect type_total(fay, "Ops/*/Q1", 44, narrow).int_at("held") == 60

    _ = type_cells(ann, [("Sales/Oslo/Q1", 6), ("Ops/Oslo/Q1", 16), ("Eng/Oslo/Q1", 9)])
    _ = put_lock(ann, "Eng/Lima/Q1", true)
    reply = type_total(fay, "Ops/*/Q1", 44, wide)
    expect numbers(reply) == [30, 9, 28, 16, 11, 6]
    expect paths(reply, "unseen_edits") == ["Eng/Oslo/Q1", "Ops/Oslo/Q1", "Sales/Oslo/Q1"]
  })
}

test "beneath a locked total, an existing value changes nothing, and its reply shows the rest" {
  with_company((_, fay) => {
    before = lock_total(fay, "*/*/Q1", 100)
    expect type_total(fay, "Eng/*/Q1", 40, before).json_at("seen") == before.json_at("seen")
  })
}

test "neither spread shares out more than a billion people" {
  with_company((ann, fay) => {
    _ = type_cell(ann, "Ops/Lima/Q1", max_people)
    before = lock_total(fay, "*/*/Q1", max_people + 76)
    for people in [75, Int.max_value()] {
      expect refusal(type_total(fay, "Eng/*/Q1", people, before)) == "400 too_many_people"
    }

    expect numbers(type_total(fay, "Eng/*/Q1", 76, before))[2..].sum() == max_people
  })
}
