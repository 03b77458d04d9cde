import ./visit { Outcome, last_answer, outcome, visitor_in }

test "a keepsake that hasn't come gives nothing away, and leads nowhere" {
  visitor = visitor_in(:hall, century: 0)
  for line in ["examine helmet", "ask helmet", "hear helmet", "ask thimble", "ages thimble"] {
    expect outcome(visitor, line)
      == Outcome { answer: "No such thing has come here.", room: :hall, seed: :ox }
  }

  ages = outcome(visitor, "ages helmet")
  expect ages.answer.starts_with("Year 300, the soldiers:") and ages.room == :hall
}

test "a people who haven't come give nothing away" {
  line = each("ask soldiers", "hear soldiers", "ages nuns")
  expect last_answer(["year 200", line]) == "No such people have come here."
}
