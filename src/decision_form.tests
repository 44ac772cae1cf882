import ./form { Field }
import ./samples { book_with, handicap_at, jun, lesson_time, mina, regrade_at, seoyeon }

fn regrade(pupil: Str, rank: Str) -> DecisionForm {
  DecisionForm(lesson_time("15:00"), :regrade(TypedRegrade { pupil, rank }))
}

fn handicap(taker: Str, giver: Str, step: Str) -> DecisionForm {
  DecisionForm(lesson_time("15:00"), :handicap(TypedHandicap { taker, giver, step }))
}

fn checked(form: DecisionForm) -> Change { form.to_change(book_with([]), lesson_time("15:00")) }

test "pupils are named as on a slip, and the time can be now or earlier" {
  expect checked(regrade("서", "15급")) == :decide(regrade_at("15:00", seoyeon, "15k"))
  expect checked(DecisionForm { ..handicap("j", "MINA", "0"), clock: "905", reason: " 겨울 캠프 " })
    == :decide(Decision { ..handicap_at("09:05", jun, mina, 0), reason: "겨울 캠프" })
}

test "each mistake is blamed on its own field" {
  (form, field) = each(
    (DecisionForm { ..regrade("Mina", "15k"), date: "2027-01-05" }, Field.from_date),
    (DecisionForm { ..regrade("Mina", "15k"), clock: "15:01" }, Field.from_clock),
    (regrade("", "15k"), Field.regraded),
    (regrade("Min", "15k"), Field.regraded),
    (regrade("Mina", "31k"), Field.new_rank),
    (handicap("Nobody", "Mina", "2"), Field.taker),
    (handicap("Jun", "j", "2"), Field.giver),
    (handicap("Jun", "Mina", ""), Field.step),
    (handicap("Jun", "Mina", "-1"), Field.step),
    (handicap("Jun", "Mina", "10"), Field.step),
  )

  _ = checked(form) catch Problem(problem) {
    expect problem.field == field
    return
  }

  panic("the decision was accepted")
}

test "opening a decision to correct it changes nothing" {
  decision = if each(false, true) {
    regrade_at("09:05", seoyeon, rank_text(each(0..=38)))
  } else {
    Decision { ..handicap_at("09:05", jun, mina, each(0..=9)), reason: "겨울 캠프" }
  }

  book = book_with([]).after(:decide(decision))
  expect DecisionForm.to_correct(book, 0).to_change(book, lesson_time("15:00"))
    == :correct_decision(0, decision)
}
