import ./samples { decisions_of, handicap_at, jun, mina, regrade_at, seoyeon }

test "decisions go by time, with a minute's regrades first, however they're entered" {
  ordered = [
    handicap_at("14:59", seoyeon, jun, 0),
    regrade_at("15:00", mina, "15k"),
    regrade_at("15:00", seoyeon, "18k"),
    handicap_at("15:00", jun, mina, 2),
    handicap_at("15:00", mina, seoyeon, 2),
    regrade_at("15:01", mina, "15k"),
  ]

  cut = each(0..6)
  rotated = ordered[cut..] + ordered[..cut]
  expect decisions_of(each(rotated, rotated.reversed())).entries == ordered
}

test "a pupil has one regrade in a minute, and a pair one handicap, whichever way round" {
  recorded = [regrade_at("15:00", mina, "15k"), handicap_at("15:00", jun, mina, 2)]
  var decisions = decisions_of(recorded)
  second = each(
    regrade_at("15:00", mina, "15k"),
    regrade_at("15:00", mina, "3d"),
    handicap_at("15:00", jun, mina, 5),
    handicap_at("15:00", mina, jun, 1),
  )

  expect decisions.add(second) fails AlreadyDecided { .. }
  expect decisions.entries == recorded
}
