import ./samples { book_with_announcement, book_with_streak, mina }

test "a promotion is due, then settled, and unsupported if a win is taken away" {
  expect Academy(book_with_streak()).rank_status(mina) == :promotion_due(11)
  expect Academy(book_with_announcement()).rank_status(mina) == :settled
  expect Academy(book_with_announcement().after(:remove(0))).rank_status(mina) == :unsupported(1)
}
