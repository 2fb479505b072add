test "a right vote scores for the voter, and a wrong one for the inventor" {
  // Mark 6 is the one that seat 1 left in the second winter.
  right = Belief { about: 6, voter: 0, teller: 1 }
  wrong = Belief { about: 6, voter: 2, teller: 4 }
  expect tally([right, wrong])
    == [Score { truths: 1 }, Score {}, Score {}, Score {}, Score { fooled: 1 }]
}

test "equal scores share a place" {
  scores = [Score { truths: 2 }, Score {}, Score { truths: 1, fooled: 1 }, Score { fooled: 3 }]
  expect scores.map(score => score.place_among(scores)) == [2, 4, 2, 1]
}
