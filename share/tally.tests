test "a ballot with no nights adds a head and nothing else" {
  votes = [
    Vote { choice: 2, nights: 9 },
    Vote { choice: 0, nights: 0 },
    Vote { choice: 2, nights: 4 },
  ]
  expect count(3, votes).map(total => (total.nights, total.heads)) == [(0, 1), (0, 0), (13, 2)]
}

expect leaders([3, 9, 4]) == [1]
expect leaders([9, 3, 9]) == [0, 2]
expect leaders([0, 0]).is_empty()
expect percent(1, 3) == 33 and percent(2, 3) == 67 and percent(1, 8) == 13 and percent(0, 0) == 0
