fn read_whole(left: Int, right: Int, cue: Cue) -> Reading {
  read(i128(left) * one, i128(right) * one, cue)
}

test "pairs that can only be prices" {
  (deposit, rent) = each((1000, 65), (100, 30), (0, 40), (200, 200), (2000, 13), (3000, 10))
  expect read_whole(deposit, rent, each(:nothing, :floors, :date)) == :prices
}

test "pairs that could be something else" {
  (left, right) = each((3, 5), (30, 30), (50, 35), (100, 100), (101, 1203), (2018, 5), (112, 84))
  expect read_whole(left, right, :nothing) == :unclear
  expect read_whole(left, right, :prices) == :prices
}

test "a cue settles only a pair that fits it" {
  expect read_whole(3, 5, :floors) == :floors(3, 5)
  expect read_whole(7, 5, :floors) == :unclear
  expect read_whole(2, 29, :date) == :date(2, 29)
  expect read_whole(2, 30, :date) == :unclear
}
