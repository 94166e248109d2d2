test name_releases {
  [0], []                    => "the song as written"
  [2], []                    => "release 2"
  [2, 1], []                 => "releases 1 and 2"
  [3, 2, 1], []              => "releases 1 to 3"
  [4, 2, 1], []              => "releases 1, 2 and 4"
  [11, 9, 8, 7, 6, 4, 3], [] => "releases 3, 4, 6 to 9 and 11"
}

test "another singer's release is named with its singer" {
  others =
    [(1, "Dalia"), (2, "Nour"), (3, "Dalia")].map(((number, name)) => OtherSinger { number, name })
  expect name_releases([2], others) == "Nour's release 2"
  expect name_releases([4], others) == "release 4"
  expect name_releases([3, 2, 1], others) == "Dalia's releases 1 and 3 and Nour's release 2"
}
