test name_releases {
  [0]                    => "the song as written"
  [2]                    => "release 2"
  [2, 1]                 => "releases 1 and 2"
  [3, 2, 1]              => "releases 1 to 3"
  [4, 2, 1]              => "releases 1, 2 and 4"
  [11, 9, 8, 7, 6, 4, 3] => "releases 3, 4, 6 to 9 and 11"
}
