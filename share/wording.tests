test in_a_list {
  []              => ""
  ["a"]           => "a"
  ["a", "b"]      => "a and b"
  ["a", "b", "c"] => "a, b and c"
}

test "a song is quoted and its singer isn't, and each name is isolated" {
  expect song_for_singer("Layali", "Dalia") == "“Layali” for Dalia"
  expect song_for_singer("ليالي", "داليا") == "“{isolate("ليالي")}” for {isolate("داليا")}"
}
