import ../../share/typing { read_notes }

test "a quarter tone sounds halfway between two piano keys" {
  hertz = read_notes("A3 A4 Bb4 Bd4 B4 C4").map(it => frequency(it.pitch).to_fixed(1))
  expect hertz == ["220.0", "440.0", "466.2", "479.8", "493.9", "261.6"]
}
