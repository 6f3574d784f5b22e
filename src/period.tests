import ./samples { between }

test "windows have the given length, except for the last" {
  expect between(0, 2500).windows(1s)
    == [between(0, 1000), between(1000, 2000), between(2000, 2500)]
  expect between(0, 1000).windows(1s) == [between(0, 1000)]
  expect between(5, 5).windows(1s) == []
}

test "joining two periods fills the gap between them" {
  expect between(7, 9).joined_with(between(1, 2)) == between(1, 9)
}
