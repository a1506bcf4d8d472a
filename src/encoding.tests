test "UTF-8 and UTF-16 are decoded, and nothing is guessed" {
  expect decode("\u{feff}é\r\n\r") == "é\n\n"
  expect decode([0xff, 0xfe, 0xe9, 0, 0x3d, 0xd8, 0, 0xde]) == "é😀"
  expect decode([0xfe, 0xff, 0, 0xe9]) == "é"
  expect decode([0xe9]) is none
  expect decode([0xff, 0xfe, 0xe9]) is none
  expect decode([0xff, 0xfe, 0x3d, 0xd8]) is none
}
