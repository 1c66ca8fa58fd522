fn described(text: Str) -> List<Text> { read_shots(text, 2).map(it => "{it.name}={it.length}") }

expect described("Hall, wide\t188\r\n\n  97 \nTake 2, 62")
  == ["Hall, wide=188", "Shot 4=97", "Take 2=62"]

test "a line with no usable length is refused by its number" {
  line = each("Hall", "Hall 0", "Hall -5", "Hall 1,200", "Hall 12.5", "Hall 100001")
  expect described("10\n\n{line}") fails e and e.message.starts_with("Line 3 ")
}

test "a spreadsheet's row is refused if its length is missing or has a space in it" {
  row = each("Shot 12\t", "12\t", "Hall\t1 200")
  expect described("10\n{row}") fails e and e.message.starts_with("Line 2 ")
}
