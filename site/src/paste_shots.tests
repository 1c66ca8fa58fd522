fn described(text: Str) -> List<Text> { read_shots(text, 2).map(it => "{it.name}={it.length}") }

expect described("Hall, wide\t188\r\n\n  97 \nTake 2, 62")
  == ["Hall, wide=188", "Shot 4=97", "Take 2=62"]

test "a line with no usable length is refused by its number" {
  line = each("Hall", "Hall 0", "Hall -5", "Hall 1,200", "Hall 12.5", "Hall 100001")
  expect described("10\n\n{line}") fails e and e.message.starts_with("Line 3 ")
}

test "a spreadsheet's row is refused if its length is missing or has a space in it" {
  row = each("Shot 12\t", "12\t", "Hall\t1 200")
  expect described("10\n{row}") fails e and e.message.starts_with("Line 2 ")
}

table Cell | text: Str  | frames: Int? {
  blank    | ""         | none
  word     | "Hall"     | none
  numbered | "Shot 12"  | none
  number   | "48"       | 48
  padded   | " 1200 "   | 1200
  grouped  | "1 200"    | none
  timecode | "00:00:02" | none
}

type Cells = List<Cell> where 1 <= it.size <= 4

test "a spreadsheet's row takes its length from all of its last cell, and from no other" (
  earlier: Cells,
  last: Cell,
) {
  row = (earlier + [last]).map(cell => cell.text).join("\t")
  expect read_line(row, "Shot 1").map(footage => Int(footage.length)) == last.frames
}
