import codec
import ../../share/plan { sample }
import ./readings { read_marks }

fn number(value: Int) -> Text {
  var bytes = List<u8>()
  put_number(edit bytes, value)
  codec.hex(bytes)
}

// These are the standard's own examples.
expect [0, 0x7f, 0x80, 0x4000, max_wait].map(number) == ["00", "7f", "8100", "818000", "ffffff7f"]

test "the file has the tempo, the meter and the moments from the first beat on" {
  // The slam is at frame 72, one beat in, and the gasp is a beat and a half later.
  file = tempo_map(:fps_24, Cue { start: 60, beats_per_bar: 3 }, read_marks(sample(), []))
  expected = [
    "4d546864 00000006 0000 0001 03c0",
    "4d54726b 00000025",
    "00 ff5103 07a120",
    "00 ff5804 03021808",
    "8740 ff0604 736c616d",
    "8b20 ff0604 67617370",
    "00 ff2f00",
  ]

  expect codec.hex(file) == expected.join("").replace(" ", "")
}
