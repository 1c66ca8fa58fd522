import codec
import ../../share/beats { slowing }
import ../../share/plan { mark, Plan, sample, stairs }
import ../../share/shots { shot }
import ../../share/timing_model { Sketch }
import ./readings { read_marks }

fn number(value: Int) -> Text {
  var bytes = List<u8>()
  put_number(edit bytes, value)
  codec.hex(bytes)
}

// These are the standard's own examples.
expect [0, 0x7f, 0x80, 0x4000, max_wait].map(number) == ["00", "7f", "8100", "818000", "ffffff7f"]

test "the file has the tempo, the meter and the moments from the first beat on" {
  // The slam is at frame 72, one beat in, and the gasp is a beat and a half later.
  file = tempo_map(:fps_24, Cue { start: 60, beats_per_bar: 3 }, read_marks(sample(), []))
  expected = [
    "4d546864 00000006 0000 0001 03c0",
    "4d54726b 00000025",
    "00 ff5103 07a120",
    "00 ff5804 03021808",
    "8740 ff0604 736c616d",
    "8b20 ff0604 67617370",
    "00 ff2f00",
  ]

  expect codec.hex(file) == expected.join("").replace(" ", "")
}

// Reads a file's events back, as a sequencer would.
fn events_in(file: [u8]) -> List<Timed> {
  var events = List<Timed>(), at = 22, pulse = 0
  while at < file.size {
    var wait = 0
    loop {
      wait = wait * 128 + Int(file[at] & 0x7f)
      at += 1
      if file[at - 1] < 0x80 { break }
    }

    pulse += wait
    event = Event.all.first_where(it => it.code == file[at + 1]) else panic("an unknown event")
    size = Int(file[at + 2])
    events.push(Timed { pulse, event, content: file[at + 3..at + 3 + size] })
    at += 3 + size
  }

  events
}

fn Timed.microseconds(self) -> Int { Int(concat([[0], @content]).be32(0) else 0) }

fn listed(cue: Cue) -> List<Text> {
  events_in(tempo_map(:fps_24, cue, read_marks(stairs(cue), []))).map(it => {
    what = match it.event {
      :tempo => "{it.microseconds()}"
      :marker => it.content.utf8_lossy()
      else => Text(it.event.name)
    }

    "{(F64(it.pulse) / 960.0).to_fixed(3)} {what}"
  })
}

test "the file has each tempo at its beat, and each marker at its time, even after the end" {
  expect listed(Cue { ..slowing(), last_beat: each(none, some(11)) }) == [
    "0.000 500000",
    "0.000 meter",
    "4.000 Key",
    "8.000 625000",
    "11.000 Slam",
    "15.000 Bulb",
    "15.000 end_of_track",
  ]
}

test "a change and an end that come after the last moment are in the file, however late" {
  cue = Cue { changes: [beats.TempoChange { beat: 9_999_999, tempo: 20 }], last_beat: 10_000_000 }
  expect listed(cue).filter(line => not line.contains("text"))[5..]
    == ["9999999.000 3000000", "10000000.000 end_of_track"]
}

test "a sequencer that plays the file reaches a marker within a pulse of its frame" (
  rate: FrameRate,
  sketch: Sketch,
  frame: u16,
) {
  cue = sketch.cue()
  marked = max(frame % 5000, cue.start)
  plan = Plan { rate, shots: [shot("hall", 5000)], marks: [mark("slam", "hall", marked)], cue }
  var seconds = 0.0, per_pulse = 0.0, pulse = 0, reached: F64? = none
  for timed in events_in(tempo_map(rate, cue, read_marks(plan, []))) {
    seconds += F64(timed.pulse - pulse) * per_pulse
    pulse = timed.pulse
    if timed.event == :tempo { per_pulse = F64(timed.microseconds()) / 960.0e6 }
    if timed.event == :marker { reached = seconds }
  }

  // At the slowest tempo, a pulse is 1/320 of a second.
  expected = F64((marked - cue.start) * rate.seconds) / F64(rate.frames)
  expect reached is some(time) and (time - expected).abs() < 1.0 / 320.0
}
