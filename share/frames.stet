// Frame rates, and how a number of frames is written, in words or as a time.

// A rate is `frames` in every `seconds`. The NTSC rates aren't whole numbers, and rounding 23.976
// to 24 would put the music a frame out in under a minute.
pub table FrameRate | label: Str | frames: Int | seconds: Int {
  fps_23_976        | "23.976"   | 24_000      | 1001
  fps_24            | "24"       | 24          | 1
  fps_25            | "25"       | 25          | 1
  fps_29_97         | "29.97"    | 30_000      | 1001
  fps_30            | "30"       | 30          | 1
  fps_48            | "48"       | 48          | 1
  fps_50            | "50"       | 50          | 1
  fps_60            | "60"       | 60          | 1
}

// The frames in one second of timecode, which is 24 for 23.976.
pub fn FrameRate.base(self) -> Int { @frames.ceil_div(@seconds) }

// Writes hours, minutes, seconds and frames. No frame numbers are dropped.
pub fn FrameRate.timecode(self, frame: Int) -> Text {
  seconds = frame.abs() / @base()
  parts = [seconds / 3600, seconds / 60 % 60, seconds % 60, frame.abs() % @base()]
  sign = if frame < 0 { "−" } else { "" }
  "{sign}{parts.map(part => part.zero_pad(2)).join(":")}"
}

pub fn frames_text(count: Int) -> Text { count.with_noun("frame", "frames") }

// The timing's claims take these numbers on trust, so each is compared with the label that's shown.
test "each rate is as fast as its label says" {
  rate = each(FrameRate.all)
  labeled = rate.label.to_float() else panic("a label is a number")
  expect (F64(rate.frames) / F64(rate.seconds) - labeled).abs() < 0.0001
  expect rate.name == "fps_{rate.label.replace(".", "_")}"
}

expect FrameRate.fps_24.timecode(23) == "00:00:00:23"
expect FrameRate.fps_23_976.timecode(1465) == "00:01:01:01"
expect FrameRate.fps_25.timecode(90_026) == "01:00:01:01"
expect FrameRate.fps_24.timecode(-30) == "−00:00:01:06"
