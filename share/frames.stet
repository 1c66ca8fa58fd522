// Frame rates, and how a number of frames is written as a time.

// A rate is `frames` in every `seconds`. The NTSC rates aren't whole numbers, and rounding 23.976
// to 24 would put the music a frame out in under a minute.
pub table FrameRate | label: Str | frames: Int | seconds: Int {
  fps_23_976        | "23.976"   | 24_000      | 1001
  fps_24            | "24"       | 24          | 1
  fps_25            | "25"       | 25          | 1
  fps_29_97         | "29.97"    | 30_000      | 1001
  fps_30            | "30"       | 30          | 1
  fps_48            | "48"       | 48          | 1
  fps_50            | "50"       | 50          | 1
  fps_60            | "60"       | 60          | 1
}
