import ../../share/beats { Cue, slowing }
import ../../share/plan { sample }
import ../../share/timing_model { count_out, Sketch }

test "each beat and moment sounds once, however the scene is split into batches" {
  heard = [0, 24, 48].flat_map(first => sounds_in(sample(), Viewport { first, length: 24 }))
  expect heard.map(((frame, sound)) => "{frame.to_fixed(0)} {sound.name}") == [
    "0 downbeat", "12 beat", "24 moment", "24 beat", "36 beat", "49 moment", "48 downbeat",
    "60 beat",
  ]
}

fn clicks(cue: Cue, batches: Size) -> List<F64> {
  plan = Plan { rate: :fps_24, cue }
  List
    .filled_by(batches, i => Viewport { first: cue.start + i * batch, length: batch })
    .flat_map(stretch => sounds_in(plan, stretch).map(((frame, _)) => frame))
}

test "the clicks follow a change, and there's none after the end" {
  expect clicks(Cue { ..slowing(), last_beat: 11 }, 50)[7..] == [84.0, 96.0, 111.0, 126.0, 141.0]
}

test "each beat clicks once, at its own time, through any changes" (sketch: Sketch) {
  cue = Sketch { ..sketch, ending: 2 }.cue()
  counted = count_out(:fps_24, cue)
  heard = clicks(cue, (counted.frame_near(counted.times.size - 1) - cue.start) / batch + 20)
  expect heard.size == counted.times.size
  for beat, frame in heard {
    expect counted.times[beat].divide_to_float(counted.unit) is some(at)
      and (frame - at).abs() < 0.0001
  }
}
