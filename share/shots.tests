pub fn shot(id: Str, length: Int, head: Int = 0, tail: Int = 0) -> Shot {
  Shot { id, footage: Footage { name: id, length, head, tail } }
}

test "a frame moves with the trims before it, and with none after it" {
  expect position([shot("a", 100), shot("b", 50)], "b", 20) == 120
  expect position([shot("a", 100, tail: 7), shot("b", 50)], "b", 20) == 113
  expect position([shot("a", 100), shot("b", 50, head: 5)], "b", 20) == 115
  expect position([shot("a", 100), shot("b", 50, tail: 29)], "b", 20) == 120
}

test "the first and last frames that are kept are in the cut, and their neighbors aren't" {
  shots = [shot("a", 50, head: 10, tail: 5), shot("b", 50)]
  expect [9, 10, 44, 45].map(frame => position(shots, "a", frame))
    == [none, some(0), some(34), none]
}

test "frames that were added to a shot's start come before the ones that it was entered with" {
  shots = [shot("a", 100), Shot { ..shot("b", 62, head: 2), added: 12 }]
  expect [-11, -10, 0, 49, 50].map(frame => position(shots, "b", frame))
    == [none, some(100), some(110), some(159), none]
  expect shots[1].number_of(0) == 12 and shots[1].original_frame(8) == -4
  expect not shots[1].shows(Int.max_value()) and not shots[1].shows(Int.min_value())
}

type Few = Int where 0 <= it <= 5

test "positions agree with a reel that's spliced a frame at a time" (
  cut: List<(Few, Few, Few, Few, Bool)>,
) {
  var shots = List<Shot>(), reel = List<Picture>()
  for i, (head, middle, tail, added, is_dropped) in cut {
    shots.push(Shot { ..shot("{i}", head + middle + 1 + tail, head, tail), is_dropped, added })
    if is_dropped { continue }
    for frame in head..=head + middle {
      reel.push(Picture { shot_id: "{i}", original_frame: frame - added })
    }
  }

  expect total_length(shots) == reel.size
  for spliced in shots {
    for frame in -6..18 {
      picture = Picture { shot_id: spliced.id, original_frame: frame }
      expect position(shots, spliced.id, frame) == reel.find(picture).map(at => Int(at))
    }
  }

  for at in 0..=reel.size { expect picture_at(shots, at) == reel.get(at) }
  expect picture_at(shots, -1) is none
}
