import ../../share/plan { sample }

test "each beat and moment sounds once, however the scene is split into batches" {
  heard = [0, 24, 48].flat_map(first => sounds_in(sample(), Viewport { first, length: 24 }))
  expect heard.map(((frame, sound)) => "{frame.to_fixed(0)} {sound.name}") == [
    "0 downbeat", "12 beat", "24 moment", "24 beat", "36 beat", "49 moment", "48 downbeat",
    "60 beat",
  ]
}
