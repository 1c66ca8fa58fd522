// The editor's shots, and where a frame of one of them falls in the scene.
import json { Json }
import ./words { Title }

pub const max_shots = 300
pub const max_length = 100_000

pub type Length = Int where 1 <= it <= max_length, "Enter a whole number from 1 to 100,000."
pub type Frames = Int where 0 <= it <= max_length, "Enter a whole number from 0 to 100,000."
pub type Tally = Int where it >= 0

// `head` and `tail` are how many frames are trimmed from each end. Trims are kept apart from the
// length so that they never change a frame's number.
pub data Footage { name: Title, length: Length, head: Frames = 0, tail: Frames = 0 }
  where head + tail < length, "Leave at least one frame, or else drop the shot from the cut."

// `added` is how many frames have ever been added to its start. People count a shot's frames from
// the first of those, so an addition changes every number that they see. An *original frame* counts
// from the frame that the shot was entered with, and is negative for one that was added. It never
// changes, which keeps a moment on its picture without the editor having to rewrite it.
pub data Shot { key id: Text, footage: Footage, is_dropped: Bool = false, added: Tally = 0 }

// The whole crew may see all of a shot.
pub Shot is Json
pub Footage is Json

pub fn Footage.kept(self) -> Length { @length - @head - @tail }

pub fn Footage.last_kept(self) -> Frames { @length - @tail - 1 }

// How many of its frames are in the cut.
pub fn Shot.kept(self) -> Frames {
  if @is_dropped { 0 } else { @footage.kept() }
}

// The number that people know this frame by.
pub fn Shot.number_of(self, original_frame: Int) -> Int { original_frame + @added }

pub fn Shot.original_frame(self, number: Frames) -> Int {
  claim @number_of(result) == number

  number - @added
}

// The original frame that it begins on in the cut.
pub fn Shot.first_shown(self) -> Int {
  claim result + @added == @footage.head

  @original_frame(@footage.head)
}

pub fn Shot.shows(self, original_frame: Int) -> Bool {
  claim result == (0 <= original_frame + @added - @footage.head < @kept())

  @first_shown() <= original_frame < @first_shown() + @kept()
}

// What the editor saves of a shot. `add_to_start` goes on top of `length`. `added` is never set
// from here, and only shows that a screen has heard of every addition, even one that left the
// length as it was.
pub data Trim {
  name: Title,
  length: Length,
  head: Frames = 0,
  tail: Frames = 0,
  add_to_start: Frames = 0,
  added: Tally = 0,
}
  where length + add_to_start <= max_length,
    "A shot can't pass 100,000 frames, counting those that are added to its start.",
    head + tail < length + add_to_start,
    "Leave at least one frame, or else drop the shot from the cut."

// The trim that leaves it as it is, which is what its form opens with.
pub fn Shot.trim(self) -> Trim {
  claim @with_trim(result) == self and result.add_to_start == 0

  Footage { name, length, head, tail } = @footage
  Trim { name, length, head, tail, added: @added }
}

// The page tries this, and the server saves it.
pub fn Shot.with_trim(self, trim: Trim) -> Shot {
  claim (result.id, result.is_dropped) == (@id, @is_dropped)
  claim result.footage.name == trim.name
    and result.footage.length == trim.length + trim.add_to_start
    and (result.footage.head, result.footage.tail) == (trim.head, trim.tail)

  // The new frames come first, so every picture's number goes up by that many.
  claim result.added == @added + trim.add_to_start

  Trim { name, length, head, tail, add_to_start, .. } = trim
  footage = Footage { name, length: length + add_to_start, head, tail }
  Shot { ..self, footage, added: @added + add_to_start }
}

pub fn total_length(shots: [Shot]) -> Int {
  claim result == shots.sum(shot => {
    if shot.is_dropped { 0 } else { shot.footage.length - shot.footage.head - shot.footage.tail }
  })

  shots.sum(shot => Int(shot.kept()))
}

pub fn index_of(shots: [Shot], id: Str) -> Size? {
  claim if result is some(i) { shots[i].id == id } else { not shots.any(shot => shot.id == id) }

  shots.find_where(shot => shot.id == id)
}

// That shot is as it was, just before `next_id` or else last, and the others keep their order.
pub spec fn is_moved(was: [Shot], now: [Shot], id: Str, next_id: Text?) -> Bool {
  opaque

  from = index_of(was, id) else return false
  any to in 0..now.size {
    now[to] == was[from] and now.without(to) == was.without(from) and now.get(to + 1)?.id == next_id
  }
}

// Puts a shot just before `next_id`, or else last. Returns none if either of them isn't there.
pub fn moved(shots: [Shot], id: Str, next_id: Text?) -> List<Shot>? {
  claim if result is some(reordered) { is_permutation(reordered, shots) }
  claim if result is some(reordered) { is_moved(shots, reordered, id, next_id) }
  claim if shots.all_distinct(shot => shot.id) {
    (result is not none)
      == (shots.any(shot => shot.id == id)
        and next_id != id
        and (next_id is none or shots.any(shot => shot.id == next_id)))
  }

  var ordered: List<Shot> = shots
  shot = ordered.remove(try index_of(shots, id))
  index = if next_id is some(next) { try index_of(ordered, next) } else { ordered.size }
  ordered.insert(index, shot)
  ordered
}

// Returns the frame of the scene that shows this frame of a shot, or none if it has been cut.
pub fn position(shots: [Shot], shot_id: Str, original_frame: Int) -> Int? {
  claim match index_of(shots, shot_id) {
    some(i) if shots[i].shows(original_frame) =>
      result == total_length(shots[..i]) + original_frame - shots[i].first_shown()
    else => result is none
  }

  // It never slides into the shot before its own, or the one after.
  claim if result is some(at) {
    index_of(shots, shot_id) is some(own)
      and 0 <= at - total_length(shots[..own]) < shots[own].kept()
  }

  index = try index_of(shots, shot_id)
  if not shots[index].shows(original_frame) { return none }
  total_length(shots[..index]) + original_frame - shots[index].first_shown()
}

pub data Picture { shot_id: Text, original_frame: Int }

// The reverse of `position`: what's on screen at this frame of the scene.
pub fn picture_at(shots: [Shot], scene_frame: Int) -> Picture? {
  claim (result is not none) == (0 <= scene_frame < total_length(shots))
  claim every i in 0..shots.size {
    into_shot = scene_frame - total_length(shots[..i])
    if 0 <= into_shot < shots[i].kept() {
      result is some(picture)
        and picture.shot_id == shots[i].id
        and picture.original_frame == shots[i].first_shown() + into_shot
    }
  }

  var left = scene_frame
  for shot in shots {
    if 0 <= left < shot.kept() {
      return Picture { shot_id: shot.id, original_frame: shot.first_shown() + left }
    }

    left -= shot.kept()
  }

  none
}

// Adding to a shot's start makes it and the scene longer by just that many frames. Each picture
// that was in the cut still is, and comes that much later unless it's in an earlier shot.
pub proof fn adding_keeps_pictures(
  shots: [Shot],
  index: Size,
  trim: Trim,
  shot_id: Str,
  original_frame: Int,
) {
  require index < shots.size and not shots[index].is_dropped
  require (trim.length, trim.head, trim.tail)
    == (shots[index].footage.length, shots[index].footage.head, shots[index].footage.tail)

  spec longer = shots.with_item_at(index, shots[index].with_trim(trim))
  claim longer[index].kept() == shots[index].kept() + trim.add_to_start
  claim total_length(longer) == total_length(shots) + trim.add_to_start
  claim if position(shots, shot_id, original_frame) is some(at) {
    is_earlier = at < total_length(shots[..index])
    position(longer, shot_id, original_frame)
      == if is_earlier { at } else { at + trim.add_to_start }
  }
}
