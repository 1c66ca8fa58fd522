// A standard MIDI file with each tempo, the meter and a marker for each moment, for the composer's
// sequencer. It begins at the music's first beat, so it leaves out any moment before that.
import ../../share/beats
import ../../share/beats { Cue, Tempo }
import ../../share/frames { FrameRate }
import ../../share/grid { Grid }
import ./readings { Reading }

const pulses_per_beat = 960

// The longest wait that one event can have before it.
const max_wait = 0x0fff_ffff

table Event    | code: u8 {
  text         | 0x01
  marker       | 0x06
  end_of_track | 0x2f
  tempo        | 0x51
  meter        | 0x58
}

data Timed { pulse: Int, event: Event, content: List<u8> }

// `readings` are in the order of the picture.
pub fn tempo_map(rate: FrameRate, cue: Cue, readings: [Reading]) -> List<u8> {
  // The beat is a quarter note, with the usual counts of clocks and of 32nd notes.
  meter = Timed { pulse: 0, event: :meter, content: [u8(cue.beats_per_bar), 2, 24, 8] }
  var events: List<Timed> = [tempo_event(0, cue.tempo), meter]
  for change in cue.changes { events.push(tempo_event(change.beat, change.tempo)) }

  grid = Grid(rate, cue)
  for reading in readings {
    frame = reading.frame else continue
    if frame < cue.start { continue }
    events.push(Timed {
      pulse: pulse_at(grid, frame),
      event: :marker,
      content: reading.label.bytes,
    })
  }

  events.sort_by(timed => timed.pulse)
  var track = List<u8>(), last_pulse = 0
  for timed in events {
    put_event(edit track, timed.pulse - last_pulse, timed.event, timed.content)
    last_pulse = timed.pulse
  }

  // The track lasts until the music's end, or longer if there's a marker after that.
  end = max((cue.last_beat else 0) * pulses_per_beat, last_pulse)
  put_event(edit track, end - last_pulse, :end_of_track, [])
  with_header(track)
}

fn tempo_event(beat: Int, tempo: Tempo) -> Timed {
  var microseconds = List<u8>()
  microseconds.put_be32(u32(beats.divide_rounding(60_000_000 * 100, tempo.units)))
  Timed { pulse: beat * pulses_per_beat, event: :tempo, content: microseconds[1..] }
}

fn pulse_at(grid: Grid, frame: Int) -> Int {
  pulse = grid.beats_to(frame) * F64(pulses_per_beat)
  pulse.round().to_int() else panic("a scene has a limited length")
}

// Format 0, which has one track.
fn with_header(track: [u8]) -> List<u8> {
  var file = List<u8>()
  file.extend("MThd")
  file.put_be32(6)
  for number in [0, 1, pulses_per_beat] { file.put_be16(u16(number)) }
  file.extend("MTrk")
  file.put_be32(u32(track.size))
  file.extend(track)
  file
}

fn put_event(edit track: List<u8>, wait: Int, event: Event, content: [u8]) {
  for _ in 0..wait / max_wait {
    put_number(edit track, max_wait)
    track.extend([0xff, Event.text.code, 0])
  }

  put_number(edit track, wait % max_wait)
  track.extend([0xff, event.code])
  put_number(edit track, content.size)
  track.extend(content)
}

// Seven bits go in each byte, highest first, and the top bit says that more follow.
fn put_number(edit track: List<u8>, number: Int) {
  for shift in [21, 14, 7] {
    if number >> shift > 0 { track.push(u8.wrap(number >> shift) | 0x80) }
  }

  track.push(u8.wrap(number) & 0x7f)
}
