// A standard MIDI file with the tempo, the meter and a marker for each moment, for the composer's
// sequencer. It begins at the music's first beat, so it leaves out any moment before that.
import ../../share/beats
import ../../share/beats { Cue }
import ../../share/frames { FrameRate }
import ./readings { Reading }

const pulses_per_beat = 960

// The longest wait that one event can have before it.
const max_wait = 0x0fff_ffff

table Event    | code: u8 {
  text         | 0x01
  marker       | 0x06
  end_of_track | 0x2f
  tempo        | 0x51
  meter        | 0x58
}

// `readings` are in the order of the picture.
pub fn tempo_map(rate: FrameRate, cue: Cue, readings: [Reading]) -> List<u8> {
  var microseconds = List<u8>(), track = List<u8>()
  microseconds.put_be32(u32(beats.divide_rounding(60_000_000 * 100, cue.tempo.units)))
  put_event(edit track, 0, :tempo, microseconds[1..])

  // The beat is a quarter note, with the usual counts of clocks and of 32nd notes.
  put_event(edit track, 0, :meter, [u8(cue.beats_per_bar), 2, 24, 8])

  var last_pulse = 0
  for reading in readings {
    frame = reading.frame else continue
    if frame < cue.start { continue }
    pulse = pulse_at(rate, cue, frame)
    put_event(edit track, pulse - last_pulse, :marker, reading.label)
    last_pulse = pulse
  }

  put_event(edit track, 0, :end_of_track, [])
  with_header(track)
}

fn pulse_at(rate: FrameRate, cue: Cue, frame: Int) -> Int {
  beat = F64(frame - cue.start) / beats.frames_per_beat(rate, cue.tempo)
  (beat * F64(pulses_per_beat)).round().to_int() else panic("a scene has a limited length")
}

// Format 0, which has one track.
fn with_header(track: [u8]) -> List<u8> {
  var file = List<u8>()
  file.extend("MThd")
  file.put_be32(6)
  for number in [0, 1, pulses_per_beat] { file.put_be16(u16(number)) }
  file.extend("MTrk")
  file.put_be32(u32(track.size))
  file.extend(track)
  file
}

fn put_event(edit track: List<u8>, wait: Int, event: Event, content: [u8]) {
  for _ in 0..wait / max_wait {
    put_number(edit track, max_wait)
    track.extend([0xff, Event.text.code, 0])
  }

  put_number(edit track, wait % max_wait)
  track.extend([0xff, event.code])
  put_number(edit track, content.size)
  track.extend(content)
}

// Seven bits go in each byte, highest first, and the top bit says that more follow.
fn put_number(edit track: List<u8>, number: Int) {
  for shift in [21, 14, 7] {
    if number >> shift > 0 { track.push(u8.wrap(number >> shift) | 0x80) }
  }

  track.push(u8.wrap(number) & 0x7f)
}
