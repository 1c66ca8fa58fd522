// Playing a stretch of the scene, with a click on each beat and a thud on each moment.
import browser
import ../../share/plan { Plan }
import ./viewport { Viewport }

table Sound | hertz: F64 | seconds: F64 | volume: F64 {
  downbeat  | 1760.0     | 0.05         | 0.35
  beat      | 1175.0     | 0.04         | 0.2
  moment    | 165.0      | 0.25         | 0.55
}

// The sounds from a stretch's first frame up to, but not including, its last.
fn sounds_in(plan: Plan, stretch: Viewport) -> List<(F64, Sound)> {
  var found: List<(F64, Sound)> = plan.targets().map(target => (F64(target.frame), Sound.moment))
  if plan.cue is some(cue) {
    for beat in stretch.beats(plan.rate, cue) {
      found.push((beat.frame, if beat.index % cue.beats_per_bar == 0 { :downbeat } else { :beat }))
    }
  }

  found.filter(((frame, _)) => F64(stretch.first) <= frame < F64(stretch.last()))
}

// Sounds are queued this many frames at a time, since a timer is too coarse to start them.
const batch = 8

// The first sound is this many seconds off, so that it's queued in time too.
const lead = 0.15

// The frame that's playing, if any.
pub var playhead: F64? = none

// A browser allows sound only after a click, so this is made on the first play.
var audio: AudioContext? = none

// Returns once the playhead has reached the end of `stretch`.
pub fn play(plan: Plan, stretch: Viewport) {
  if @audio is none and window.supports("AudioContext") { @audio = AudioContext() }
  on_exit(() => @playhead = none)

  fps = F64(plan.rate.frames) / F64(plan.rate.seconds)
  started = await Window.next_frame()
  audio_start = (@audio?.current_time else 0.0) + lead
  var queued = stretch.first
  loop {
    elapsed = (await Window.next_frame() - started) / 1000.0 - lead
    now = F64(stretch.first) + elapsed * fps
    if now >= F64(stretch.last()) { return }
    @playhead = max(now, F64(stretch.first))

    // A hidden tab gets no frames, and what it missed meanwhile isn't played late.
    queued = max(queued, now.to_int_clamped(stretch.first, stretch.last()))
    if F64(queued) > now + F64(batch) or queued >= stretch.last() { continue }
    next = Viewport { first: queued, length: min(batch, stretch.last() - queued) }
    for (frame, sound) in sounds_in(plan, next) {
      ring(sound, audio_start + (frame - F64(stretch.first)) / fps)
    }

    queued = next.last()
  }
}

fn ring(sound: Sound, time: F64) {
  context = @audio else return
  tone = OscillatorNode(context, frequency: sound.hertz, type: :triangle)
  volume = GainNode(context)
  volume.gain.set_value_at_time(sound.volume, time)
  volume.gain.exponential_ramp_to_value_at_time(0.001, time + sound.seconds)
  tone.connect(volume)
  volume.connect(context.destination)
  tone.start(time)
  tone.stop(time + sound.seconds)
}
