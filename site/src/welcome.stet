// What a visitor sees: the sign-in form, and a small scene to try.
import icons { Icon }
import ../../share/beats { Cue, WholeTempo }
import ../../share/parts { Part }
import ../../share/plan { Mark, Plan, Spotting }
import ../../share/ranking
import ../../share/shots { Footage, Shot }
import ./part_badge { PartIcon }
import ./readings { read_marks }
import ./sign_in { SignInForm }
import ./timeline { Timeline }

pub view Welcome() {
  <main class="welcome">
    <div class="pitch">
      <h1><Icon name={icons.clapperboard}/>"Landing on the Beat"</h1>
      <p class="lead">
        "Find the tempo that catches a scene's big moments, and know at once when a trim loses one."
      </p>
      <ul>
        for part in Part.all {
          <li class="part-{part.name}">
            <span class="part-badge"><PartIcon part={part}/></span>
            <p><strong>"The {part.name} "</strong>{job(part)}</p>
          </li>
        }
      </ul>
    </div>
    <SignInForm/>
    <Demo/>
  </main>
}

table job(part: Part) -> Str {
  :editor   => "times the shots, and sees what a trim costs before making it."
  :director => "marks the moments, and each stays with its own shot."
  :composer => "gets every tempo ranked by the moments that it hits."
}

view Demo() {
  var tempo: WholeTempo = 102
  live plan = Plan { ..demo_plan(), cue: ranking.at_tempo(Cue {}, @tempo) }
  live hits = @plan.marks.count(mark => @plan.is_hit(mark))

  <section class="demo">
    <div class="row">
      <h2>"Can you catch all five?"</h2>
      <input
        class="end"
        type="range"
        aria-label="Tempo"
        min="80"
        max="110"
        value={@tempo}
        on.input={@tempo = value}
      />
      <output>"{@tempo} BPM hits {@hits} of {@plan.marks.size}"</output>
    </div>
    <Timeline plan={@plan} readings={read_marks(@plan, [])} length={@plan.length()}/>
  </section>
}

// Each row is a shot and its length, and a moment and its frame. All five land at 96.
fn demo_plan() -> Plan {
  rows = [
    ("Hallway", 98, "Mara stops", 60),
    ("Lock", 62, "Key turns", 37),
    ("Cellar door", 84, "Door slams", 51),
    ("Stairs", 110, "Bulb bursts", 70),
    ("The dark", 96, "Match flares", 51),
  ]

  var plan = Plan { rate: :fps_24 }
  for (name, length, label, frame) in rows {
    plan.shots.push(Shot { id: name, footage: Footage { name, length } })
    plan.marks.push(Mark {
      id: label,
      spotting: Spotting { label, shot_id: name, original_frame: frame },
    })
  }

  plan
}
