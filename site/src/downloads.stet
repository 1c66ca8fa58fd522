// Taking the plan away, as it's shown.
import browser
import csv
import icons { Icon }
import widgets/menus
import ../../share/plan { Plan }
import ./midi
import ./readings { capitalized, Reading }

pub view DownloadMenu(title: Text, plan: Plan, readings: List<Reading>) {
  <menus.Menu class="ghost" aria-label="Download">
    view label() { <Icon name={icons.download}/> "Download" }
    <menus.MenuItem on.click={Files.download(File([hit_sheet(plan, readings)], "{title}.csv"))}>
      "Hit list for a spreadsheet"
    </menus.MenuItem>
    if plan.cue is some(cue) {
      <menus.MenuItem
        on.click={Files.download(File([midi.tempo_map(plan.rate, cue, readings)], "{title}.mid"))}
      >
        "Tempo and markers as MIDI"
      </menus.MenuItem>
    }
  </menus.Menu>
}

fn hit_sheet(plan: Plan, readings: [Reading]) -> Text {
  // The names are :words, or a spreadsheet would take a shot called 12-3 for a date.
  var sheet = csv.Writer.for_people(',', columns: [:words, :general, :words])
  sheet.write_row([
    "Moment",
    "Must hit",
    "Shot",
    "Frame in shot",
    "Timecode",
    "Nearest beat",
    "Frames after the beat",
    "Result",
  ])
  for reading in readings {
    sheet.write_row([
      reading.label,
      if reading.is_must_hit { "Yes" } else { "No" },
      reading.shot,
      "{reading.shot_frame}",
      reading.frame.map(frame => plan.rate.timecode(frame)) else "",
      nearest_beat(plan, reading) else "",
      reading.offset?.text() else "",
      reading.verdict.label,
    ])
  }

  "\u{feff}{sheet.take_text()}"  // Excel needs that mark to read it as UTF-8.
}

fn nearest_beat(plan: Plan, reading: Reading) -> Text? {
  capitalized((try plan.cue).place_text(try reading.beat))
}
