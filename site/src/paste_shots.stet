// Entering a whole scene's shots at once, as from a spreadsheet.
import calls
import widgets/dialog
import ../../share/frames { frames_text }
import ../../share/shots { Footage, Length }
import ../../share/words { Title }
import ../../src/cut
import ../../src/scenes { SceneId }
import ./saving { CancelButton, form_saves, StillSaving }

// Each line is a length, after a name if it has one. `count` is how many shots there are already.
fn read_shots(text: Str, count: Int) -> List<Footage> {
  var found = List<Footage>()
  for index, line in text.lines() {
    if line.is_blank() { continue }
    footage = read_line(line, "Shot {count + found.size + 1}") else fail calls.invalid(
      "Line {index + 1} should be a name of up to 80 characters, a space, and a length from 1 to 100000.",
      field: "text",
    )
    found.push(footage)
  }

  found
}

// A comma alone doesn't end a name, or "1,200" would be read as 200 frames. A spreadsheet's row has
// tabs, and its length is all of its last cell, since a name such as "Shot 12" ends in a number
// too.
fn read_line(line: Str, usual_name: Str) -> Footage? {
  words = line.words().list()
  frames = line.cut_last('\t').1 else try words.last()
  length = try Length.of(try frames.trim().to_int())
  typed = words[..words.size - 1].join(" ")
  name = if typed.is_empty() { usual_name } else { typed.strip_suffix(",") else typed }
  Footage { name: try Title.of(Text(name)), length }
}

fn summary(text: Str) -> Text {
  found = read_shots(text, 0) catch _ { return "" }
  if found.is_empty() { return "" }
  "{found.size.with_noun("shot", "shots")}, {frames_text(found.sum(footage => Int(footage.length)))}"
}

pub view PasteShots(at: SceneId, count: Int, on.close) {
  var typed = ""
  live saves = form_saves()

  fn add(text: Text) {
    await @saves.send(() => await Server.cut.add(at, read_shots(text, count)))
  }

  <dialog.AlertDialog aria-label="Several shots" on.close={on.close()}>
    <form
      on.submit={
        await add(form)
        form.reset()
        on.close()
      }
    >
      <h2>"Several shots"</h2>
      <label>
        "One on each line, with its frames last"
        <textarea
          name="text"
          rows="8"
          placeholder="Hallway, wide 188\nKey in the lock 62\n97"
          required
          autofocus
          on.input={@typed = value}
        ></textarea>
      </label>
      <small role="status">{summary(@typed)}</small>
      <StillSaving saves={@saves}/>
      <footer>
        <CancelButton saves={@saves} on.click={on.close()}/>
        <button class="primary">"Add them"</button>
      </footer>
    </form>
  </dialog.AlertDialog>
}
