// Who has changed what, and what each change did to the hits.
import widgets/relative_time { RelativeTime }
import ../../src/history { Line }
import ../../src/scenes { SceneId }
import ./layout { Empty }
import ./part_badge { PartIcon }
import ./person { Address, Name }

pub view HistoryPanel(at: SceneId) {
  var cursor = ""
  live lines = Server.history.page(at, @cursor)

  page = @lines else return

  if page.newest_first.is_empty() {
    <Empty title="Nothing yet">
      "Each change is listed here, with the hits that it lost or gained."
    </Empty>
  }
  <ol class="history">
    for line in page.newest_first { <LineRow line={line}/> }
  </ol>
  <div class="row">
    if not @cursor.is_empty() {
      <button class="small" on.click={@cursor = ""}>"Newest"</button>
    }
    if page.older is some(older) {
      <button class="small end" on.click={@cursor = older}>"Older"</button>
    }
  </div>
}

view LineRow(line: Line) {
  <li>
    <span class="who part-badge part-{line.part.name}" role="img" aria-label={line.part.title}>
      <PartIcon part={line.part}/>
    </span>
    <div>
      <p class="what"><Name person={line.writer}/>" {line.summary}"</p>
      if not line.lost.is_empty() {
        <p class="effect verdict-lost">"Lost {line.lost.join(", ")}"</p>
      }
      if not line.gained.is_empty() {
        <p class="effect verdict-hit">"Gained {line.gained.join(", ")}"</p>
      }
      <div class="signature">
        <Address person={line.writer}/>
        <small><RelativeTime at={line.time} is_past={true}/></small>
      </div>
    </div>
  </li>
}
