// Who has changed what, and what each change did to the hits.
import widgets/relative_time { RelativeTime }
import ../../src/history { Change }
import ../../src/scenes { SceneId }
import ./layout { Empty }
import ./part_badge { PartIcon }
import ./person { Address, Name }

pub view HistoryPanel(at: SceneId) {
  var cursor = ""
  live changes = Server.history.page(at, @cursor)

  page = @changes else return

  if page.newest_first.is_empty() {
    <Empty title="Nothing yet">
      "Each change is listed here, with the hits that it lost or gained."
    </Empty>
  }
  <ol class="history">
    for change in page.newest_first { <ChangeRow change={change}/> }
  </ol>
  <div class="row">
    if not @cursor.is_empty() {
      <button class="small" on.click={@cursor = ""}>"Newest"</button>
    }
    if page.older is some(older) {
      <button class="small end" on.click={@cursor = older}>"Older"</button>
    }
  </div>
}

view ChangeRow(change: Change) {
  <li>
    <span class="who part-badge part-{change.part.name}" role="img" aria-label={change.part.title}>
      <PartIcon part={change.part}/>
    </span>
    <div>
      <p class="what"><Name person={change.writer}/>" {change.summary}"</p>
      if not change.lost.is_empty() {
        <p class="effect verdict-lost">"Lost {change.lost.join(", ")}"</p>
      }
      if not change.gained.is_empty() {
        <p class="effect verdict-hit">"Gained {change.gained.join(", ")}"</p>
      }
      <div class="signature">
        <Address person={change.writer}/>
        <small><RelativeTime at={change.time} is_past={true}/></small>
      </div>
    </div>
  </li>
}
