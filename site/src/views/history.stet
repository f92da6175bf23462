// All that has been said of one exhibit, latest first.
import locale
import ../court
import ../rules/exhibit { Exhibit }
import ../rules/wording

pub view History(exhibit: Exhibit) {
  <section class="history">
    <h3 class="eyebrow">"History"</h3>
    if exhibit.history.is_empty() { <p class="muted">"This exhibit hasn't come up yet."</p> }
    <ol>
      for entry in exhibit.history.reversed() key entry.number {
        <li class.void={entry.is_void}>
          <div>
            <p class="said">
              {wording.of_act(entry.act, exhibit, court.caption)} <span class="muted">
                " · {entry.pages.cite()}"
              </span>
            </p>
            if not entry.note.is_empty() { <p class="note">{entry.note}</p> }
            <small class="muted">
              {locale.date_time(entry.at)}
              if entry.witness is some(name) { " · {name}" }
              if entry.is_void { " · Void" }
            </small>
          </div>
        </li>
      }
    </ol>
  </section>
}
