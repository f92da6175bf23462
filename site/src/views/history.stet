// All that has been said of one exhibit, latest first.
import icons { Icon }
import locale
import widgets/menus
import ../court
import ../desk
import ../rules/entry { Entry }
import ../rules/exhibit { Exhibit }
import ../rules/standing { is_cleared }
import ../rules/wording

pub view History(exhibit: Exhibit) {
  <section class="history">
    <h3 class="eyebrow">"History"</h3>
    if exhibit.history.is_empty() { <p class="muted">"This exhibit hasn't come up yet."</p> }
    <ol>
      for entry in exhibit.history.reversed() key entry.number {
        <li class.void={entry.is_void}>
          <div>
            <p class="said">
              {wording.of_act(entry.act, exhibit, court.caption)} <span class="muted">
                " · {entry.pages.cite()}"
              </span>
            </p>
            if not entry.note.is_empty() { <p class="note">{entry.note}</p> }
            <small class="muted">
              {locale.date_time(entry.at)}
              if entry.witness is some(name) { " · {name}" }
              if entry.is_void { " · Void" }
            </small>
          </div>
          if not entry.is_void { <EntryMenu exhibit={exhibit} entry={entry}/> }
        </li>
      }
    </ol>
  </section>
}

view EntryMenu(exhibit: Exhibit, entry: Entry) {
  <menus.Menu class="ghost icon small" aria-label="Change entry {entry.number}">
    view label() { <Icon name={icons.ellipsis}/> }
    <menus.MenuItem on.click={desk.ask(:annotation(entry))}>
      "Add a note, or correct the witness…"
    </menus.MenuItem>
    if entry.act is :found(condition, _) and is_cleared(exhibit.history, condition) {
      <menus.MenuItem on.click={court.enter(exhibit, :found(condition, :unsatisfied), entry.pages)}>
        "The judge now finds it not satisfied"
      </menus.MenuItem>
    }
    <menus.MenuItem on.click={court.ask_to_void(entry.number)}>"Void as a mistake…"</menus.MenuItem>
  </menus.Menu>
}
