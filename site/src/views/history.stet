// All that has been said of one exhibit, latest first.
import icons { Icon }
import locale
import widgets/menus
import ../court
import ../desk
import ../rules/corrections { limit_of, mark_at }
import ../rules/entry { Entry }
import ../rules/exhibit { Exhibit }
import ../rules/pages { Pages }
import ../rules/standing { is_cleared }
import ../rules/wording

// If the clerk has chosen pages, pass them as `only`, and a new finding keeps to them.
pub view History(exhibit: Exhibit, only: Pages?) {
  <section class="history">
    <h3 class="eyebrow">"History"</h3>
    if exhibit.history.is_empty() { <p class="muted">"This exhibit hasn't come up yet."</p> }
    <ol>
      for entry in exhibit.history.reversed() key entry.number {
        mark = mark_at(court.record.corrections, exhibit, entry.number)
        limit = limit_of(court.record.corrections, entry.number)
        <li class.void={entry.is_void}>
          <div>
            <p class="said">
              {wording.of_act(entry.act, exhibit, mark, court.caption)} <span class="muted">
                " · {entry.pages.cite()}"
              </span>
            </p>
            if limit is some(words) { <p class="limit">"Limit: {words}"</p> }
            if not entry.note.is_empty() { <p class="note">{entry.note}</p> }
            <small class="muted">
              {locale.date_time(entry.at)}
              if entry.witness is some(name) { " · {name}" }
              if entry.group is some(group) { " · One of entries {group.text()}" }
              if entry.is_void { " · Void" }
            </small>
          </div>
          if not entry.is_void {
            <EntryMenu exhibit={exhibit} entry={entry} has_limit={limit is not none} only={only}/>
          }
        </li>
      }
    </ol>
  </section>
}

view EntryMenu(exhibit: Exhibit, entry: Entry, has_limit: Bool, only: Pages?) {
  <menus.Menu class="ghost icon small" aria-label="Change entry {entry.number}">
    view label() { <Icon name={icons.ellipsis}/> }
    <menus.MenuItem on.click={desk.ask(:annotation(entry))}>
      "Add a note, or correct the witness…"
    </menus.MenuItem>
    if entry.act is :admitted(_) {
      <menus.MenuItem on.click={desk.ask(:limit(entry))}>
        if has_limit { "Reword or remove the limit…" } else { "Limit its purpose…" }
      </menus.MenuItem>
    }
    if entry.act is :found(condition, _) {
      cleared = Pages.matching(
        exhibit.page_count,
        page => entry.pages.has(page)
          and (only?.has(page) else true)
          and is_cleared(exhibit.history, condition, page),
      )
      if not cleared.is_empty() {
        <menus.MenuItem on.click={court.enter(exhibit, :found(condition, :unsatisfied), cleared)}>
          "The judge now finds it not satisfied"
          if cleared != entry.pages { " for {cleared.cite()}" }
        </menus.MenuItem>
      }
    }
    <menus.MenuItem on.click={court.ask_to_void(:one(entry.number))}>
      "Void as a mistake…"
    </menus.MenuItem>
    if entry.group is some(group) {
      <menus.MenuItem on.click={court.ask_to_void(:all(group))}>
        "Void all that were entered with it…"
      </menus.MenuItem>
    }
  </menus.Menu>
}
