// The screen that's used while court sits: the exhibits on one side, and the open one on the other.
import icons { Icon }
import widgets/menus
import ../court
import ../desk
import ../rules/entry { original }
import ../rules/exhibit { Exhibit }
import ../rules/loose_ends { loose_ends_of }
import ../rules/pages { Pages }
import ./exhibit_list { ExhibitList }
import ./history { History }
import ./loose_end_cards { GroupCards, LooseEndCards }
import ./page_grid { PageGrid }
import ./parts { Sticker }
import ./redaction { Replacement }
import ./tap_pad { TapPad }

pub view Courtroom() {
  <div class="courtroom">
    <ExhibitList/>
    if desk.has_group {
      <OpenGroup/>
    } else if desk.exhibit is some(open) {
      <OpenExhibit key={open.id} exhibit={open}/>
    } else {
      <NoExhibits/>
    }
  </div>
}

view OpenExhibit(exhibit: Exhibit) {
  live only: Pages? = if desk.typed_pages.is_blank() {
    none
  } else {
    desk.chosen else Pages.empty()
  }

  live for_jury = exhibit.pages_for_jury()

  <article id="exhibit" tabindex="-1">
    <header>
      <Sticker mark={exhibit.mark} version={exhibit.version()}/>
      <hgroup>
        <h2>{exhibit.title}</h2>
        <p class="for-jury">
          "{exhibit.page_count.with_noun("page", "pages")} · The jury gets {@for_jury.cite()}"
        </p>
        <Replacement exhibit={exhibit}/>
      </hgroup>
      <ExhibitTools exhibit={exhibit}/>
    </header>
    <PageGrid exhibit={exhibit}/>
    <TapPad/>
    <div class="below">
      <section class="open-matters">
        <h3 class="eyebrow">"Loose ends"</h3>
        <LooseEndCards exhibit={exhibit} only={@only}/>
        if loose_ends_of(exhibit).is_empty() {
          <p class="muted">"Nothing is left open on this exhibit."</p>
        }
      </section>
      <History exhibit={exhibit} only={@only}/>
    </div>
  </article>
}

view OpenGroup() {
  <article id="exhibit" tabindex="-1">
    <header>
      <hgroup>
        <h2>
          if desk.group.is_empty() {
            "No exhibit is chosen"
          } else {
            "A group of {desk.group.size.with_noun("exhibit", "exhibits")}"
          }
        </h2>
        <p>"Each entry is read back first. For particular pages, open one exhibit."</p>
      </hgroup>
      <div class="row">
        <label>
          <input
            id="pages"
            type="checkbox"
            role="switch"
            checked={desk.has_all_pages}
            on.change={desk.set_all_pages(checked)}
          />
          "All pages"
        </label>
        <button on.click={desk.choose_group("")}>"Clear the group"</button>
      </div>
    </header>
    <div class="members">
      for each in desk.group { <Sticker mark={each.mark}/> }
    </div>
    <div class="remarks" role="status">
      if desk.selected.problem is some(problem) { <p class="alert danger">{problem}</p> }
      for remark in desk.selected.remarks { <p class="alert warning">{remark}</p> }
    </div>
    <TapPad/>
    <section class="open-matters">
      <h3 class="eyebrow">"Objections and conditions"</h3>
      <GroupCards/>
    </section>
  </article>
}

view ExhibitTools(exhibit: Exhibit) {
  <div class="row">
    <button on.click={desk.ask(:redaction(exhibit))}>
      <Icon name={icons.highlighter}/>"Redacted copy"
    </button>
    <menus.Menu class="icon" aria-label="More for this exhibit">
      view label() { <Icon name={icons.ellipsis}/> }
      <menus.MenuItem on.click={desk.ask(:listing(exhibit))}>"Edit…"</menus.MenuItem>
      <menus.MenuItem disabled={not exhibit.history.is_empty()} on.click={court.remove(exhibit.id)}>
        "Remove from the list"
      </menus.MenuItem>
      <menus.MenuItem
        disabled={exhibit.version() == original}
        on.click={desk.restore_original(exhibit)}
      >
        "The judge restored the original"
      </menus.MenuItem>
    </menus.Menu>
  </div>
}

view NoExhibits() {
  <div class="empty">
    <Icon name={icons.files}/>
    <h2>"No exhibits yet"</h2>
    <p>"Paste counsel's list before court sits, or add each exhibit as it's marked."</p>
    <div class="row">
      <button class="primary" on.click={desk.ask(:pasted_list)}>"Paste a list"</button>
      <button on.click={desk.ask(:listing(none))}>"Add an exhibit"</button>
    </div>
  </div>
}
