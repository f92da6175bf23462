// The loose ends of the whole trial, and the check that comes before a side closes its case.
import icons { Icon }
import ../court
import ../desk
import ../rules/entry { Side }
import ../rules/loose_ends { concerns, loose_ends_of }
import ./form_dialog { FormDialog }
import ./loose_end_cards { LooseEndCards }
import ./parts { Sticker }

pub view RestButtons() {
  <div class="row rest-buttons">
    for side in Side.all {
      name = court.caption.name_of(side)
      if court.record.has_rested(side) {
        <span class="badge">"{name} has rested"</span>
        <button
          class="ghost small"
          aria-label="Reopen for {name}"
          on.click={court.proceed(:reopened(side))}
        >
          "Reopen"
        </button>
      } else {
        <button class="small" on.click={desk.ask(:rest(side))}>"{name} rests…"</button>
      }
    }
  </div>
}

pub view AllLooseEnds() {
  <div class="all-loose-ends">
    <hgroup>
      <h2>"Loose ends"</h2>
      <p>"Each stays open until you record what was said. Silence settles none of them."</p>
    </hgroup>
    if court.loose_count == 0 {
      <p class="empty"><Icon name={icons.circle_check}/>"Nothing is left open."</p>
    }
    for exhibit in court.exhibits if not loose_ends_of(exhibit).is_empty() {
      <section class="group">
        <h3>
          <Sticker mark={exhibit.mark}/>
          <button class="link" on.click={desk.open(exhibit.id)}>{exhibit.title}</button>
        </h3>
        <LooseEndCards exhibit={exhibit}/>
      </section>
    }
  </div>
}

// A side may rest whatever is open, since the clerk records the trial and doesn't run it.
pub view RestCheck(side: Side) {
  live name = Text(court.caption.name_of(side))
  live own = court.exhibits.filter(exhibit => concerns(exhibit, side))
  live open_count = @own.sum(exhibit => loose_ends_of(exhibit).size)
  live never_used =
    @own.filter(exhibit => exhibit.pages_that_are(:unused).count() == exhibit.page_count)

  fn rest() {
    court.proceed(:rested(side))
    desk.dismiss()
  }

  <FormDialog
    title="Before the {@name} rests"
    accept={if @open_count == 0 { "{@name} rests" } else { "{@name} rests anyway" }}
    on.accept={rest()}
  >
    // The focus starts here, so that a second Enter can't press a ruling.
    <p
      class="alert verdict"
      class.warning={@open_count > 0}
      class.success={@open_count == 0}
      role="status"
      tabindex="-1"
      autofocus
    >
      if @open_count == 0 {
        "The {@name} has no loose ends."
      } else {
        "The {@name} has {@open_count.with_noun("loose end", "loose ends")}. Resting settles nothing."
      }
    </p>
    for exhibit in @own if not loose_ends_of(exhibit).is_empty() {
      <section class="group">
        <h3><Sticker mark={exhibit.mark}/>{exhibit.title}</h3>
        <LooseEndCards exhibit={exhibit}/>
      </section>
    }
    if not @never_used.is_empty() {
      <p class="never-used">
        "Listed but never used: {@never_used.map(exhibit => exhibit.mark.text()).join(", ")}."
      </p>
    }
    if court.loose_count > @open_count {
      <p class="muted">
        "Loose ends on the other side's exhibits: {court.loose_count - @open_count}."
      </p>
    }
  </FormDialog>
}
