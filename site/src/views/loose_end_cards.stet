// An exhibit's loose ends, each with the entries that would settle it.
import ../court
import ../desk
import ../rules/entry { Act }
import ../rules/exhibit { Exhibit }
import ../rules/loose_ends { LooseEnd, Matter, loose_ends_of }
import ../rules/pages { Pages }
import ../rules/read_back { Card, cards_of }
import ../rules/selection
import ../rules/wording
import ./redaction { Uncovered }

// If the clerk has chosen pages, pass them as `only`, and no ruling on pages goes beyond them.
pub view LooseEndCards(exhibit: Exhibit, only: Pages? = none) {
  <ul class="loose-ends" tabindex="-1">
    for end in loose_ends_of(exhibit) key end.matter {
      <li>
        <p class="matter">
          <b>{wording.of_loose_end(end, exhibit, court.caption)}</b> " · {end.pages.cite()}"
        </p>
        if end.matter is :pending_copy(_) { <Uncovered exhibit={exhibit} blacked_out={end.pages}/> }
        <Answers exhibit={exhibit} end={end} only={only}/>
      </li>
    }
  </ul>
}

view Answers(exhibit: Exhibit, end: LooseEnd, only: Pages?) {
  <div class="answers">
    for (label, act) in answers_to(end.matter) key label {
      named = pages_named(act, end, only)
      // A copy replaces the whole exhibit, and not just the pages that are blacked out.
      pages = if end.matter is :pending_copy(_) {
        Pages.all(exhibit.page_count)
      } else {
        copy named
      }
      if not exhibit.accepts(act, pages) { continue }
      <button
        type="button"
        class="small"
        aria-label="{label}: {exhibit.mark.text()}, {named.cite()}"
        // The next card moves under the pointer, so a double click would rule on that one too.
        on.click={if event.click_count <= 1 { desk.settle(exhibit, act, pages) }}
      >
        {label}
        if named != end.pages { " {named.cite()}" }
      </button>
    }
  </div>
}

// The chosen group's objections and conditions, with one card for all that are alike.
pub view GroupCards() {
  live cards = cards_of(desk.group)

  <ul class="loose-ends" tabindex="-1">
    for card in @cards key card.matter { <GroupCard card={card}/> }
  </ul>
  if @cards.is_empty() {
    <p class="muted">"No objection or condition is open in this group."</p>
  }
}

view GroupCard(card: Card) {
  live marks =
    selection.write(Set.of(card.members.map(((exhibit, _)) => exhibit.id)), court.exhibits)

  <li>
    <p class="matter"><b>{wording.of_alike(card.members, court.caption)}</b> " · {@marks}"</p>
    <div class="answers">
      for (label, act) in answers_to(card.matter) key label {
        <button
          type="button"
          class="small"
          aria-label="{label}: {@marks}"
          disabled={not card.can_take(act)}
          on.click={desk.propose(:card(card.matter, act))}
        >
          {label}
        </button>
      }
    </div>
  </li>
}

// An objection or a copy is answered as a whole, whatever is chosen.
fn pages_named(act: Act, end: LooseEnd, only: Pages?) -> Pages {
  chosen = only else return end.pages
  if act is :answered(_, _) | :substituted(_) | :copy_refused(_) { return end.pages }
  end.pages.intersection(chosen)
}

fn answers_to(matter: Matter) -> List<(Text, Act)> {
  match matter {
    :objection(position, _, _) => [
      ("Overruled", :answered(position, :overruled)),
      ("Sustained", :answered(position, :sustained)),
      ("Sustained in part", :answered(position, :sustained_in_part)),
      ("Withdrawn", :answered(position, :withdrawn)),
    ]
    :condition(position, _) => [
      ("Satisfied", :found(position, :satisfied)),
      ("Not satisfied", :found(position, :unsatisfied)),
      ("Lifted", :found(position, :lifted)),
      ("Struck", :struck),
    ]
    :pending_copy(version) => [
      ("Substituted", :substituted(version)),
      ("Refused", :copy_refused(version)),
    ]
    :sustained_but_admitted => [("Struck", :struck), ("Stays admitted", :admitted(none))]
    :no_ruling | :reserved => [
      ("Admitted", :admitted(none)), ("Excluded", :excluded), ("Offer withdrawn", :withdrawn),
    ]
    :never_offered => [("Withdrawn", :withdrawn)]
  }
}
