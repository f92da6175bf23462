// What the clerk has in front of them. None of this is part of the record, and none of it is saved.
import widgets/dialog
import widgets/toasts
import ./court
import ./rules/entry { Act, Entry, Side, original }
import ./rules/exhibit { Exhibit, Mark }
import ./rules/pages { Pages }
import ./rules/read_back { Motion, ReadBack, cover_of }
import ./rules/selection
import ./rules/taps { Tap }
import ./rules/trial { Refusal }

pub table Screen | label: Str {
  courtroom      | "Courtroom"
  loose_ends     | "Loose ends"
  index          | "By witness"
  jury           | "Jury list"
  minutes        | "Minutes"
}

// The dialogs, of which one at most is open.
pub type Prompt =
  | objection(Exhibit, Pages)
  | condition(Exhibit, Pages)
  | group_objection
  | group_condition
  | read_back(ReadBack)
  | redaction(Exhibit)
  | witness
  | spelling
  | rest(Side)
  | annotation(Entry)
  | limit(Entry)
  | listing(Exhibit?)
  | pasted_list
  | caption
  | new_case
  | backup
  | palette
  | help

pub var screen = Screen.courtroom
pub var prompt: Prompt? = none

var opened_id: Int? = none
var picked_side: Side? = none

// The choice outlasts a tap. If it didn't, a second tap would fall on the pages that were left out.
pub var typed_pages = ""

// Until the clerk picks an exhibit, it's the one that was last spoken of.
pub live exhibit = court.exhibits.max_by(each => {
  (each.id == @opened_id, each.history.last()?.number else 0, -each.id)
})

// This is none while what's typed can't be read as pages of the open exhibit.
pub live chosen: Pages? = if @exhibit is some(open) {
  Pages.parse(@typed_pages, open.page_count)
} else {
  none
}

// While anything is typed here, the group takes the open exhibit's place. A tick rewrites it.
pub var typed_group = ""
pub var has_all_pages = false
pub live has_group = not @typed_group.is_blank()
pub live selected = selection.select(@typed_group, court.exhibits)
pub live group = court.exhibits.filter(each => @selected.ids.has(each.id))

pub live offering_side = @picked_side else likely_side()

fn likely_side() -> Side {
  party = if @has_group { @group.first()?.mark.party } else { @exhibit?.mark.party }
  match party {
    some(:defense) => :defense
    some(:joint) => court.record.presenting_side()
    else => :plaintiff
  }
}

pub fn show(wanted: Screen) { @screen = wanted }

pub fn ask(wanted: Prompt) { @prompt = wanted }

pub fn dismiss() { @prompt = none }

pub fn open(id: Int) {
  choose_group("")
  @screen = :courtroom
  @opened_id = id
  @typed_pages = ""
  @picked_side = none
  Window.scroll_into_view("about-{id}")
}

// What was chosen for one exhibit mustn't pass to the one that's shown when it's removed.
task forget_removed_exhibit {
  run while @opened_id is some(id) and @exhibit?.id != id

  put_away()
}

task clear_for_another_case {
  restart on court.opening

  put_away()
  choose_group("")
  press.stop()
  settle.stop()
  restore_original.stop()
  @prompt = none
  @screen = :courtroom
}

fn put_away() {
  @opened_id = none
  @typed_pages = ""
  @picked_side = none
}

pub fn choose(numbers: Str) {
  keep_open()
  @typed_pages = numbers
}

pub fn choose_group(marks: Str) {
  // A side that was picked for an exhibit mustn't pass to a group, nor the other way.
  if @has_group == marks.is_blank() { @picked_side = none }
  if marks.is_blank() { @has_all_pages = false }
  @typed_group = marks
}

pub fn set_all_pages(is_on: Bool) { @has_all_pages = is_on }

pub fn clear_pages() {
  if @has_group { set_all_pages(false) } else { choose("") }
}

pub fn tick(id: Int, is_ticked: Bool) {
  var ids = copy @selected.ids
  if is_ticked { ids.add(id) } else { _ = ids.swap_remove(id) }
  choose_exhibits(ids)
}

pub fn choose_exhibits(ids: Set<Int>) { choose_group(selection.write(ids, court.exhibits)) }

pub fn pick_side(side: Side) {
  keep_open()
  @picked_side = side
}

// Once the clerk is at work on an exhibit, an entry from another tab mustn't swap it for another.
fn keep_open() { @opened_id = @exhibit?.id }

pub fn reach(tap: Tap) -> Pages {
  if @exhibit is some(open) and @chosen is some(pages) {
    taps.reach(tap, open, pages, court.record.witness())
  } else {
    Pages.empty()
  }
}

// The exhibits of the group that a button would cover, each with its pages.
pub fn group_reach(tap: Tap) -> List<(Mark, Pages)> {
  witness = court.record.witness()
  @group
    .map(each => (each.mark, cover_of(tap, each, @has_all_pages, witness).pages))
    .filter(((_, pages)) => not pages.is_empty())
}

fn press_for_group(tap: Tap) {
  if group_reach(tap).is_empty() { return }
  match tap.outcome(@offering_side) {
    :records(act) => propose_tap(tap, act)
    :needs_grounds => ask(:group_objection)
    :needs_terms => ask(:group_condition)
  }
}

pub fn propose_tap(tap: Tap, act: Act) { propose(:tap(tap, act, @has_all_pages)) }

// Reads a group entry back. Another tab may have left it nothing to cover while its form was open.
pub fn propose(motion: Motion) {
  seen = read_back.prepare(court.record, @typed_group, motion)
  if not seen.drafts.is_empty() { return ask(:read_back(seen)) }
  dismiss()
  toasts.show(Refusal.cover_changed.reason, kind: :error)
}

pub action press(tap: Tap) {
  skip if running

  if @has_group { return press_for_group(tap) }
  about = copy (@exhibit else return)
  pages = reach(tap)
  if pages.is_empty() { return }
  keep_open()
  if tap is :admit | :condition and not await may_admit(about, pages) { return }

  match tap.outcome(@offering_side) {
    :records(act) => court.enter(about, act, pages)
    :needs_grounds => ask(:objection(about, pages))
    :needs_terms => ask_for_terms(about, pages)
  }
}

// This form admits its pages, so a claim in app.stet says when it may open.
fn ask_for_terms(about: Exhibit, pages: Pages) { ask(:condition(about, pages)) }

// Makes the entry that a loose end's button stands for.
pub action settle(about: Exhibit, act: Act, pages: Pages) {
  skip if running

  // No card restores an original, which has a question of its own.
  require act != :substituted(original)

  // "Stays admitted" brings nothing in, and its card has just said that an objection was sustained.
  brought_in = Pages.matching(
    about.page_count,
    page => pages.has(page) and not about.standing(page).is_in_evidence(),
  )
  if act is :admitted(_) and not await may_admit(about, brought_in) { return }
  court.enter(about, act, pages)
}

pub action restore_original(about: Exhibit) {
  skip if running

  is_sure = await dialog.confirm(
    "Restore the original of {about.mark.text()}?",
    detail: "That uncovers {about.blacked_out().cite()}, which {about.current_mark()} blacks out.",
    accept: "Restore it",
    is_destructive: true,
  )
  if is_sure {
    court.enter(about, :substituted(original), Pages.all(about.page_count))
  }
}

fn may_admit(about: Exhibit, pages: Pages) -> Bool {
  doubtful = taps.ruled_against(about, pages)
  doubtful.is_empty()
    or await dialog.confirm(
      "The judge ruled against {doubtful.cite()} of {about.mark.text()}",
      detail: "There was an exclusion, a strike, or an objection sustained in whole or in part. Go on only if the judge has now ruled otherwise.",
      accept: "Admit {pages.cite()}",
    )
}
