// The record of one trial. Other files can read it, and can change it only by the methods here.
import json { Json }
import ./changes { carries_on, has_same_outline }
import ./corrections { Correction, limit_of, mark_at }
import ./entry { Act, Entry, Group, Side }
import ./exhibit { Draft, Exhibit, Listing, clash_with }
import ./law
import ./limits { Limit }
import ./pages { Pages }
import ./proceedings { Proceeding, Step }
import ./same_list { is_counted, sends_the_same }
import ./soundness
import ./taps { ruled_against }

pub data Caption {
  title: Text,
  docket: Text = "",
  court: Text = "",
  judge: Text = "",
  is_criminal: Bool = false,
}

pub fn Caption.details(self) -> Text {
  [@docket, @court, @judge].filter(part => not part.is_blank()).join(" · ")
}

pub fn Caption.name_of(self, side: Side) -> Str {
  match side {
    :plaintiff => if @is_criminal { "Prosecution" } else { "Plaintiff" }
    :defense => "Defense"
  }
}

pub table Refusal   | reason: Str {
  mark_taken        | "Another exhibit has that number."
  no_such_exhibit   | "That exhibit is no longer on the list."
  pages_in_use      | "The record already refers to a later page than that."
  exhibit_in_use    | "An exhibit that's in the minutes can't be removed."
  out_of_order      | "That no longer fits the record, so it wasn't entered."
  overtaken         | "Nothing was admitted: another tab has just recorded a ruling against it."
  copy_changed      | "Nothing was restored: another tab has just changed the copy in force."
  changed_meanwhile | "Nothing was replaced: another tab has just changed the record."
  no_such_entry     | "That entry isn't in the record."
  entry_answered    | "A later entry answers this one. Void that first."
  cover_changed     | "Nothing was recorded: another tab, or Undo, has just changed what it would cover."
  only_alone        | "That can be entered only with its exhibit open alone."
  group_answered    | "Nothing was voided: a later entry answers one of these. Void that first."
  effect_changed    | "Nothing was voided: another tab, or Undo, has just changed what that would do to the jury list."
  not_an_admission  | "The limit wasn't saved: that entry isn't an admission, or has been voided."
}

// Each method is proved to keep these claims, and a backup or a saved record that breaks one can't
// be read.
pub type Trial {
  pub caption: Caption,
  pub readonly exhibits: List<Exhibit> = [],
  pub readonly proceedings: List<Proceeding> = [],
  pub readonly corrections: List<Correction> = [],
  // Entries, proceedings and corrections share one run of numbers, which orders the minutes.
  pub readonly last_number: Int = 0,
  last_id: Int = 0,
}
  // allow(slow-guard): a trial has hundreds of exhibits, and this is tested only as one is read.
  claim every later in 0..@exhibits.size {
    every earlier in 0..later {
      @exhibits[earlier].mark != @exhibits[later].mark
        and @exhibits[earlier].id != @exhibits[later].id
    }
  }
  claim every exhibit in @exhibits { exhibit.id <= @last_id }
  // The minutes are numbered from 1 to `last_number`, with no gap and no repeat.
  claim @last_number
    == @proceedings.size + @corrections.size + @exhibits.sum(each => each.history.size)
  claim soundness.are_numbers_within(@exhibits, @proceedings, @last_number)
  // allow(slow-guard): with the next, this adds half a second to reading 24,000 entries.
  claim soundness.are_numbers_rising(@exhibits, @proceedings)
  // allow(slow-guard): as above.
  claim soundness.is_no_number_shared(@exhibits, @proceedings)
  // allow(slow-guard): a trial has few corrections.
  claim soundness.are_corrections_numbered(@corrections, @exhibits, @proceedings, @last_number)
  // allow(slow-guard): as above.
  claim soundness.are_limits_on_admissions(@corrections, @exhibits)
  // allow(slow-guard): these look at one exhibit's entries at a time, and it has few.
  claim every exhibit in @exhibits { soundness.are_pages_within(exhibit) }
  claim every exhibit in @exhibits { soundness.are_answers_sound(exhibit.history) }
  claim every exhibit in @exhibits { soundness.are_copies_sound(exhibit.history) }
  claim every exhibit in @exhibits { soundness.does_only_a_strike_remove(exhibit) }
  claim every exhibit in @exhibits { soundness.are_groups_sound(exhibit.history) }
  // No change, even one that's added later, erases or rewrites a ruling, or revives a void one.
  claim every method {
    every before in old @exhibits {
      before.history.is_empty() or any after in @exhibits { carries_on(before, after) }
    }
  }
  // An older record may have both P-1 and P-01, but no change makes such a pair.
  claim every method { changes.takes_no_mark(old @exhibits, @exhibits) }
  // The count of entries never falls, and the jury list can't change unless it rises.
  claim every method {
    is_counted(old @last_number, old @exhibits, @last_number, @exhibits)
      and (@last_number > old @last_number or @corrections == old @corrections)
  }
  // A correction is never lost or changed.
  claim every method { @corrections.starts_with(old @corrections) }
  // Nothing else touches a limit: not a note, nor a later admission of the same pages.
  claim every method except [set_limit] { changes.keeps_limits(old @corrections, @corrections) }
  // An entry keeps the mark that it was made under.
  claim every method {
    every before in old @exhibits {
      every after in @exhibits {
        after.id != before.id or every made in before.history {
          mark_at(@corrections, after, made.number)
            == mark_at(old @corrections, before, made.number)
        }
      }
    }
  }

pub Trial is Json

pub fn Trial.new(caption: Caption) -> Trial { Trial { caption } }

pub fn Trial.exhibit(self, id: Int) -> Exhibit? { @exhibits.first_where(each => each.id == id) }

pub fn Trial.in_order(self) -> List<Exhibit> { @exhibits.sorted_by(each => each.mark.sort_key()) }

pub fn Trial.witness(self) -> Text? { proceedings.witness_on_stand(@proceedings) }

pub fn Trial.has_rested(self, side: Side) -> Bool { proceedings.has_rested(@proceedings, side) }

// Whose case is being heard.
pub fn Trial.presenting_side(self) -> Side {
  if @has_rested(:plaintiff) { :defense } else { :plaintiff }
}

fn Trial.position_of(self, id: Int) -> Size {
  @exhibits.find_where(each => each.id == id) else fail Refusal.no_such_exhibit
}

// Returns the new exhibit's id.
pub fn Trial.add(edit self, listing: Listing) -> Int {
  claim if succeeds {
    @exhibits[..@exhibits.size - 1] == old @exhibits
      and @exhibits[@exhibits.size - 1].history.is_empty()
  }

  claim succeeds == every each in old @exhibits { not each.mark.is_same_as(listing.mark) }
  claim if succeeds {
    @exhibits.last() is some(added) and added.id == result and law.is_listed_as(added, listing)
  }

  claim if fails { identical(self, old self) }

  if clash_with(listing.mark, @exhibits) is not none { fail Refusal.mark_taken }
  @last_id += 1
  @exhibits.push(Exhibit {
    id: @last_id,
    mark: listing.mark,
    title: listing.title,
    page_count: listing.page_count,
  })

  @last_id
}

// Rulings name their pages, so a page that's added here isn't covered by any earlier one.
pub fn Trial.amend(edit self, id: Int, listing: Listing, at: Moment) {
  spec is_free = every each in old @exhibits {
    each.id == id or not each.mark.is_same_as(listing.mark)
  }

  claim succeeds == any each in old @exhibits {
    each.id == id and (each.mark == listing.mark or is_free) and each.can_end_at(listing.page_count)
  }

  claim if fails { identical(self, old self) }
  claim @exhibits.map(each => each.history) == (old @exhibits).map(each => each.history)
  claim every index in 0..@exhibits.size {
    (before, after) = ((old @exhibits)[index], @exhibits[index])
    if succeeds and before.id == id {
      after.id == id and law.is_listed_as(after, listing)
    } else {
      after == before
    }
  }

  // A change to an exhibit that's in the minutes adds one line, and nothing else adds any.
  claim @proceedings == old @proceedings
  claim every before in old @exhibits {
    if succeeds and before.id == id {
      was = Listing { mark: before.mark, title: before.title, page_count: before.page_count }
      line = Correction { number: @last_number, at, change: :amended(id, was, listing) }
      if before.history.is_empty() or was == listing {
        @corrections == old @corrections
      } else {
        @corrections == old @corrections + [line]
      }
    }
  }

  // The jury gets no page more or less for it, even if the page count has changed.
  claim every index in 0..@exhibits.size {
    every page: Int {
      @exhibits[index].pages_for_jury().has(page)
        == (old @exhibits)[index].pages_for_jury().has(page)
    }
  }

  position = @position_of(id)
  if clash_with(listing.mark, @exhibits, id: id) is not none { fail Refusal.mark_taken }
  edit amended = @exhibits[position]
  if not amended.can_end_at(listing.page_count) { fail Refusal.pages_in_use }

  was = Listing { mark: amended.mark, title: amended.title, page_count: amended.page_count }
  amended.mark = listing.mark
  amended.title = listing.title
  amended.page_count = listing.page_count
  if was == listing or amended.history.is_empty() { return }

  @last_number += 1
  @corrections.push(Correction { number: @last_number, at, change: :amended(id, was, listing) })
}

pub fn Trial.remove(edit self, id: Int) {
  claim succeeds == any each in old @exhibits { each.id == id and each.history.is_empty() }
  claim if fails { identical(self, old self) }
  claim if succeeds { @exhibits == (old @exhibits).filter(each => each.id != id) }
  claim @proceedings == old @proceedings and @last_id == old @last_id

  position = @position_of(id)
  if not @exhibits[position].history.is_empty() { fail Refusal.exhibit_in_use }
  _ = @exhibits.remove(position)
}

// This adds what it's given and nothing more.
pub fn Trial.record(edit self, id: Int, act: Act, pages: Pages, at: Moment, note: Str = "") {
  claim if fails { identical(self, old self) }

  // The judge can admit any of an exhibit's pages, whatever came before.
  claim every each in old @exhibits {
    if each.id == id
        and act is :admitted(_)
        and not pages.is_empty()
        and pages.fits(each.page_count) {
      succeeds
    }
  }

  // And can strike any that are in evidence.
  claim every each in old @exhibits {
    if each.id == id
        and act is :struck
        and not pages.is_empty()
        and pages.fits(each.page_count)
        and (every page in 1..=each.page_count {
          if pages.has(page) { law.is_admitted_and_not_struck(each.history, page) }
        }) {
      succeeds
    }
  }

  // That exhibit gets one new entry, and nothing else changes. The entry has the latest number, by
  // which Undo finds it, and names whoever is on the stand.
  claim @proceedings == old @proceedings and @corrections == old @corrections
  claim @exhibits.size == old @exhibits.size
  claim every index in 0..@exhibits.size {
    (before, after) = ((old @exhibits)[index], @exhibits[index])
    if succeeds and before.id == id {
      made = Entry { number: @last_number, at, witness: old @witness(), act, pages, note }
      after == Exhibit { ..before, history: after.history }
        and after.history == before.history + [made]
        and mark_at(@corrections, after, @last_number) == after.mark
    } else {
      after == before
    }
  }

  @append(@position_of(id), act, pages, at, note, none)
}

// Enters all of the drafts in turn, or else none of them.
pub fn Trial.record_group(edit self, drafts: [Draft], at: Moment) {
  claim if fails { identical(self, old self) }
  claim if succeeds { changes.has_entered(old self, self, drafts, drafts.size, at) }
  claim if succeeds {
    every draft in drafts {
      any each in old @exhibits { each.id == draft.id }
    }
  }

  claim changes.springs_no_surprise(old @exhibits, @exhibits)

  // The judge can admit any pages at once, unless one stands ruled against.
  spec are_plain = every draft in drafts {
    any each in old @exhibits { law.is_plain_admission(draft, each) }
  }

  claim if are_plain { succeeds }

  group: Group? = if drafts.size > 1 {
    Group { first: @last_number + 1, last: @last_number + drafts.size }
  } else {
    none
  }

  var next = copy self
  for turn, draft in drafts {
    invariant changes.has_entered(self, next, drafts, turn, at)

    position = @position_of(draft.id)
    prove if are_plain { law.is_plain_admission(draft, @exhibits[position]) }
    if @exhibits[position].mark != draft.mark { fail Refusal.cover_changed }
    if needs_own_entry(draft, @exhibits[position]) { fail Refusal.only_alone }
    next.append(position, draft.act, draft.pages, at, "", group)
  }

  self = next
}

// These are asked about first, one exhibit at a time.
fn needs_own_entry(draft: Draft, exhibit: Exhibit) -> Bool {
  claim not (result and law.is_plain_admission(draft, exhibit))

  draft.act.is_about_a_copy()
    or (draft.act is :admitted(_) and not ruled_against(exhibit, draft.pages).is_empty())
}

// This is the only way that an entry gets into a history.
fn Trial.append(
  edit self,
  position: Size,
  act: Act,
  pages: Pages,
  at: Moment,
  note: Str,
  group: Group?,
) {
  proved require if group is some(lines) { lines.first <= @last_number + 1 <= lines.last }

  if not @exhibits[position].accepts(act, pages) { fail Refusal.out_of_order }
  witness = @witness()
  @last_number += 1
  @exhibits[position].history.push(Entry {
    number: @last_number,
    at,
    witness,
    act,
    pages,
    note,
    group,
  })
}

pub fn Trial.proceed(edit self, step: Step, at: Moment) {
  // Nothing is deemed admitted, withdrawn or waived because a witness leaves or a side rests.
  claim identical(@exhibits, old @exhibits)
  claim if fails { identical(self, old self) }
  claim if succeeds {
    @proceedings == old @proceedings + [Proceeding { number: @last_number, at, step }]
  }

  if not proceedings.can_follow(@proceedings, step) { fail Refusal.out_of_order }
  @last_number += 1
  @proceedings.push(Proceeding { number: @last_number, at, step })
}

// Marks a line of the minutes as the clerk's mistake, and adds a line that says so.
pub fn Trial.void(edit self, number: Int, now: Moment) {
  // Any line but a correction can be voided, unless another answers it.
  claim succeeds
    == ((any each in old @proceedings { each.number == number }) or any each in old @exhibits {
      any at in 0..each.history.size {
        each.history[at].number == number and not law.is_answered(each.history, at)
      }
    })

  claim if fails { identical(self, old self) }

  // A line is voided just once, so a second try adds nothing.
  claim if succeeds and law.is_unvoided(old self, number) {
    @corrections
      == old @corrections + [Correction { number: @last_number, at: now, change: :voided(number) }]
  } else {
    self == old self
  }

  // That line becomes void, and no other entry or proceeding changes.
  claim has_same_outline(old self, self)
  claim if succeeds {
    every index in 0..@exhibits.size {
      every at in 0..@exhibits[index].history.size {
        was = (old @exhibits)[index].history[at]
        @exhibits[index].history[at]
          == Entry { ..was, is_void: was.is_void or was.number == number }
      }
    }
  }

  claim if succeeds {
    every at in 0..@proceedings.size {
      was = (old @proceedings)[at]
      @proceedings[at] == Proceeding { ..was, is_void: was.is_void or was.number == number }
    }
  }

  if @proceedings.find_where(each => each.number == number) is some(position) {
    if @proceedings[position].is_void { return }
    @proceedings[position].is_void = true
  } else {
    (owner, position) = @find_entry(number)
    if @exhibits[owner].is_answered(position) { fail Refusal.entry_answered }
    if @exhibits[owner].history[position].is_void { return }
    @exhibits[owner].history[position].is_void = true
  }

  @last_number += 1
  @corrections.push(Correction { number: @last_number, at: now, change: :voided(number) })
}

// The numbers of a group's lines that aren't void, in order.
fn Trial.unvoided_in(self, group: Group) -> List<Int> {
  claim every number: Int {
    result.has(number) == law.is_unvoided_in(@exhibits, group, number)
  }

  @exhibits
    .flat_map(each => each.history.filter(made => made.group == group and not made.is_void))
    .map(made => made.number)
    .sorted()
}

// Voids all of a group's lines that aren't void yet, or else none of them.
pub fn Trial.void_group(edit self, group: Group, now: Moment) {
  claim fails == any each in old @exhibits {
    any at in 0..each.history.size {
      each.history[at].group == group
        and not each.history[at].is_void
        and law.is_answered(each.history, at)
    }
  }

  claim if fails { identical(self, old self) }

  // Those lines become void, and no other entry or proceeding changes.
  claim has_same_outline(old self, self) and @proceedings == old @proceedings
  claim if succeeds {
    every index in 0..@exhibits.size {
      every at in 0..@exhibits[index].history.size {
        was = (old @exhibits)[index].history[at]
        @exhibits[index].history[at] == Entry { ..was, is_void: was.is_void or was.group == group }
      }
    }
  }

  // Each gets one correction, and nothing else does.
  claim if succeeds {
    every line: Int {
      law.times_voided(@corrections, line) - law.times_voided(old @corrections, line)
        == if law.is_unvoided_in(old @exhibits, group, line) { 1 } else { 0 }
    }
  }

  for each in @exhibits {
    for position, made in each.history {
      if made.group == group and not made.is_void and each.is_answered(position) {
        fail Refusal.group_answered
      }
    }
  }

  numbers = @unvoided_in(group)
  for done, number in numbers {
    invariant has_same_outline(old self, self) and @proceedings == old @proceedings
    invariant every index in 0..@exhibits.size {
      every at in 0..@exhibits[index].history.size {
        was = (old @exhibits)[index].history[at]
        @exhibits[index].history[at]
          == Entry { ..was, is_void: was.is_void or numbers[..done].has(was.number) }
      }
    }

    invariant every line: Int {
      law.times_voided(@corrections, line) - law.times_voided(old @corrections, line)
        == if numbers[..done].has(line) { 1 } else { 0 }
    }

    prove law.is_unvoided(self, number) == not numbers[..done].has(number)
    @void(number, now)
  }
}

pub fn Trial.annotate(edit self, number: Int, witness: Text?, note: Str) {
  claim succeeds == any each in old @exhibits {
    any made in each.history { made.number == number }
  }

  // That entry gets the witness and the note, and nothing else changes.
  claim has_same_outline(old self, self) and @proceedings == old @proceedings
  claim @corrections == old @corrections
  claim every index in 0..@exhibits.size {
    every at in 0..@exhibits[index].history.size {
      was = (old @exhibits)[index].history[at]
      @exhibits[index].history[at]
        == if was.number == number { Entry { ..was, witness, note } } else { was }
    }
  }

  claim sends_the_same(old @exhibits, @exhibits)

  (owner, position) = @find_entry(number)
  edit annotated = @exhibits[owner].history[position]
  annotated.witness = witness
  annotated.note = note
}

// Gives, rewords or removes a limit. The jury's sheet shows it, so each change is minuted.
pub fn Trial.set_limit(edit self, number: Int, limit: Limit?, at: Moment) {
  claim succeeds == any each in old @exhibits {
    any made in each.history {
      made.number == number and not made.is_void and made.act is :admitted(_)
    }
  }

  // That admission gets just these words, and every other keeps its own.
  claim every line: Int {
    limit_of(@corrections, line)
      == if succeeds and line == number { limit } else { limit_of(old @corrections, line) }
  }

  claim if succeeds and limit != limit_of(old @corrections, number) {
    @corrections
      == old @corrections
        + [Correction { number: @last_number, at, change: :limited(number, limit) }]
  } else {
    self == old self
  }

  // No page goes on the jury list or comes off it, and no loose end is made or settled.
  claim identical(@exhibits, old @exhibits) and @proceedings == old @proceedings

  (owner, position) = @find_entry(number)
  made = @exhibits[owner].history[position]
  if made.is_void or made.act is not :admitted(_) { fail Refusal.not_an_admission }
  if limit_of(@corrections, number) == limit { return }

  @last_number += 1
  @corrections.push(Correction { number: @last_number, at, change: :limited(number, limit) })
}

pub fn Trial.respell_witness(edit self, wrong: Str, right: Str) {
  // The name is corrected wherever it stands, and nothing else changes.
  claim has_same_outline(old self, self) and @corrections == old @corrections
  claim every index in 0..@exhibits.size {
    every at in 0..@exhibits[index].history.size {
      @exhibits[index].history[at]
        == changes.respelled((old @exhibits)[index].history[at], wrong, right)
    }
  }

  claim every at in 0..@proceedings.size {
    was = (old @proceedings)[at]
    @proceedings[at] == match was.step {
      :called(name, by) if name == wrong => Proceeding { ..was, step: :called(right, by) }
      :stepped_down(name) if name == wrong => Proceeding { ..was, step: :stepped_down(right) }
      else => was
    }
  }

  claim sends_the_same(old @exhibits, @exhibits)

  for edit each in @proceedings {
    match edit each.step {
      :called(name, _) | :stepped_down(name) if name == wrong => name = right
      else => {}
    }
  }

  for edit each in @exhibits { respell_in(edit each.history, wrong, right) }
}

fn respell_in(edit history: List<Entry>, wrong: Str, right: Str) {
  claim history.size == old history.size
  claim every at in 0..history.size {
    history[at] == changes.respelled((old history)[at], wrong, right)
  }

  for edit made in history {
    if made.witness == wrong { made.witness = right }
  }
}

fn Trial.find_entry(self, number: Int) -> (Size, Size) {
  for owner, each in @exhibits {
    if each.history.find_where(made => made.number == number) is some(position) {
      return (owner, position)
    }
  }

  fail Refusal.no_such_entry
}
