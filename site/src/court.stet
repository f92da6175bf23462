// The trial that this browser holds. Every change goes through here, and is saved at once.
import json { Json }
import page
import storage
import widgets/dialog
import widgets/toasts
import ./rules/entry { Act, Group, original }
import ./rules/exhibit { Exhibit, Listing }
import ./rules/limits { Limit }
import ./rules/loose_ends { loose_ends_of }
import ./rules/minutes { summary_of }
import ./rules/pages { Pages }
import ./rules/proceedings { Step }
import ./rules/read_back { ReadBack }
import ./rules/taps { is_overtaken }
import ./rules/trial { Caption, Refusal, Trial }
import ./rules/void_question { question_for }
import ./rules/voiding { Lines }
import ./sample

const storage_key = "trial"

// `opening` is new each time that a case is opened, which tells that apart from a change to one.
data Saved { trial: Trial, is_sample: Bool, opening: Text = "" }
Saved is Json

var opened_at = Clock.now()

live store = storage.slot(
  storage_key,
  Saved { trial: sample.trial_until(@opened_at), is_sample: true },
  area: :unsent,
  on.outside_change: withdraw_offers(),
)

// A save moves text that can't be read to this key.
live set_aside = storage.slot(
  "{storage_key}.unread",
  Text(""),
  from_text: text => Text(text),
  to_text: text => text,
  area: :unsent,
)

pub live record = @store.value.trial
pub live is_sample = @store.value.is_sample
pub live opening = @store.value.opening
pub live is_unreadable = @store.is_unreadable
pub live has_unread_text = @is_unreadable or @set_aside.found is not none
pub live has_save_failed = @store.has_failed
pub live caption = @record.caption
pub live exhibits = @record.in_order()
pub live loose_count = @exhibits.sum(each => loose_ends_of(each).size)

pub fn unread_text() -> Text {
  if @is_unreadable { Storage.get(:unsent, storage_key) else "" } else { @set_aside.value }
}

pub action switch_to(next: Trial, as_sample: Bool = false, is_checked: Bool = true) {
  skip if running

  seen = copy @store.value
  may_open = is_checked
    or await dialog.confirm(
      "Open a backup that can't be checked?",
      detail: "It's from an earlier version of this page, so there's no telling whether it has been damaged. If you open it, compare its minutes with the transcript.",
      accept: "Open it anyway",
    )
  if not may_open { return }

  may_replace = @is_sample
    or await dialog.confirm(
      "Replace the record of {@caption.title}?",
      detail: "This browser holds one case at a time. Without a backup, this one will be gone for good.",
      accept: "Replace it",
      decline: "Keep it",
      is_destructive: true,
    )
  if not may_replace { return }
  opened = Saved { trial: next, is_sample: as_sample, opening: page.uuid() }

  // The yes was about the record as the clerk saw it, and covers nothing that's been saved since.
  @store.change(saved => {
    if saved != seen { fail Refusal.changed_meanwhile }
    saved = copy opened
  }) catch refusal {
    return toasts.show(refusal.reason, kind: :error)
  }

  withdraw_offers()
}

pub fn open_sample() { switch_to(sample.trial_until(Clock.now()), as_sample: true) }

// A sample that has been given another caption may be someone's real case, and is guarded as one.
pub fn set_caption(edited: Caption) {
  @store.change(saved => {
    saved.is_sample = saved.is_sample and saved.trial.caption == edited
    saved.trial.caption = edited
  })
}

pub fn add(listings: [Listing]) {
  _ = attempt(it => {
    for listing in listings { _ = it.add(listing) }
  })
}

pub fn amend(id: Int, listing: Listing) {
  now = Clock.now()
  _ = attempt(it => it.amend(id, listing, now))
}

pub fn remove(id: Int) { _ = attempt(it => it.remove(id)) }

// `about` is the exhibit as the clerk saw it, which may have been before a dialog opened.
pub fn enter(about: Exhibit, act: Act, pages: Pages, note: Str = "") {
  now = Clock.now()
  is_entered = attempt(it => {
    if act is :admitted(_)
        and it.exhibit(about.id) is some(newest)
        and is_overtaken(pages, about, newest) {
      fail Refusal.overtaken
    }

    if act == :substituted(original)
        and it.exhibit(about.id)?.blacked_out() != about.blacked_out() {
      fail Refusal.copy_changed
    }

    it.record(about.id, act, pages, now, note: note)
  })

  if is_entered { announce(:one(@record.last_number)) }
}

pub fn enter_group(seen: ReadBack) {
  now = Clock.now()
  if not attempt(it => read_back.confirm(edit it, seen, now)) { return }
  last = @record.last_number
  first = last - seen.drafts.size + 1
  announce(if first == last { :one(last) } else { :all(Group { first, last }) })
}

pub fn proceed(step: Step) {
  now = Clock.now()
  if attempt(it => it.proceed(step, now)) { announce(:one(@record.last_number)) }
}

pub fn annotate(number: Int, witness: Text?, note: Str) {
  _ = attempt(it => it.annotate(number, witness, note))
}

pub fn set_limit(number: Int, limit: Limit?) {
  now = Clock.now()
  _ = attempt(it => it.set_limit(number, limit, now))
}

pub fn respell_witness(wrong: Str, right: Str) {
  _ = attempt(it => it.respell_witness(wrong, right))
}

pub action ask_to_void(lines: Lines) {
  skip if running

  forecast = voiding.foresee(@record, lines, Clock.now())
  asked = question_for(@record, lines, forecast)
  is_sure = await dialog.confirm(
    asked.title,
    detail: asked.detail,
    accept: asked.accept,
    is_destructive: true,
  )
  if not is_sure { return }
  now = Clock.now()
  _ = attempt(it => voiding.confirm(edit it, lines, forecast, now))
}

// Tells the clerk what was entered. Only the latest has Undo, so that it's clear what would go.
action announce(lines: Lines) {
  restart if running

  if await toasts.show_with_button(summary_of(@record, lines), "Undo") { undo(lines) }
}

fn undo(lines: Lines) {
  now = Clock.now()
  _ = attempt(it => voiding.void(edit it, lines, now))
}

// An offer to void an entry knows it by number, which may mean another once the record has changed.
fn withdraw_offers() {
  announce.stop()
  ask_to_void.stop()
}

// Changes the newest saved record, or else tells the clerk why not and returns false.
fn attempt(change: pure fn(edit Trial) fails Refusal) -> Bool {
  @store.change(saved => change(edit saved.trial)) catch refusal {
    toasts.show(refusal.reason, kind: :error)
    return false
  }

  true
}
