// The trial that this browser holds. Every change goes through here, and is saved at once.
import json { Json }
import storage
import widgets/toasts
import ./rules/entry { Act }
import ./rules/exhibit { Exhibit }
import ./rules/loose_ends { loose_ends_of }
import ./rules/pages { Pages }
import ./rules/proceedings { Step }
import ./rules/trial { Refusal, Trial }
import ./rules/wording
import ./sample

data Saved { trial: Trial, is_sample: Bool }
Saved is Json

var opened_at = Clock.now()

live store = storage.slot(
  "trial",
  Saved { trial: sample.trial_until(@opened_at), is_sample: true },
  area: :unsent,
  on.outside_change: announce.stop(),
)

pub live record = @store.value.trial
pub live caption = @record.caption
pub live exhibits = @record.in_order()
pub live loose_count = @exhibits.sum(each => loose_ends_of(each).size)

pub fn enter(about: Exhibit, act: Act, pages: Pages, note: Str = "") {
  now = Clock.now()
  @store.change(saved => saved.trial.record(about.id, act, pages, now, note: note)) catch refusal {
    return explain(refusal)
  }

  announce(
    "{about.mark.text()}, {pages.cite()}. {wording.of_act(act, about, @caption)}",
    @record.last_number,
  )
}

pub fn proceed(step: Step) {
  now = Clock.now()
  @store.change(saved => saved.trial.proceed(step, now)) catch refusal { return explain(refusal) }
  announce(wording.of_step(step, @caption), @record.last_number)
}

pub fn void(number: Int) {
  @store.change(saved => saved.trial.void(number)) catch refusal { explain(refusal) }
}

// Reads a line back to the clerk. Only the latest has Undo, so that it's clear what would go.
action announce(line: Text, number: Int) {
  restart if running

  if await toasts.show_with_button(line, "Undo") { void(number) }
}

fn explain(refusal: Refusal) { toasts.show(refusal.reason, kind: :error) }
