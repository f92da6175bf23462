import random
import test_tabs { BrowserTab, css, open_tab }
import ./clerk {
  choose_group, click_each, confirm, go_to, keep_after_objection, matters, question, rows,
  sheet_totals, store_trial,
}
import ./rules/helpers { any_act, any_pages, drafts_for, limits_to_try, noon, pp, small_trial }
import ./rules/jury { jury_list }

with test_tabs

const unchanged = "The jury list wouldn't change."
const refused = "The jury list wouldn't change, since a later entry has to be voided first."

fn changed(sentences: [Text]) -> Text { "The jury list would change: {sentences.join(" ")}" }

// Whether the question says just this of the jury list, before it quotes what would be voided.
fn warns(asked: Str, expected: Str) -> Bool {
  asked.strip_prefix("{expected} ") is some(quotation)
    and (quotation.starts_with("“") or quotation.starts_with("These lines"))
}

fn ask_about(tab: BrowserTab, mark: Str, number: Int) {
  go_to(tab, "Courtroom")
  click_each(tab, ["Open {mark}", "Change entry {number}", "Void as a mistake…"])
}

test "the question before a void says how the jury list would change" {
  set_time_limit(120s)
  (mark, number, warning, total) = each(
    ("P-3", 23, changed(["p. 9 of P-3-R1 would be added."]), "28 pages in 6 exhibits"),
    (
      "P-3",
      10,
      changed(["P-3 would take P-3-R1's place, uncovering pp. 4, 7."]),
      "27 pages in 6 exhibits",
    ),
    ("P-3", 8, changed(["pp. 1–8 of P-3-R1 would be taken off."]), "19 pages in 5 exhibits"),
    ("P-2", 19, Text(unchanged), "27 pages in 6 exhibits"),
  )
  tab = open_tab("/")
  ask_about(tab, mark, number)
  expect warns(question(tab).detail, warning)
  tab.click("Cancel")
  expect sheet_totals(tab) == ("27 pages in 6 exhibits", "after 31 entries.")
  ask_about(tab, mark, number)
  tab.click("Void it")
  expect sheet_totals(tab) == (total, "after 32 entries.")
}

test "the question names a limit that would go, and pages that a condition would no longer hold" {
  set_time_limit(120s)
  tab = open_tab("/")
  clerk.set_limit(tab, "D-1", 16, "Only to show notice")
  keep_after_objection(tab, "D-1", "pp. 1–2")
  ask_about(tab, "D-1", 16)
  expect warns(question(tab).detail, changed([
    "Entry 16's limit, “Only to show notice”, would go, while pp. 1–2 of D-1 would stay.",
  ]))
  tab.click("Cancel")

  keep_after_objection(tab, "P-5", "pp. 1–4")
  ask_about(tab, "P-5", 13)
  expect warns(question(tab).detail, changed(["pp. 1–4 of P-5 would be added."]))
  tab.click("Void it")
  expect sheet_totals(tab).0 == "31 pages in 7 exhibits"
}

test "the question names an uncovered page only if the jury gets it" {
  tab = open_tab("/")
  click_each(tab, ["Page 5", "Struck"])
  ask_about(tab, "P-4", 27)
  expect warns(question(tab).detail, changed(["P-4 would take P-4-R1's place, uncovering p. 2."]))
  tab.click("Void it")
  expect matters(tab).has("Redacted copy P-4-R1 awaits an order · pp. 2, 5")
  expect sheet_totals(tab) == ("26 pages in 6 exhibits", "after 33 entries.")
  expect rows(tab, 4)[3] == "P-4 | Text messages, Edith and Julian Voss | pp. 1–4, 6 | 5"
}

test "voiding a call empties the stand, and leaves the jury list and the index's heading" {
  tab = open_tab("/")
  go_to(tab, "Minutes")
  tab.click("Void entry 18")
  expect warns(question(tab).detail, unchanged)
  tab.click("Void it")
  expect tab.texts(css(".witness")) == ["Nobody"]
  go_to(tab, "By witness")
  expect tab.texts(css(".paper section:nth-of-type(2) :is(h3, tbody tr > :first-child)"))
    == ["Dr. Imani Okafor", "P-2", "P-3", "P-4", "P-6"]
  expect sheet_totals(tab) == ("27 pages in 6 exhibits", "after 32 entries.")
}

test "the question for one of a group's lines is about it alone, and that for all is about each" {
  set_time_limit(120s)
  tab = open_tab("/")
  choose_group(tab, "P-7 to P-9")
  click_each(tab, ["All pages", "Admitted"])
  confirm(tab, 3)
  tab.click("Struck")
  confirm(tab, 3)
  go_to(tab, "Minutes")
  added: List<Text> = [
    "pp. 1–8 of P-7 would be added.",
    "pp. 1–3 of P-8 would be added.",
    "pp. 1–2 of P-9 would be added.",
  ]
  tab.click("Void entry 35")
  expect warns(question(tab).detail, changed(added[..1]))
  click_each(tab, ["Cancel", "Void all that were entered with entry 35"])
  expect warns(question(tab).detail, changed(added))
  tab.click("Void 3 lines")
  expect sheet_totals(tab) == ("40 pages in 9 exhibits", "after 40 entries.")
}

// Any rulings on two exhibits, some of them entered together, and many with limits.
fn any_hearing(edit rng: random.Rng) -> Trial {
  var heard = small_trial()
  for _ in 0..80 {
    index = rng.below(2)
    earlier = heard.exhibits[index].history.map(entry => entry.pages)
    act = if rng.below(8) == 0 { :admitted(none) } else { any_act(edit rng, earlier.size) }
    pages = any_pages(edit rng, act, earlier)
    {
      if rng.below(4) == 0 {
        heard.record_group(drafts_for(heard, [1, 2], act, pages.numbers()), noon())
      } else {
        heard.record(index + 1, act, pages, noon())
      }

      if act is :tendered(version) {
        heard.record(index + 1, :substituted(version), pages, noon())
      }

      heard.set_limit(heard.last_number, limits_to_try[rng.below(limits_to_try.size)], noon())
    } catch Refusal(_) {}
  }

  heard
}

// The model is a clerk who lays the old jury list beside the new one, and reads out what differs.
fn differences(before: Trial, after: Trial) -> List<Text> {
  var said = List<Text>()
  for exhibit in before.in_order() {
    (was, now) = (
      jury_list(before).first_where(line => line.id == exhibit.id),
      jury_list(after).first_where(line => line.id == exhibit.id),
    )
    (had, has) = (was?.pages else Pages.empty(), now?.pages else Pages.empty())
    (old_version, new_version) = (was?.version else 0, now?.version else 0)
    (old_mark, new_mark) =
      (exhibit.mark.of_version(old_version), exhibit.mark.of_version(new_version))

    added = Pages.matching(6, page => has.has(page) and not had.has(page))
    if not added.is_empty() { said.push("{added.cite()} of {new_mark} would be added.") }
    lost = Pages.matching(6, page => had.has(page) and not has.has(page))
    if not lost.is_empty() { said.push("{lost.cite()} of {old_mark} would be taken off.") }
    (some(old_line), some(new_line)) = (was, now) else continue

    if old_mark != new_mark {
      (hid, hides) = (
        exhibit.tender_of(old_version)?.pages else Pages.empty(),
        exhibit.tender_of(new_version)?.pages else Pages.empty(),
      )
      bare = Pages.matching(6, page => has.has(page) and hid.has(page) and not hides.has(page))
      uncovering = if bare.is_empty() { "" } else { ", uncovering {bare.cite()}" }
      said.push("{new_mark} would take {old_mark}'s place{uncovering}.")
    }

    for limit in old_line.limits {
      left = Pages.matching(6, page => limit.pages.has(page) and has.has(page))
      if left.is_empty() or new_line.limits.any(it => it.admission == limit.admission) { continue }
      said.push(
        "Entry {limit.admission}'s limit, “{limit.words}”, would go, while {left.cite()} of {new_mark} would stay."
      )
    }
  }

  said
}

fn saved_trial(tab: BrowserTab) -> Trial {
  json.decode<Saved>(tab.stored(:unsent, "trial") else panic("it was saved")).trial
}

test "in any hearing, the question names exactly what its void then changes on the jury list" {
  set_time_limit(180s)
  var rng = random.new(26), all_said = ""
  tab = open_tab("/")
  for _ in 0..8 {
    store_trial(tab, any_hearing(edit rng))
    for _ in 0..12 {
      before = saved_trial(tab)
      exhibit = before.exhibits[rng.below(2)]
      unvoided = exhibit.history.filter(
        entry => not entry.is_void
          and (entry.act is :admitted(_) | :struck | :found(_, _) | :substituted(_)
            or rng.below(8) == 0)
      )
      if unvoided.is_empty() { continue }
      entry = unvoided[rng.below(unvoided.size)]
      is_whole = entry.group is not none and rng.below(2) == 0
      click_each(tab, ["Open {exhibit.mark.text()}", "Change entry {entry.number}"])
      tab.click(if is_whole { "Void all that were entered with it…" } else { "Void as a mistake…" })
      asked = question(tab).detail
      tab.click(css("dialog button", showing: "Void"))

      after = saved_trial(tab)
      said = differences(before, after)
      expect said.is_empty() == (jury_list(before) == jury_list(after))
      expect warns(
        asked,
        if after == before { refused } else if said.is_empty() { unchanged } else { changed(said) },
      )
      all_said.add(asked)
    }
  }

  kinds = [
    "added.",
    "taken off.",
    "place.",
    "uncovering",
    "would go",
    unchanged,
    refused,
    "These lines",
  ]
  expect kinds.filter(kind => not all_said.contains(kind)) == []
}

test "nothing is voided if it would no longer do what the question said" {
  var heard = small_trial()
  for _ in 0..2 { heard.record(1, :admitted(none), pp("1-6"), noon()) }
  tab = open_tab("/")
  store_trial(tab, heard)
  ask_about(tab, "P-1", 1)
  expect warns(question(tab).detail, unchanged)

  // A tab that was frozen doesn't hear of another's entry, and so keeps its question.
  heard.void(2, noon())
  store_trial(tab, heard, is_heard: false)
  tab.click("Void it")
  expect tab.is_visible(Refusal.effect_changed.reason) and saved_trial(tab) == heard
}

test "a void that was to be refused is made once its answer is gone, if the list stays as it is" {
  // Without a second condition, voiding the first would send p. 1 to the jury.
  (second, is_made) = each((Act.admitted("A translation"), true), (Act.admitted(none), false))
  var heard = small_trial()
  heard.record(1, :admitted("A custodian"), pp("1-6"), noon())
  heard.record(1, :found(0, :unsatisfied), pp("1-6"), noon())
  heard.record(1, second, pp("1"), noon())
  tab = open_tab("/")
  store_trial(tab, heard)
  ask_about(tab, "P-1", 1)
  expect warns(question(tab).detail, refused)

  heard.void(2, noon())
  store_trial(tab, heard, is_heard: false)
  tab.click("Void it")
  expect saved_trial(tab).exhibits[0].history[0].is_void == is_made
  expect tab.is_visible(Refusal.effect_changed.reason) == not is_made
}

test "the longest limit fits the question, on a phone" {
  var heard = small_trial()
  for _ in 0..2 { heard.record(1, :admitted(none), pp("1-6"), noon()) }
  heard.set_limit(1, limits.parse("W".repeat(200)), noon())
  tab = open_tab("/")
  tab.resize(360, 640)
  store_trial(tab, heard)
  ask_about(tab, "P-1", 1)
  expect question(tab).detail.contains("W".repeat(200))
  expect not tab.overflows_horizontally(css("dialog, dialog p"))
}
