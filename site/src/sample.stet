// A made-up trial, caught in the middle of an expert's testimony, for a first visit to explore.
import ./rules/entry { Act }
import ./rules/exhibit { Listing, Mark, Number, Party }
import ./rules/pages { PageCount, Pages }
import ./rules/proceedings { Step }
import ./rules/trial { Caption, Trial }

const exhibits: List<(Party, Number, Text, PageCount)> = [
  (:plaintiff, "1", "Will of Edith Marlowe, 2019", 6),
  (:plaintiff, "2", "Disputed codicil, March 2025", 2),
  (:plaintiff, "3", "Letters from Edith to her sister Ruth", 9),
  (:plaintiff, "4", "Text messages, Edith and Julian Voss", 12),
  (:plaintiff, "5", "Care home visitors' book", 4),
  (:plaintiff, "6", "Unsigned letter to the bank", 1),
  (:plaintiff, "7", "Emails from Voss to his accountant", 8),
  (:plaintiff, "8", "Voicemail transcript, February 9", 3),
  (:plaintiff, "9", "Chart of spelling habits", 2),
  (:plaintiff, "10", "Family group chat", 14),
  (:plaintiff, "11", "Birthday cards, 2015 to 2024", 10),
  (:defense, "1", "Letter from Edith to her doctor", 2),
  (:defense, "2", "Edith's diary, spring 2025", 7),
  (:defense, "3", "Dr. Okafor's first draft report", 11),
  (:joint, "1", "Agreed timeline", 3),
]

// An entry has an exhibit's mark, what happened, and the pages.
type Cue = step(Step) | entry(Text, Act, Text)

const script: List<Cue> = [
  :entry("J-1", :admitted(none), "1-3"),
  :step(:called("Ruth Marlowe", :plaintiff)),
  :entry("P-1", :identified, "1-6"),
  :entry("P-1", :offered(:plaintiff), "1-6"),
  :entry("P-1", :admitted(none), "1-6"),
  :entry("P-3", :identified, "1-9"),
  :entry("P-3", :offered(:plaintiff), "1-9"),
  :entry("P-3", :admitted(none), "1-9"),
  :entry("P-3", :tendered(1), "4, 7"),
  :entry("P-3", :substituted(1), "1-9"),
  :entry("P-5", :identified, "1-4"),
  :entry("P-5", :offered(:plaintiff), "1-4"),
  :entry("P-5", :admitted("The home's manager must authenticate it"), "1-4"),
  :entry("D-1", :identified, "1-2"),
  :entry("D-1", :offered(:defense), "1-2"),
  :entry("D-1", :admitted(none), "1-2"),
  :step(:stepped_down("Ruth Marlowe")),
  :step(:called("Dr. Imani Okafor", :plaintiff)),
  :entry("P-2", :identified, "1-2"),
  :entry("P-2", :offered(:plaintiff), "1-2"),
  :entry("P-2", :admitted(none), "1-2"),
  :entry("P-3", :identified, "2-5, 9"),
  :entry("P-3", :struck, "9"),
  :entry("P-6", :identified, "1"),
  :entry("P-4", :identified, "1-12"),
  :entry("P-4", :tendered(1), "2, 5"),
  :entry("P-4", :substituted(1), "1-12"),
  :entry("P-4", :offered(:plaintiff), "1-12"),
  :entry("P-4", :admitted(none), "1-6"),
  :entry("P-4", :excluded, "7-8"),
  :entry("P-4", :objected(:defense, "Hearsay"), "9-12"),
]

const pace = 3m

pub fn trial_until(now: Moment) -> Trial {
  play(now - pace * script.size) catch _ { panic("the sample breaks a rule") }
}

fn play(start: Moment) -> Trial {
  var played = Trial(Caption {
    title: "Marlowe v. Voss",
    docket: "26-CV-0412",
    court: "Superior Court, Alder County",
    judge: "Hon. Beatriz Lindqvist",
  })

  for (party, number, title, page_count) in exhibits {
    _ = played.add(Listing { mark: Mark { party, number }, title, page_count })
  }

  for index, cue in script {
    at = start + pace * index
    match cue {
      :step(step) => played.proceed(step, at)
      :entry(mark, act, numbers) => {
        named = copy (played.exhibits.first_where(each => each.mark.text() == mark)
          else panic("it's listed"))
        played.record(
          named.id,
          act,
          Pages.parse(numbers, named.page_count) else panic("it has those pages"),
          at,
        )
      }
    }
  }

  played
}
