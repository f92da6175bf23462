// The list for the jury room.
import ./corrections { Correction, limit_of }
import ./entry { Entry, original }
import ./exhibit { Exhibit, Mark }
import ./law
import ./limits { Limit }
import ./pages { Pages }
import ./soundness { is_in_order }
import ./trial { Trial }

// `version` is the one copy of the exhibit from which `pages` are to be taken.
pub data JuryLine {
  id: Int,
  mark: Mark,
  version: Int,
  title: Text,
  pages: Pages,
  limits: List<JuryLimit>,
}

// `pages` has only those that the jury gets, since it mustn't learn of the admission's others.
pub data JuryLimit { admission: Int, pages: Pages, words: Limit }

pub fn JuryLimit.text(self) -> Text { "{@pages.cite()}: {@words}" }

pub spec fn is_line_for(line: JuryLine, exhibit: Exhibit) -> Bool {
  line.mark == exhibit.mark
    and line.title == exhibit.title
    and law.is_last_ordered(exhibit.history, line.version)
    and every page: Int {
      line.pages.has(page)
        == (1 <= page <= exhibit.page_count and law.may_go_to_jury(exhibit.history, page))
    }
}

// The limit is word for word what was last saved for this entry, and has just those of the pages
// that it admits which the jury gets.
pub spec fn is_limit_for(
  limit: JuryLimit,
  entry: Entry,
  sent: Pages,
  corrections: [Correction],
) -> Bool {
  limit.admission == entry.number
    and law.is_last_saved(corrections, entry.number, limit.words)
    and not limit.pages.is_empty()
    and every page: Int {
      limit.pages.has(page) == (law.admits(entry, page) and sent.has(page))
    }
}

// These are the limits on the pages that are sent, each once, in the order of their admissions.
spec fn are_limits_for(
  limits: [JuryLimit],
  history: [Entry],
  sent: Pages,
  corrections: [Correction],
) -> Bool {
  (every limit in limits {
    any entry in history { is_limit_for(limit, entry, sent, corrections) }
  })
    and (every entry in history {
      if limit_of(corrections, entry.number) is not none
          and (any page: Int { law.admits(entry, page) and sent.has(page) }) {
        any limit in limits { limit.admission == entry.number }
      }
    })
    and every later in 0..limits.size {
      every earlier in 0..later { limits[earlier].admission < limits[later].admission }
    }
}

spec fn has_limits_of(line: JuryLine, exhibit: Exhibit, corrections: [Correction]) -> Bool {
  line.mark == exhibit.mark
    and are_limits_for(line.limits, exhibit.history, line.pages, corrections)
}

pub fn jury_list(trial: Trial) -> List<JuryLine> {
  // Each line has exactly the pages of its exhibit that may go, in the version last ordered.
  claim every line in result {
    any exhibit in trial.exhibits { is_line_for(line, exhibit) }
  }

  // And exactly that exhibit's limits.
  claim every line in result {
    any exhibit in trial.exhibits { has_limits_of(line, exhibit, trial.corrections) }
  }

  // An exhibit that's wholly kept out isn't so much as named.
  claim every line in result { not line.pages.is_empty() }

  // No exhibit that has such a page is left out.
  claim every exhibit in trial.exhibits {
    every page in 1..=exhibit.page_count {
      if law.may_go_to_jury(exhibit.history, page) {
        any line in result { line.mark == exhibit.mark and line.pages.has(page) }
      }
    }
  }

  // No exhibit is listed twice, so a replaced version is never beside its replacement.
  claim every later in 0..result.size {
    every earlier in 0..later { result[earlier].mark != result[later].mark }
  }

  var lines = List<JuryLine>()
  for exhibit in trial.exhibits {
    invariant every kept in lines {
      any owner in trial.exhibits { has_limits_of(kept, owner, trial.corrections) }
    }

    line = line_for(exhibit, trial.corrections)
    if not line.pages.is_empty() { lines.push(line) }
  }

  lines.sorted_by(line => line.mark.sort_key())
}

fn line_for(exhibit: Exhibit, corrections: [Correction]) -> JuryLine {
  claim is_line_for(result, exhibit)
  claim if is_in_order(exhibit.history) {
    are_limits_for(result.limits, exhibit.history, result.pages, corrections)
  }

  pages = exhibit.pages_for_jury()
  JuryLine {
    id: exhibit.id,
    mark: exhibit.mark,
    version: exhibit.version(),
    title: exhibit.title,
    pages,
    limits: limits_on(pages, exhibit, corrections),
  }
}

pub fn limits_on(sent: Pages, exhibit: Exhibit, corrections: [Correction]) -> List<JuryLimit> {
  claim if is_in_order(exhibit.history) {
    are_limits_for(result, exhibit.history, sent, corrections)
  }

  var found = List<JuryLimit>()
  for entry in exhibit.history {
    if entry.is_void or entry.act is not :admitted(_) { continue }
    words = limit_of(corrections, entry.number) else continue
    pages = entry.pages.intersection(sent)
    if not pages.is_empty() {
      found.push(JuryLimit { admission: entry.number, pages, words })
    }
  }

  found
}

// These are the harms, as a party would put them on appeal.
pub proof fn jury_is_never_tainted(trial: Trial, index: Size, page: Int) {
  require index < trial.exhibits.size

  spec exhibit = trial.exhibits[index]
  spec is_sent = any line in jury_list(trial) { line.mark == exhibit.mark and line.pages.has(page) }

  // Whatever else was said or left unsaid, the judge was heard to admit this very page.
  claim if is_sent {
    any entry in exhibit.history { law.admits(entry, page) }
  }

  // A page that was struck or excluded stays out unless the judge admitted it afterward.
  claim every at in 0..exhibit.history.size {
    if is_sent and law.strikes_or_excludes(exhibit.history[at], page) {
      any later in at + 1..exhibit.history.size { law.admits(exhibit.history[later], page) }
    }
  }

  // The judge was heard to clear each of its conditions, and for this very page.
  claim every at in 0..exhibit.history.size {
    if is_sent
        and exhibit.history[at].covers(page)
        and exhibit.history[at].act is :admitted(some(_)) {
      any entry in exhibit.history {
        entry.covers(page) and entry.act is :found(about, :satisfied | :lifted) and about == at
      }
    }
  }
}

// A limit never tells the jury of a page that it doesn't get.
pub proof fn limits_give_nothing_away(trial: Trial, line: JuryLine, limit: JuryLimit, page: Int) {
  require jury_list(trial).has(line), line.limits.has(limit), limit.pages.has(page)

  claim line.pages.has(page)
}

// Nor does it get a page without the limit that came with it, whatever was ruled afterward.
pub proof fn no_limit_is_dropped(
  trial: Trial,
  index: Size,
  entry: Entry,
  words: Limit,
  line: JuryLine,
  page: Int,
) {
  require index < trial.exhibits.size, trial.exhibits[index].history.has(entry)
  require law.admits(entry, page), law.is_last_saved(trial.corrections, entry.number, words)
  require jury_list(trial).has(line), line.mark == trial.exhibits[index].mark, line.pages.has(page)

  claim any limit in line.limits { limit.words == words and limit.pages.has(page) }
}

// The jury is never sent to a copy that nobody tendered, or that the judge refused.
pub proof fn jury_gets_a_real_copy(trial: Trial, index: Size, line: JuryLine) {
  require index < trial.exhibits.size
  require jury_list(trial).has(line), line.mark == trial.exhibits[index].mark
  require line.version != original

  spec history = trial.exhibits[index].history
  claim any entry in history { not entry.is_void and entry.act == :tendered(line.version) }
  claim every entry in history { entry.is_void or entry.act != :copy_refused(line.version) }
}
