// Which exhibits came up while each witness was on the stand.
import unicode
import ./entry { Act, Entry, Side }
import ./exhibit { Exhibit }
import ./pages { Pages }
import ./trial { Trial }

// The pages are those that were identified, offered and admitted during this testimony, whatever
// has become of them since.
pub data IndexLine { exhibit: Exhibit, identified: Pages, offered: Pages, admitted: Pages }

// Each witness once, in the order that they first took the stand.
pub fn witnesses(trial: Trial) -> List<Text> {
  var mentions = List<(Int, Text)>()
  for each in trial.proceedings {
    if not each.is_void and each.step is :called(name, _) { mentions.push((each.number, name)) }
  }

  // A call may have been voided after entries were made under it, and those mustn't drop out.
  for exhibit in trial.exhibits {
    for entry in exhibit.history {
      if not entry.is_void and entry.witness is some(name) { mentions.push((entry.number, name)) }
    }
  }

  var names = List<Text>()
  for (_, name) in mentions.sorted() {
    if not names.has(name) { names.push(name) }
  }

  names
}

// A witness who's recalled keeps one heading, however the name is typed the second time.
pub fn known_spelling(known: [Text], typed: Str) -> Text {
  tidied = unicode.trim(typed).words().list().join(" ")
  wanted = unicode.name_key(tidied)
  known.first_where(name => unicode.name_key(name) == wanted) else tidied
}

pub fn called_by(trial: Trial, name: Str) -> List<Side> {
  Side.all.filter(
    side => trial.proceedings.any(each => not each.is_void and each.step == :called(name, side))
  )
}

// The ids of the exhibits that have been identified with this witness, at any time.
pub fn identified_with(exhibits: [Exhibit], name: Str) -> Set<Int> {
  shown = exhibits.filter(
    exhibit => exhibit.history.any(
      entry => not entry.is_void and entry.act == :identified and entry.witness == name
    )
  )
  Set.of(shown.map(exhibit => exhibit.id))
}

// With no witness, this gives what was done while the stand was empty.
pub fn lines_for(exhibits: [Exhibit], witness: Text?) -> List<IndexLine> {
  exhibits.filter_map(exhibit => {
    entries = exhibit.history.filter(entry => not entry.is_void and entry.witness == witness)
    if entries.is_empty() { return none }
    IndexLine {
      exhibit,
      identified: pages_in(exhibit, entries, act => act is :identified),
      offered: pages_in(exhibit, entries, act => act is :offered(_)),
      admitted: pages_in(exhibit, entries, act => act is :admitted(_)),
    }
  })
}

fn pages_in(exhibit: Exhibit, entries: [Entry], is_wanted: fn(Act) -> Bool) -> Pages {
  wanted = entries.filter(entry => is_wanted(entry.act))
  Pages.matching(exhibit.page_count, page => wanted.any(entry => entry.pages.has(page)))
}
