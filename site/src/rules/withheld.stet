// What to keep out of the jury room.
import ./entry { Entry, original }
import ./exhibit { Exhibit }
import ./law

spec fn exists(history: [Entry], version: Int) -> Bool {
  version == original or any entry in history {
    not entry.is_void and entry.act is :tendered(tendered) and tendered == version
  }
}

// The copies that exist but aren't in force: replaced, refused or not yet ruled on.
pub fn other_versions(exhibit: Exhibit) -> List<Int> {
  claim every version: Int {
    result.has(version)
      == (not law.is_last_ordered(exhibit.history, version) and exists(exhibit.history, version))
  }

  var versions: List<Int> = [original]
  for at, entry in exhibit.history {
    invariant every known: Int { versions.has(known) == exists(exhibit.history[..at], known) }

    if not entry.is_void and entry.act is :tendered(version) { versions.push(version) }
  }

  versions.filter(version => version != exhibit.version())
}

pub fn has_anything_withheld(exhibit: Exhibit) -> Bool {
  exhibit.pages_for_jury().count() < exhibit.page_count or not other_versions(exhibit).is_empty()
}
