// Small pieces that several screens draw.
import ../rules/exhibit { Exhibit, Mark }
import ../rules/standing { Standing }

// An exhibit's mark, in the color of its party's stickers.
pub view Sticker(mark: Mark, version: Int = 0) {
  <span class="sticker party-{mark.party.name}">{mark.of_version(version)}</span>
}

// Which of an exhibit's pages have each standing.
pub view Standings(exhibit: Exhibit, leaving_out: Standing? = none) {
  <ul class="standings">
    for kind in Standing.all if kind != leaving_out {
      pages = exhibit.pages_that_are(kind)
      if pages.is_empty() { continue }
      <li class="standing is-{kind.name}">"{kind.label} {pages.cite()}"</li>
    }
  </ul>
}
