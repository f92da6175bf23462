// The buttons that make an entry. Each says which pages it would be about before it's pressed.
import icons { Icon }
import ../court
import ../desk
import ../rules/entry { Side }
import ../rules/standing { Standing }
import ../rules/taps { Tap }

pub view TapPad() {
  <div class="pad">
    <section class="counsel" aria-label="Counsel">
      <header>
        <h3 class="eyebrow">"Counsel"</h3>
        <div class="segmented" role="group" aria-label="Who is offering it">
          for side in Side.all {
            name = court.caption.name_of(side)
            <button
              class="small"
              aria-label="{name} is offering"
              aria-pressed={desk.offering_side == side}
              on.click={desk.pick_side(side)}
            >
              {name}
            </button>
          }
        </div>
      </header>
      <div class="taps">
        for tap in Tap.all if not tap.is_ruling { <TapButton tap={tap}/> }
      </div>
    </section>
    <section class="bench" aria-label="The judge rules">
      <header><h3 class="eyebrow"><Icon name={icons.gavel}/>" The judge rules"</h3></header>
      <div class="taps">
        for tap in Tap.all if tap.is_ruling { <TapButton tap={tap}/> }
      </div>
    </section>
  </div>
}

table color_of(tap: Tap) -> Standing {
  :identify         => :identified
  :offer or :object => :offered
  :withdraw         => :withdrawn
  :admit            => :admitted
  :condition        => :conditional
  :reserve          => :reserved
  :exclude          => :excluded
  :strike           => :struck
}

// This is none if the button would cover nothing.
fn reach_in_words(tap: Tap) -> Text? {
  if not desk.has_group {
    pages = desk.reach(tap)
    return if pages.is_empty() { none } else { pages.cite() }
  }

  match desk.group_reach(tap) {
    [] => none
    [(mark, pages)] => "{mark.text()} {pages.cite()}"
    covered => "{covered.size} exhibits"
  }
}

view TapButton(tap: Tap) {
  live reach = reach_in_words(tap)

  <button
    class="tap is-{color_of(tap).name}"
    aria-label={tap.label}
    aria-describedby="reach-{tap.name}"
    aria-keyshortcuts={tap.shortcut}
    disabled={@reach is none}
    on.click={desk.press(tap)}
  >
    <span class="key">{tap.shortcut.upper_ascii()}</span>
    <b>{tap.label}</b>
    <small id="reach-{tap.name}">{@reach else "—"}</small>
  </button>
}
