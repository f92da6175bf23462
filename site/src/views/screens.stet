import widgets/tabs
import ../court
import ../desk { Screen }
import ../rules/jury { jury_list }
import ./courtroom { Courtroom }
import ./index_by_witness { IndexByWitness }
import ./jury_room { JuryRoom }
import ./minute_book { MinuteBook }
import ./resting { AllLooseEnds }

pub view ScreenTabs() {
  live jury_pages = jury_list(court.record).sum(line => line.pages.count())

  <tabs.Tabs
    id="screens"
    aria-label="Screens"
    items={Screen.all}
    selected={desk.screen}
    on.select={desk.show(value)}
  >
    view label(screen) {
      {screen.label}
      if screen == :loose_ends and court.loose_count > 0 {
        " " <span class="count loose">"{court.loose_count}"</span>
      }
      if screen == :jury {
        " " <span class="count wide-only">{@jury_pages.with_noun("page", "pages")}</span>
      }
    }
  </tabs.Tabs>
}

pub view OpenScreen() {
  <tabs.Panel id="screens" class="screen" key={desk.screen}>
    match desk.screen {
      :courtroom => <Courtroom/>
      :loose_ends => <AllLooseEnds/>
      :index => <IndexByWitness/>
      :jury => <JuryRoom/>
      :minutes => <MinuteBook/>
    }
  </tabs.Panel>
}
