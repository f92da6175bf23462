// What the keyboard can do. One list feeds the keys, the palette and the help sheet.
import widgets/shortcuts { Command, Keys }
import ./court
import ./desk { Prompt, Screen }
import ./rules/taps { Tap }

pub type Move =
  | tap(Tap)
  | step(Int)
  | find
  | type_pages
  | clear_pages
  | ask(Prompt)
  | show(Screen)
  | open(Int)

// An entry can be made by a key only while its exhibit is in sight.
pub live available = if desk.screen == :courtroom {
  in_courtroom() + anywhere()
} else {
  anywhere()
}

pub live for_help = in_courtroom() + anywhere()

pub live for_palette = court.exhibits.map(
  each => command(:open(each.id), "{each.mark.text()} {each.title}", "")
) + anywhere()

fn command(id: Move, label: Str, keys: Str) -> Command<Move> {
  Command { id, label, keys: Keys.of(keys) else panic("those aren't keys") }
}

fn in_courtroom() -> List<Command<Move>> {
  Tap.all.map(tap => command(:tap(tap), tap.label, tap.shortcut)) + [
    command(:type_pages, "Type pages", "p"),
    command(:clear_pages, "Clear the pages", "escape"),
    command(:find, "Find an exhibit", "/"),
    command(:step(-1), "Previous exhibit", "["),
    command(:step(1), "Next exhibit", "]"),
  ]
}

fn anywhere() -> List<Command<Move>> {
  Screen.all.map(screen => command(:show(screen), screen.label, "g {Int(screen) + 1}")) + [
    command(:ask(:listing(none)), "Add an exhibit", "n"),
    command(:ask(:witness), "Call a witness", "t"),
    command(:ask(:palette), "Jump to anything", "mod+k"),
    command(:ask(:help), "Keyboard shortcuts", "?"),
  ]
}

pub fn run(move: Move) {
  match move {
    :tap(tap) => desk.press(tap)
    :step(offset) => step(offset)
    :find => Window.focus("find")
    :type_pages => Window.focus("pages")
    :clear_pages => desk.clear_pages()
    :ask(prompt) => desk.ask(prompt)
    :show(screen) => desk.show(screen)
    :open(id) => desk.open(id)
  }
}

fn step(offset: Int) {
  position = court.exhibits.find_where(each => each.id == desk.exhibit?.id) else return
  if court.exhibits.get(position + offset) is some(next) { desk.open(next.id) }
}
