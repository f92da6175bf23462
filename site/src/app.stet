import widgets/dialog
import widgets/shortcuts
import widgets/toasts
import widgets/tooltips
import ./commands
import ./desk
import ./views/case_file { Notices }
import ./views/masthead { Masthead }
import ./views/prompts { OpenPrompt }
import ./views/resting { RestButtons }
import ./views/screens { OpenScreen, ScreenTabs }

view Page() {
  var listener = shortcuts.Listener()

  <div
    class="app"
    on.keydown={if @listener.press(event, commands.available) is some(move) { commands.run(move) }}
  >
    <Notices/>
    <Masthead/>
    <nav class="tab-bar screen-only"><ScreenTabs/><RestButtons/></nav>
    <main><OpenScreen/></main>
    if desk.prompt is some(prompt) { <OpenPrompt prompt={prompt}/> }
    <dialog.ConfirmDialog/>
    <toasts.ToastList/>
    <tooltips.Tooltips/>
  </div>
}
