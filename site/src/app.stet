import widgets/dialog
import widgets/toasts
import widgets/tooltips
import ./desk
import ./views/case_file { Notices }
import ./views/masthead { Masthead }
import ./views/prompts { OpenPrompt }
import ./views/resting { RestButtons }
import ./views/screens { OpenScreen, ScreenTabs }

view Page() {
  <div class="app">
    <Notices/>
    <Masthead/>
    <nav class="tab-bar screen-only"><ScreenTabs/><RestButtons/></nav>
    <main><OpenScreen/></main>
    if desk.prompt is some(prompt) { <OpenPrompt prompt={prompt}/> }
    <dialog.ConfirmDialog/>
    <toasts.ToastList/>
    <tooltips.Tooltips/>
  </div>
}
