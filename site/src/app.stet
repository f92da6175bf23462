import widgets/dialog
import widgets/toasts
import widgets/tooltips
import ./desk
import ./views/courtroom { Courtroom }
import ./views/masthead { Masthead }
import ./views/prompts { OpenPrompt }

view Page() {
  <div class="app">
    <Masthead/>
    <main><Courtroom/></main>
    if desk.prompt is some(prompt) { <OpenPrompt prompt={prompt}/> }
    <dialog.ConfirmDialog/>
    <toasts.ToastList/>
    <tooltips.Tooltips/>
  </div>
}
