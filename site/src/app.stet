import widgets/dialog
import widgets/toasts
import ./views/courtroom { Courtroom }
import ./views/masthead { Masthead }

view Page() {
  <div class="app">
    <Masthead/>
    <main><Courtroom/></main>
    <dialog.ConfirmDialog/>
    <toasts.ToastList/>
  </div>
}
