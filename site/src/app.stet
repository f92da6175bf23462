import ./views/courtroom { Courtroom }
import ./views/masthead { Masthead }

view Page() {
  <div class="app">
    <Masthead/>
    <main><Courtroom/></main>
  </div>
}
