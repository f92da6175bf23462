import icons { Icon }
import ../court
import ../desk
import ./case_file { CaseMenu }
import ./witness_stand { WitnessStand }

pub view Masthead() {
  <header class="masthead dark screen-only">
    <span class="seal"><Icon name={icons.scale}/></span>
    <hgroup>
      <h1>{court.caption.title}</h1>
      <p>{court.caption.details()}</p>
    </hgroup>
    <WitnessStand/>
    <CaseMenu/>
    <button
      class="icon wide-only"
      aria-label="Keyboard shortcuts"
      data-tip="Keyboard shortcuts"
      data-tip-keys="?"
      on.click={desk.ask(:help)}
    >
      <Icon name={icons.keyboard}/>
    </button>
  </header>
}
