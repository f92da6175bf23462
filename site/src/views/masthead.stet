import icons { Icon }
import ../court
import ./case_file { CaseMenu }
import ./witness_stand { WitnessStand }

pub view Masthead() {
  <header class="masthead dark screen-only">
    <span class="seal"><Icon name={icons.scale}/></span>
    <hgroup>
      <h1>{court.caption.title}</h1>
      <p>{court.caption.details()}</p>
    </hgroup>
    <WitnessStand/>
    <CaseMenu/>
  </header>
}
