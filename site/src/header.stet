import icons { Icon }
import ./roll_call { RollCall }

pub view Header() {
  <header>
    <h1><Icon name={icons.tornado}/>"Typhoon Drill Timeline"</h1>
    <RollCall/>
  </header>
}
