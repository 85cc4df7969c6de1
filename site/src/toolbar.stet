// The choice of role, and the two switches.
import icons { Icon }
import ./duet { Role }
import ./focus
import ./playback
import ./session
import ./sound_switch
import ./speaker { Speaker }

pub view Toolbar() {
  <focus.Buttons class="toolbar">
    <div class="segmented" role="group" aria-label="Your role">
      <RoleButton role={:pounder} label="I pound"/>
      <RoleButton role={:turner} label="I turn"/>
      <RoleButton role={:listener} label="Just listen"/>
    </div>
    <button
      type="button"
      class="second"
      aria-pressed={session.duet.has_kofi()}
      disabled={playback.is_listening_back}
      on.click={session.change(:toggle_kofi)}
    >
      <Icon name={icons.users}/>
      <span>"Second pestle"</span>
    </button>
    <button
      type="button"
      class="icon"
      aria-label="Sound"
      aria-pressed={sound_switch.is_on}
      on.click={sound_switch.toggle()}
    >
      <Icon name={if sound_switch.is_on { icons.volume_2 } else { icons.volume_x }}/>
    </button>
  </focus.Buttons>
}

view RoleButton(role: Role, label: Str) {
  <button
    type="button"
    aria-pressed={session.role == role}
    disabled={playback.is_listening_back}
    on.click={
      Speaker.wake()
      session.change(:take_role(role))
    }
  >
    {label}
  </button>
}
