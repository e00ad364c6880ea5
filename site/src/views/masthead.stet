import icons { Icon }
import ../state/listening
import ./street_dialog { StreetDialog }

pub view Masthead() {
  var is_choosing_house = false

  <header>
    <h1><img src="/icon.svg" alt=""/>"Knock on the Pipes"</h1>
    <button class="ghost" aria-label="Houses" on.click={@is_choosing_house = true}>
      <Icon name={icons.house}/><span class="wide-only">"Houses"</span>
    </button>
    <button
      class="ghost icon"
      aria-label="Mute"
      aria-pressed={listening.is_muted}
      on.click={listening.toggle_mute()}
    >
      <Icon name={if listening.is_muted { icons.volume_x } else { icons.volume_2 }}/>
    </button>
  </header>
  if @is_choosing_house { <StreetDialog on.close={@is_choosing_house = false}/> }
}
