import icons { Icon }
import ../state/listening
import ./handbook { Handbook }
import ./street_dialog { StreetDialog }

pub view Masthead() {
  var is_choosing_house = false
  var is_reading_help = false

  <header>
    <h1><img src="/icon.svg" alt=""/>"Knock on the Pipes"</h1>
    <button class="ghost" aria-label="Houses" on.click={@is_choosing_house = true}>
      <Icon name={icons.house}/><span class="wide-only">"Houses"</span>
    </button>
    <button class="ghost" aria-label="How to play" on.click={@is_reading_help = true}>
      <Icon name={icons.book_open}/><span class="wide-only">"How to play"</span>
    </button>
    <button
      class="ghost icon"
      aria-label="Mute"
      aria-pressed={listening.is_muted}
      on.click={listening.toggle_mute()}
    >
      <Icon name={if listening.is_muted { icons.volume_x } else { icons.volume_2 }}/>
    </button>
  </header>
  if @is_reading_help { <Handbook on.close={@is_reading_help = false}/> }
  if @is_choosing_house { <StreetDialog on.close={@is_choosing_house = false}/> }
}
