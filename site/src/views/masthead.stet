import icons { Icon }
import ../state/listening

pub view Masthead() {
  <header>
    <h1><img src="/icon.svg" alt=""/>"Knock on the Pipes"</h1>
    <button
      class="ghost icon"
      aria-label="Mute"
      aria-pressed={listening.is_muted}
      on.click={listening.toggle_mute()}
    >
      <Icon name={if listening.is_muted { icons.volume_x } else { icons.volume_2 }}/>
    </button>
  </header>
}
