// Says how the drawing's echoes compare with the wall's.
import icons { Icon }
import ../rules/wording { advice_on }
import ../state/game
import ../state/hand
import ../state/listening

pub view AdvicePanel() {
  <section
    id="advice"
    class="panel"
    class.wrong={listening.finding is some(:differs(_) | :crooked(_) | :loose(_) | :sounds_alike)}
    class.right={listening.finding is some(:matches)}
    role="status"
  >
    if listening.finding is some(verdict) and listening.knock is some(knock) {
      advice = advice_on(verdict, game.house, hand.drawing, knock)
      <h3>{advice.title}</h3>
      <p>{advice.text}</p>
      if verdict is :differs_elsewhere(other) {
        <button on.click={listening.strike(other)}>
          <Icon name={icons.hammer}/>"Try that knock"
        </button>
      }
    } else if listening.knock is none {
      <h3>"Find the forgotten cap"</h3>
      <p>
        "Tap a copper pipe end to knock on it. Chalk the pipes that you think are in the wall, until your echoes match the real ones. Then make your one cut."
      </p>
    } else {
      <h3>"Listening…"</h3>
    }
  </section>
}

pub view Afterword() {
  <section class="panel">
    <h3>"The plaster is off"</h3>
    <p>
      "Knock again to watch each echo find its way through the real pipes. A solid pulse is a peak, and a hollow one is a dip."
    </p>
  </section>
}
