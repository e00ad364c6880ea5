import ./state/game
import ./views/board { Board }
import ./views/echo_panel { EchoPanel }

view Page() {
  <div class="page dark">
    <header>
      <h1><img src="/icon.svg" alt=""/>"Knock on the Pipes"</h1>
    </header>
    <main>
      <section class="story">
        <h2>{game.call_out.name} " " <small>"{game.number} Solder Street"</small></h2>
        <p>{game.call_out.story}</p>
      </section>
      <div class="house"><Board/></div>
      <div class="bench"><EchoPanel/></div>
    </main>
  </div>
}
