import ./game
import ./stage { Stage }

view Page() {
  <main class="night">
    <header>
      <h1>"Train Through a Crack"</h1>
    </header>
    <Stage/>
    <section class="panel">
      <button class="primary" disabled={game.round.phase != :waiting} on.click={game.send_train()}>
        "Send the train"
      </button>
    </section>
  </main>
}
