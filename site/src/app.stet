import widgets/shortcuts
import ./easel
import ./game
import ./panel { Panel }
import ./stage { Stage }

view Page() {
  var listener = shortcuts.Listener()

  <main
    class="night"
    on.keydown={
      if not game.is_drawing { return }
      if @listener.press(event, easel.commands) is some(change) { easel.apply(change) }
    }
  >
    <header>
      <h1>"Train Through a Crack"</h1>
    </header>
    <Stage/>
    <Panel/>
  </main>
}
