import ./game
import ./hunting { Hunting }
import ./picture { Gradients }
import ./reveal { Reveal }
import ./tracing { Tracing }

view Page() {
  <div class="page dark">
    <Gradients/>
    <header class="masthead"><h1>"The Alleys " <em>"at Dusk"</em></h1></header>
    <main class="stage">
      match game.phase {
        :tracing => <Tracing/>
        :hunting => <Hunting/>
        :revealing => if game.hunt?.outcome is some(outcome) { <Reveal outcome={outcome}/> }
      }
    </main>
  </div>
}
