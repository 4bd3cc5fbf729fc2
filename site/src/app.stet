import ./picture { Gradients }
import ./tracing { Tracing }

view Page() {
  <div class="page dark">
    <Gradients/>
    <header class="masthead"><h1>"The Alleys " <em>"at Dusk"</em></h1></header>
    <main class="stage"><Tracing/></main>
  </div>
}
