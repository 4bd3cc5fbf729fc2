// The end of a round, which shows what changed.
import ./hunt { Outcome }

pub view Reveal(outcome: Outcome) {
  <section class="panel">
    <h2>{headline(outcome)}</h2>
  </section>
}

fn headline(outcome: Outcome) -> Text {
  match outcome {
    :found(ms) => "Spotted in {(F64(ms) / 1000.0).to_fixed(1)} s"
    :out_of_time => "Time ran out"
    :out_of_guesses => "Out of guesses"
    :gave_up => "Here it is"
  }
}
