// The frame of the page, and which screen is in it.
import browser
import widgets/dialog
import widgets/toasts
import ./evening { Evening, round_count }
import ./game
import ./hunting { Hunting }
import ./notebook { Notebook }
import ./picture { Gradients }
import ./results { Results }
import ./reveal { Reveal }
import ./saving
import ./tracing { Tracing }
import ./welcome { Welcome }

// Saved evenings can't be got back, so only these write to storage, and forgetting asks first.
claim never uses Storage.set except [
  saving.note_as_seen,
  saving.add_to_notebook,
  saving.forget_evenings,
]

claim never uses saving.note_as_seen except [game.begin_hunt]
claim never uses saving.add_to_notebook except [game.finish_and_save_evening]
claim before saving.forget_evenings() { dialog.confirm returned true }

// A notebook only grows, so the way to lose evenings is to put a new one in its place.
claim never uses Notebook.new except [saving.forget_evenings, saving.saved]

// Only a link gets an evening that wasn't dealt, as the page opens or when a question is chosen.
claim never uses Evening.new except [game.first_evening, Evening.asking]

view Page() {
  <div class="page dark" on.keydown.escape={pause_by_key(event)}>
    <Gradients/>
    <Masthead/>
    <main class.stage={game.phase != :results}>
      match game.phase {
        :welcome => <Welcome/>
        :tracing => <Tracing/>
        :hunting => <Hunting/>
        :revealing => if game.hunt?.outcome is some(outcome) { <Reveal outcome={outcome}/> }
        :results => <Results/>
      }
    </main>
    <dialog.ConfirmDialog/>
    <toasts.ToastList/>
  </div>
}

// This is heard wherever the focus is. If a held key repeated it, the map would strobe.
fn pause_by_key(event: KeyEvent) {
  if game.phase == :hunting and not event.repeat { game.set_paused(not game.is_paused) }
}

view Masthead() {
  <header id="top" class="masthead">
    <h1>"The Alleys " <em>"at Dusk"</em></h1>
    match game.phase {
      :welcome => {}
      :results => <button class="ghost small" on.click={game.return_with_new_deal()}>
        "Back to the start"
      </button>
      else => <div class="row">
        <p class="lanterns">
          <span>"Round {game.round_index + 1} of {round_count}"</span>
          for index in 0..round_count { <i class.lit={index <= game.round_index}></i> }
        </p>
        <button class="ghost small" on.click={ask_to_leave()}>"Leave"</button>
      </div>
    }
  </header>
}

action ask_to_leave() {
  skip if running

  game.set_paused(true)
  is_sure = await dialog.confirm(
    "Leave this evening?",
    detail: "Its rounds so far won't be counted.",
    accept: "Leave the evening",
    decline: "Stay",
  )
  if is_sure { game.return_with_new_deal() }
}

// A browser may keep a page that's left, and wake it as it was for Back or Forward. Switching tabs
// sends no such event.
task drop_what_is_left {
  run while game.is_under_way

  window.on_pagehide(event => {
    if event.persisted {
      ask_to_leave.stop()
      game.return_as_if_reloaded()
    }
  })
}
