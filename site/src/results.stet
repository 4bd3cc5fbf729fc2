// What an evening showed.
import browser
import icons { Icon }
import widgets/toasts
import ./game
import ./history { History, UnreadNotice }
import ./links { link_to }
import ./pair_card { PairCard }
import ./saving
import ./score { Tally, Tenths, average, limit_tenths }
import ./wording

live asked = game.evening.question
live scores = game.evening.scores

pub view Results() {
  <UnreadNotice has_untold_loss={saving.has_untold_loss}/>
  <Summary/>
  <Pairs/>
  <History/>
}

view Summary() {
  <section class="summary">
    <div class="panel">
      <h2 tabindex="-1" autofocus>{wording.evening_headline(@asked, @scores)}</h2>
      <p class="story">{wording.who_won(@asked, Tally.of(@scores))}</p>
      if saving.is_replay {
        <p class="hint">
          "You've played these towns before, so this try isn't added to your evenings."
        </p>
      }
      <div class="row">
        <button
          class="primary"
          on.click={
            game.return_with_new_deal()
            game.begin_evening()
          }
        >
          "Play another evening"
        </button>
        <button class="ghost" on.click={copy_link()}>
          <Icon name={icons.link}/>"Copy a link to these towns"
        </button>
      </div>
    </div>
    <dl class="averages">
      <div class="featured">
        <Average
          label={wording.title_of(@asked, :featured)}
          times={@scores.map(it => it.featured)}
        />
      </div>
      <div class="foil">
        <Average label={wording.title_of(@asked, :foil)} times={@scores.map(it => it.foil)}/>
      </div>
    </dl>
  </section>
}

action copy_link() {
  skip if running

  link = "{browser.window.location.origin}{link_to(game.evening)}"
  if await Clipboard.write(link) {
    toasts.show("Copied. Whoever opens it gets the same six rounds.")
  } else {
    toasts.show("This browser wouldn't copy it. The link is {link}", duration: 0s)
  }
}

view Pairs() {
  live times = @scores.flat_map(it => [it.featured else limit_tenths, it.foil else limit_tenths])

  <section>
    <h2 class="chapter">"You saw each town twice"</h2>
    <p class="lead">
      "The second time it was turned and retiled. Its two changes were matched for "
      "{wording.how_matched(@asked)}."
    </p>
    <div class="pairs">
      for i, pair in game.evening.pairs key i {
        <PairCard pair={pair} score={@scores[i]} longest={@times.max() else limit_tenths}/>
      }
    </div>
  </section>
}

view Average(label: Str, times: List<Tenths?>) {
  live missed = times.count(time => time is none)

  <dt>{label}</dt>
  <dd class="figure">{wording.seconds(average(times))}</dd>
  <dd class="hint">
    if @missed == 0 {
      "on average"
    } else {
      "on average, with {@missed.with_noun("miss", "misses")} counted as 60 s"
    }
  </dd>
}
