// What all of the player's evenings add up to.
import fields
import extra/data_table
import widgets/dialog
import ./game
import ./score { Score, Tally }
import ./wording

live scores = game.notebook.scores(:way_home)
live tally = Tally.of(@scores)
live verdict = @tally.verdict()

pub view History() {
  var has_opened = false
  live evenings = game.notebook.entries(:way_home).size.with_noun("evening", "evenings")

  if not @scores.is_empty() {
    <section class="history">
      <h2 class="chapter">"Meaning, or mere size?"</h2>
      <p class="verdict">{wording.conclusion(@verdict)}</p>
      if @verdict == :sooner {
        <p class="caveat">
          "That may be because it matters, or because you search along your way first. "
          "These rounds can't tell which."
        </p>
      }
      <Beads/>
      <p class="lead">"That's over {@evenings}. {wording.evidence(@tally, @verdict)}"</p>
      <p class="hint lead">
        "This is a game, and not a study. A change that alters your way usually lies near it, so "
        "searching along your way first will favor those."
      </p>
      <details on.toggle={@has_opened = true}>
        <summary>"Every pair that you've played"</summary>
        if @has_opened { <PairTable/> }
        <ForgetButton/>
      </details>
    </section>
  }
}

pub view UnreadNotice() {
  if game.is_notebook_unreadable {
    <div class="unread row">
      <p role="alert">"Your saved evenings couldn't be read, so they aren't counted."</p>
      <ForgetButton/>
    </div>
  } else if game.has_untold_loss {
    <div class="unread">
      <p role="alert">"Your saved evenings couldn't be read, so some may no longer be counted."</p>
    </div>
  }
}

// There's one bead for each pair, by the change that was found sooner.
view Beads() {
  <ul class="beads">
    <li class="featured">
      <BeadRow label="Quicker when it altered your way" count={@tally.featured}/>
    </li>
    <li class="foil"><BeadRow label="Quicker when it didn't" count={@tally.foil}/></li>
    if @tally.ties > 0 {
      <li class="tied"><BeadRow label="Tied" count={@tally.ties}/></li>
    }
  </ul>
}

view BeadRow(label: Str, count: Int) {
  <span>"{label}: {count}"</span>
  <span class="string">
    for bead in 0..count { <i></i> }
  </span>
}

// A miss sorts as the slowest time of all.
data Row { pair: Int, passage: Text, featured: Int, foil: Int }
Row is fields.Fields

const missed: Int = score.limit_tenths + 1

fn row_of(index: Int, scored: Score) -> Row {
  Row {
    pair: index + 1,
    passage: scored.kind.name,
    featured: scored.featured else missed,
    foil: scored.foil else missed,
  }
}

view PairTable() {
  live columns = [
    data_table.column("pair", "Pair"),
    data_table.column("passage", "Passage"),
    data_table.column("featured", "Altered your way", numeric: true),
    data_table.column("foil", "Left it alone", numeric: true),
  ]
  live rows = List.filled_by(@scores.size, index => row_of(index, @scores[index]))
  live table = data_table.table(@rows, row => "{row.pair}", @columns, is_paged: false)

  <data_table.Table table={@table} label="Every pair" style.max-height="24rem">
    view cell(row, field) {
      match field {
        "featured" => "{wording.time_or_miss(score.Tenths.of(row.featured))}"
        "foil" => "{wording.time_or_miss(score.Tenths.of(row.foil))}"
        else => "{@table.cell_text(row, field)}"
      }
    }
  </data_table.Table>
}

view ForgetButton() {
  <button class="small" on.click={ask_to_forget()}>"Forget my evenings"</button>
}

action ask_to_forget() {
  skip if running

  if await dialog.confirm(
    "Forget all of your evenings?",
    accept: "Forget them",
    is_destructive: true,
  ) {
    game.forget_evenings()
  }
}
