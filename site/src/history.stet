// What all of the player's evenings add up to.
import fields
import extra/data_table
import widgets/dialog
import ./notebook { Notebook }
import ./question { Question }
import ./saving
import ./score { Score, Tally }
import ./wording

pub view History() {
  if saving.notebook is some(notebook) { <Standings notebook={notebook}/> }
}

view Standings(notebook: Notebook) {
  var has_opened = false
  live asked = Question.all.filter(question => not notebook.entries(question).is_empty())

  if not @asked.is_empty() {
    <section class="history">
      <h2 class="chapter">"Meaning, or mere size?"</h2>
      <div class="standings">
        for question in Question.all {
          <section class="standing" data-question={question.name}>
            <h3>{question.label}</h3>
            if @asked.has(question) {
              <Standing notebook={notebook} question={question}/>
            } else {
              <p class="lead">"Not asked yet."</p>
            }
          </section>
        }
      </div>
      <p class="hint lead">"This is a game, and not a study."</p>
      <details on.toggle={@has_opened = true}>
        <summary>"Every pair that you've played"</summary>
        if @has_opened {
          for question in @asked { <PairTable notebook={notebook} question={question}/> }
        }
        <ForgetButton/>
      </details>
    </section>
  }
}

view Standing(notebook: Notebook, question: Question) {
  live evenings = notebook.entries(question).size.with_noun("evening", "evenings")
  live tally = Tally.of(notebook.scores(question))
  live verdict = @tally.verdict()
  live may_be_down_to_nearness = not question.controls_distance_from_way()

  <p class="verdict">{wording.conclusion(question, @verdict)}</p>
  if @may_be_down_to_nearness and @verdict == :sooner {
    <p class="caveat">
      "That may be because it matters, or because you search along your way first. "
      "These rounds can't tell which. Ask Meaning and Nearness to find out."
    </p>
  }
  <Beads question={question} tally={@tally}/>
  <p class="lead">"That's over {@evenings}. {wording.evidence(@tally, @verdict)}"</p>
  if @may_be_down_to_nearness {
    <p class="hint lead">
      "A change that alters your way usually lies near it, so searching along your way first will "
      "favor those."
    </p>
  }
}

pub view UnreadNotice(has_untold_loss: Bool = false) {
  if saving.notebook is none {
    <div class="unread row">
      <p role="alert">"Your saved evenings couldn't be read, so they aren't counted."</p>
      <ForgetButton/>
    </div>
  } else if has_untold_loss {
    <div class="unread">
      <p role="alert">"Your saved evenings couldn't be read, so some may no longer be counted."</p>
    </div>
  }
}

// There's one bead for each pair, by the change that was found sooner.
view Beads(question: Question, tally: Tally) {
  <ul class="beads">
    <li class="featured">
      <BeadRow label={wording.won_by(question, :featured)} count={tally.featured}/>
    </li>
    <li class="foil"><BeadRow label={wording.won_by(question, :foil)} count={tally.foil}/></li>
    if tally.ties > 0 {
      <li class="tied"><BeadRow label="Tied" count={tally.ties}/></li>
    }
  </ul>
}

view BeadRow(label: Str, count: Int) {
  <span>"{label}: {count}"</span>
  <span class="string">
    for bead in 0..count { <i></i> }
  </span>
}

// A miss sorts as the slowest time of all.
data Row { pair: Int, passage: Text, featured: Int, foil: Int }
Row is fields.Fields

const missed: Int = score.limit_tenths + 1

fn row_of(index: Int, scored: Score) -> Row {
  Row {
    pair: index + 1,
    passage: scored.kind.name,
    featured: scored.featured else missed,
    foil: scored.foil else missed,
  }
}

view PairTable(notebook: Notebook, question: Question) {
  live scores = notebook.scores(question)
  live columns = [
    data_table.column("pair", "Pair"),
    data_table.column("passage", "Passage"),
    data_table.column("featured", wording.title_of(question, :featured), numeric: true),
    data_table.column("foil", wording.title_of(question, :foil), numeric: true),
  ]
  live rows = List.filled_by(@scores.size, index => row_of(index, @scores[index]))
  live table = data_table.table(@rows, row => "{row.pair}", @columns, is_paged: false)

  <h3>{question.label}</h3>
  <data_table.Table table={@table} label="Every pair of {question.label}" style.max-height="24rem">
    view cell(row, field) {
      match field {
        "featured" => "{wording.time_or_miss(score.Tenths.of(row.featured))}"
        "foil" => "{wording.time_or_miss(score.Tenths.of(row.foil))}"
        else => "{@table.cell_text(row, field)}"
      }
    }
  </data_table.Table>
}

view ForgetButton() {
  <button class="small" on.click={ask_to_forget()}>"Forget my evenings"</button>
}

action ask_to_forget() {
  skip if running

  if await dialog.confirm(
    "Forget all of your evenings?",
    accept: "Forget them",
    is_destructive: true,
  ) {
    saving.forget_evenings()
  }
}
