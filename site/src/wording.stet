// Sentences and figures that the page has to work out.
import ./geometry { units_per_meter }
import ./hunt { Outcome }
import ./question { Question, Side }
import ./round { Round }
import ./routes
import ./score { Score, Tally, Tenths, Verdict, average }
import ./trial { Trial }

const alley_names: List<Text> = [
  "Candle Row", "Cat's Elbow", "Dyers' Passage", "Eel Lane", "Fig Tree Alley", "Glovers' Gap",
  "Half Moon Passage", "Lantern Lane", "Magpie Alley", "Needle's Eye", "Old Pump Lane",
  "Pepper Alley", "Quince Walk", "Ropemakers' Row", "Saffron Passage", "Thimble Lane",
  "Three Keys Alley", "Vinegar Walk", "Whisper Lane",
]

// Times are shown, compared and saved in tenths of a second.
pub fn seconds(tenths: Int) -> Text { "{tenths / 10}.{tenths % 10} s" }

pub fn time_or_miss(time: Tenths?) -> Text { seconds(time else return "Missed") }

pub fn area(trial: Trial) -> Text {
  "{(F64(trial.measures().area) / F64(units_per_meter * units_per_meter)).to_fixed(1)} m²"
}

pub fn distance(units: Int) -> Text { "{(F64(units) / F64(units_per_meter)).to_fixed(1)} m" }

// What a side is called in the middle of a sentence.
table name_of(question: Question, side: Side) -> Str {
  :way_home | :featured => "change that altered your way"
  :way_home | :foil     => "other change"
  :meaning  | :featured => "shortcut"
  :meaning  | :foil     => "other opening"
  :nearness | :featured => "nearer change"
  :nearness | :foil     => "farther change"
  :size     | :featured => "bigger change"
  :size     | :foil     => "smaller change"
}

// What stands over a side's times.
pub table title_of(question: Question, side: Side) -> Str {
  :way_home | :featured => "Altered your way"
  :way_home | :foil     => "Left it alone"
  :meaning  | :featured => "The shortcut"
  :meaning  | :foil     => "The other opening"
  :nearness | :featured => "The nearer change"
  :nearness | :foil     => "The farther change"
  :size     | :featured => "The bigger change"
  :size     | :foil     => "The smaller change"
}

// What stands beside the beads of the pairs that a side won.
pub table won_by(question: Question, side: Side) -> Str {
  :way_home | :featured => "Quicker when it altered your way"
  :way_home | :foil     => "Quicker when it didn't"
  :meaning  | :featured => "Quicker on the shortcut"
  :meaning  | :foil     => "Quicker on the other opening"
  :nearness | :featured => "Quicker on the nearer change"
  :nearness | :foil     => "Quicker on the farther change"
  :size     | :featured => "Quicker on the bigger change"
  :size     | :foil     => "Quicker on the smaller change"
}

// What stands over an evening that a side won.
table evening_won_by(question: Question, side: Side) -> Str {
  :way_home | :featured => "Tonight, you were quicker when it altered your way."
  :way_home | :foil     => "Tonight, you were quicker when it didn't alter your way."
  :meaning  | :featured => "Tonight, you were quicker on the shortcut."
  :meaning  | :foil     => "Tonight, you were quicker on the other opening."
  :nearness | :featured => "Tonight, you were quicker on the nearer change."
  :nearness | :foil     => "Tonight, you were quicker on the farther change."
  :size     | :featured => "Tonight, you were quicker on the bigger change."
  :size     | :foil     => "Tonight, you were quicker on the smaller change."
}

pub table how_matched(question: Question) -> Str {
  :way_home => "size and for distance from the center, and only one of them altered your way home"
  :meaning  => "size and for distance from the center and from your way, and only one was a shortcut"
  :nearness => "size and for distance from the center, and only one of them was near your way"
  :size     => "distance from the center and from your way, and one was at least 1.5 times as big"
}

pub fn headline(outcome: Outcome) -> Text {
  match outcome {
    :found(ms) => "Spotted in {seconds(ms / 100)}"
    :out_of_time => "Time ran out"
    :out_of_guesses => "Out of guesses"
    :gave_up => "Here it is"
  }
}

pub fn what_happened(round: Round) -> Text {
  name = alley_names[(round.look + round.trial.change.lanes()[0]) % alley_names.size]
  match round.trial.change {
    :opened(_) => "{name} opened where two houses had stood."
    :closed(_) => "{name} was built over."
    :shifted(_, _) => "{name} shifted to the other side of its block."
  }
}

pub fn what_it_did(trial: Trial) -> Text {
  (by_day, at_dusk) = (routes.length(trial.day_route), routes.length(trial.dusk_route))
  if not trial.matters() { return "The shortest way is still {by_day} m." }
  direction = if at_dusk < by_day { "shorter" } else { "longer" }
  "The shortest way is {trial.extra_meters().abs()} m {direction}: {at_dusk} m, where it was {by_day} m."
}

pub fn effect_in_brief(trial: Trial) -> Text {
  if not trial.matters() { return "Left your way alone" }
  meters = trial.extra_meters()
  if meters < 0 { "Cut your way by {-meters} m" } else { "Added {meters} m to your way" }
}

// The averages are shown beside this, so it only picks a side if they agree with the count of
// pairs.
pub fn evening_headline(question: Question, scores: [Score]) -> Text {
  if scores.all(it => it.featured is none and it.foil is none) {
    return "Tonight, every change slipped past you."
  }

  tally = Tally.of(scores)
  lead = tally.featured - tally.foil
  head_start = average(scores.map(it => it.foil)) - average(scores.map(it => it.featured))
  if lead == 0 { return "Tonight, it was a draw." }
  if lead.sign() != head_start.sign() { return "Tonight, the signs were mixed." }
  evening_won_by(question, if lead > 0 { :featured } else { :foil })
}

pub fn who_won(question: Question, tally: Tally) -> Text {
  pairs = (tally.featured + tally.foil + tally.ties).with_noun("pair", "pairs")
  ties = if tally.ties > 0 { " That leaves {tally.ties} tied." } else { "" }
  "You were quicker on the {name_of(question, :featured)} in {tally.featured} of {pairs}, "
    + "and on the {name_of(question, :foil)} in {tally.foil}.{ties}"
}

pub table conclusion(question: Question, verdict: Verdict) -> Str {
  _         | :too_early => "It's too early to say."
  _         | :unclear   => "So far, any difference could be luck."
  :way_home | :sooner    => "You find a change sooner when it alters your way home."
  :way_home | :later     => "You find a change sooner when it leaves your way home alone."
  :meaning  | :sooner    => "You find a shortcut sooner than another opening that's as near your way."
  :meaning  | :later     => "You find a shortcut later than another opening that's as near your way."
  :nearness | :sooner    => "You find a change sooner when it's near your way."
  :nearness | :later     => "You find a change later when it's near your way."
  :size     | :sooner    => "You find a bigger change sooner."
  :size     | :later     => "You find a bigger change later."
}

pub fn evidence(tally: Tally, verdict: Verdict) -> Text {
  match verdict {
    :too_early => {
      needed = tally.pairs_needed().with_noun("more pair", "more pairs")
      "It takes at least {needed} to tell a leaning from luck."
    }
    :unclear => {
      percent = (100.0 * tally.chance_of_luck()).round().to_int_clamped()
      odds = if tally.featured == tally.foil {
        "The split is dead even."
      } else {
        luck_gives("{percent}%")
      }

      "{odds} Since this is worked out after every evening, it takes under 1% to call it."
    }
    :sooner | :later => luck_gives("under 1%")
  }
}

fn luck_gives(often: Str) -> Text {
  "Luck alone gives a split at least this uneven {often} of the time."
}

expect seconds(5) == "0.5 s" and seconds(600) == "60.0 s"

test "the evening's headline doesn't contradict its averages" {
  (won, lost) = (
    Score { kind: :opened, featured: 10, foil: 20 },
    Score { kind: :opened, featured: 20, foil: 10 },
  )
  never_saw_the_foil = Score { kind: :closed, featured: 70 }
  expect evening_headline(:way_home, [lost, lost, won])
    == "Tonight, you were quicker when it didn't alter your way."
  expect evening_headline(:way_home, [lost, lost, never_saw_the_foil])
    == "Tonight, the signs were mixed."
}

test "one find is enough for an evening not to have slipped past" {
  missed = Score { kind: :opened }
  expect evening_headline(:way_home, [missed, missed, Score { ..missed, featured: 50 }])
    == "Tonight, you were quicker when it altered your way."
  expect evening_headline(:way_home, [missed, Score { ..missed, foil: 50 }, missed])
    == "Tonight, you were quicker when it didn't alter your way."
  expect evening_headline(:way_home, [Score { ..missed, featured: 50, foil: 50 }, missed, missed])
    == "Tonight, it was a draw."
}

test "in Meaning, Nearness and Size, the headline names the side that was quicker" {
  (question, featured, foil) = each(
    (Question.meaning, "the shortcut", "the other opening"),
    (Question.nearness, "the nearer change", "the farther change"),
    (Question.size, "the bigger change", "the smaller change"),
  )
  (won, lost) = (Score { kind: :opened, featured: 10 }, Score { kind: :opened, foil: 10 })
  expect evening_headline(question, [won, lost, won]) == "Tonight, you were quicker on {featured}."
  expect evening_headline(question, [won, lost, lost]) == "Tonight, you were quicker on {foil}."
}
