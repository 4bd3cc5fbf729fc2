// How an address names an evening.
import router
import ./evening { Evening, Number }
import ./question { Question }

// A link that names no question asks this one, as all did before there were others.
const unnamed: Question = :way_home

pub fn linked_number() -> Number? { Number.of(try router.query("evening")?.to_int()) }

pub fn linked_question() -> Question {
  Question.from_name(router.query("ask") else "") else unnamed
}

pub fn link_to(evening: Evening) -> Text {
  ask = if evening.question == unnamed { "" } else { "&ask={evening.question.name}" }
  "/?evening={evening.number}{ask}"
}
