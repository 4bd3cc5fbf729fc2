// The evenings that the player has finished. One is too few to show anything, so they add up here.
import json { Json }
import ./evening { Number }
import ./question { Question }
import ./score { Score }

pub data Entry { number: Number, scores: List<Score> }
pub Entry is Json

// Each question has its own list. Were it a field of an entry, a tab that still runs the page from
// before there were questions would skip that field, and save every evening as one of Way home.
pub type Notebook {
  way_home: List<Entry>,
  meaning: List<Entry> = [],
  nearness: List<Entry> = [],
  size: List<Entry> = [],
}
  // No evening counts twice, since whoever plays it again already knows the answers.
  // allow(slow-guard): it grows by one entry for five minutes of play.
  claim has_no_repeats(@way_home)
    and has_no_repeats(@meaning)
    and has_no_repeats(@nearness)
    and has_no_repeats(@size)
  // No method drops an evening, or alters one.
  claim every method {
    every question: Question {
      (old self).entries(question).is_prefix_of(@entries(question))
    }
  }

pub Notebook is Json { way_home as "entries" }

fn has_no_repeats(entries: [Entry]) -> Bool {
  every later in 0..entries.size {
    every earlier in 0..later { entries[earlier].number != entries[later].number }
  }
}

pub fn Notebook.new() -> Notebook { Notebook { way_home: [] } }

pub fn Notebook.entries(self, question: Question) -> [Entry] {
  match question {
    :way_home => @way_home
    :meaning => @meaning
    :nearness => @nearness
    :size => @size
  }
}

// Returns false if that evening is already here.
pub fn Notebook.add(edit self, question: Question, entry: Entry) -> Bool {
  spec earlier = (old self).entries(question)
  claim result == every other in earlier { other.number != entry.number }
  claim @entries(question) == if result { earlier + [entry] } else { earlier }

  // An evening counts toward no question but its own.
  claim every other: Question {
    other == question or @entries(other) == (old self).entries(other)
  }

  if @entries(question).any(other => other.number == entry.number) { return false }
  match question {
    :way_home => @way_home.push(entry)
    :meaning => @meaning.push(entry)
    :nearness => @nearness.push(entry)
    :size => @size.push(entry)
  }

  true
}

pub fn Notebook.scores(self, question: Question) -> List<Score> {
  @entries(question).flat_map(entry => entry.scores)
}

// The evenings of which the player has begun a hunt, whether or not they went on to finish.
pub data Seen {
  way_home: List<Number> = [],
  meaning: List<Number> = [],
  nearness: List<Number> = [],
  size: List<Number> = [],
}

pub Seen is Json { way_home as "numbers" }

fn Seen.numbers(self, question: Question) -> edit List<Number> {
  match question {
    :way_home => @way_home
    :meaning => @meaning
    :nearness => @nearness
    :size => @size
  }
}

// Returns false if that evening had been seen already.
pub fn Seen.add(edit self, question: Question, number: Number) -> Bool {
  spec earlier = (old self).numbers(question)
  claim result == not earlier.has(number)
  claim @numbers(question) == if result { earlier + [number] } else { earlier }
  claim every other: Question {
    other == question or @numbers(other) == (old self).numbers(other)
  }

  if @numbers(question).has(number) { return false }
  @numbers(question).push(number)
  true
}
