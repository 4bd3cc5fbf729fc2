// The evenings that the player has finished. One is too few to show anything, so they add up here.
import json { Json }
import ./evening { Number }
import ./score { Score }

pub data Entry { number: Number, scores: List<Score> }
pub Entry is Json

pub type Notebook { pub readonly entries: List<Entry> }
  // No evening counts twice, since whoever plays it again already knows the answers.
  // allow(slow-guard): it grows by one entry for five minutes of play.
  claim every later in 0..@entries.size {
    every earlier in 0..later { @entries[earlier].number != @entries[later].number }
  }
  // No method drops an evening, or alters one.
  claim every method { (old @entries).is_prefix_of(@entries) }

pub Notebook is Json

pub fn Notebook.new() -> Notebook { Notebook { entries: [] } }

// Returns false if that evening is already here.
pub fn Notebook.add(edit self, entry: Entry) -> Bool {
  claim result == every earlier in old @entries { earlier.number != entry.number }
  claim @entries == if result { old @entries + [entry] } else { old @entries }

  if @entries.any(earlier => earlier.number == entry.number) { return false }
  @entries.push(entry)
  true
}

pub fn Notebook.scores(self) -> List<Score> { @entries.flat_map(entry => entry.scores) }

// The evenings of which the player has begun a hunt, whether or not they went on to finish.
pub data Seen { numbers: List<Number> = [] }
pub Seen is Json

// Returns false if that evening had been seen already.
pub fn Seen.add(edit self, number: Number) -> Bool {
  claim result == not old @numbers.has(number)
  claim @numbers == if result { old @numbers + [number] } else { old @numbers }

  if @numbers.has(number) { return false }
  @numbers.push(number)
  true
}
