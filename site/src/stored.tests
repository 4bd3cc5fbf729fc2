// Puts evenings in a tab's storage, and reads them back, for page tests.
import json
import test_tabs { BrowserTab }
import ./notebook { Entry, Notebook }
import ./question { Question }
import ./score { Score }

// Pairs that add up to this tally. Each side's second win is against a miss.
pub fn tally(featured: Size, foil: Size, ties: Size = 0) -> List<Score> {
  tie = Score { kind: :closed, featured: 30, foil: 30 }
  List.filled_by(featured, i => Score { ..tie, featured: 10, foil: if i == 1 { none } else { 20 } })
    + List.filled_by(foil, i => Score { ..tie, featured: if i == 1 { none } else { 20 }, foil: 10 })
    + List.filled(ties, tie)
}

// Saves these pairs in place of a question's evenings, three to each, as another tab would.
pub fn save_pairs(tab: BrowserTab, pairs: [Score], question: Question = :way_home) {
  var notebook = Notebook()
  for i, scores in pairs.chunks(3) {
    expect notebook.add(question, Entry { number: 100 + i, scores })
  }

  for other in Question.all.filter(it => it != question) {
    for entry in saved_entries(tab, question: other) { expect notebook.add(other, entry) }
  }

  tab.store(:local, "notebook", json.encode(notebook))
}

pub fn save_a_tally_for_each_question(tab: BrowserTab) {
  save_pairs(tab, tally(11, 1))
  save_pairs(tab, tally(6, 3), question: :meaning)
  save_pairs(tab, tally(9, 0), question: :nearness)
  save_pairs(tab, tally(0, 8), question: :size)
}

pub fn saved_entries(tab: BrowserTab, question: Question = :way_home) -> List<Entry> {
  text = tab.stored(:local, "notebook") else return []
  json.decode<Notebook>(text).entries(question)
}

pub const cut_short = `{"entries":[{"number":1,`
pub const unread_notice = "Your saved evenings couldn't be read, so they aren't counted."

const empty_notebook = `{"entries":[],"meaning":[],"nearness":[],"size":[]}`
const nothing_seen = `{"numbers":[],"meaning":[],"nearness":[],"size":[]}`

// Each key that holds anything but empty lists of evenings, with its text.
pub fn left_in_storage(tab: BrowserTab) -> List<Text> {
  test_tabs.TabStorageArea.all.flat_map(area => {
    tab.stored_keys(area).filter_map(key => {
      text = try tab.stored(area, key)
      if text == empty_notebook or text == nothing_seen {
        none
      } else {
        "{area.name} {key}: {text}"
      }
    })
  })
}
