fn entry(number: Number, featured: Int) -> Entry {
  Entry { number, scores: [Score { kind: :opened, featured }] }
}

test "what was saved before there were questions is Way home's" {
  notebook = json.decode<Notebook>(
    `{"entries":[{"number":7,"scores":[{"kind":"shifted","meaningful":12,"idle":34}]}]}`
  )
  var seen = json.decode<Seen>(`{"numbers":[7]}`)
  for question in Question.all {
    is_old = question == :way_home
    expect notebook.scores(question)
      == if is_old { [Score { kind: :shifted, featured: 12, foil: 34 }] } else { [] }
    expect seen.add(question, 7) == not is_old
  }
}

test "one number is a separate evening for each question, and is saved under that question's name" {
  var notebook = Notebook(), seen = Seen {}
  for is_first_try in [true, false] {
    for question in Question.all {
      expect notebook.add(question, entry(7, Int(question))) == is_first_try
      expect seen.add(question, 7) == is_first_try
    }
  }

  saved = json.parse(json.encode(notebook))
  for i, name in ["entries", "meaning", "nearness", "size"] {
    expect saved.at(name).decode<List<Entry>>() == [entry(7, i)]
  }
}

test "a notebook that has an evening twice can't be read, whichever its question" {
  (name, second) = (each("meaning", "nearness", "size"), each(7, 8))
  text = `{"entries":[],"` + name + `":` + json.encode([entry(7, 1), entry(second, 2)]) + "}"
  expect (json.try_decode<Notebook>(text) is none) == (second == 7)
}
