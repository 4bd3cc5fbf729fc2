// What this browser keeps of the player's evenings, and what they have to be told about it.
//
// An evening goes through `begin_attempt`, `note_as_seen` and `add_to_notebook`, in that order. It
// counts unless one of the last two finds it there already.
import storage
import ./evening { Evening }
import ./notebook { Entry, Notebook, Seen }

live saved = storage.slot("notebook", Notebook())

// This is saved as a hunt begins, which is no time for a notice that the storage is full.
live seen = storage.slot("seen", Seen {}, shows_notice: false)

// It's none while the saved text can't be read. If that's damaged while the page is open, the slot
// holds on to what it last read, and saves it again with the next evening.
pub live notebook: Notebook? = if @saved.is_unreadable { none } else { @saved.value }

// The player's try at the evening that began last.
data Attempt {
  // They knew some of its answers, so it doesn't count.
  is_replay: Bool = false,
  // The screen before it had told them that the notebook couldn't be read.
  was_told_of_damage: Bool = false,
  // Saving it replaced a notebook that couldn't be read.
  has_replaced_damage: Bool = false,
}

var attempt = Attempt {}

// These two are what an evening's last screen has to say.
pub live is_replay = @attempt.is_replay
pub live has_untold_loss = @attempt.has_replaced_damage and not @attempt.was_told_of_damage

pub fn begin_attempt() {
  @attempt = Attempt { was_told_of_damage: @saved.is_unreadable }
}

pub fn note_as_seen(evening: Evening) {
  (question, number) = (evening.question, evening.number)
  @attempt.is_replay = not @seen.change(it => it.add(question, number))
}

pub fn add_to_notebook(evening: Evening) {
  proved require evening.is_over()

  if @attempt.is_replay { return }
  @saved.read_again()
  @attempt.has_replaced_damage = @saved.is_unreadable
  (question, entry) = (evening.question, Entry { number: evening.number, scores: evening.scores })
  @attempt.is_replay = not @saved.change(it => it.add(question, entry))
}

pub fn forget_evenings() {
  // A slot keeps copies of text that it couldn't wholly read, under keys such as "notebook.unread".
  // Removing comes first, since it works even when the storage is full.
  for key in Storage.keys(:local) {
    if key.cut('.').0 is "notebook" | "seen" { _ = Storage.set(:local, key, none) }
  }

  // This also drops what a slot holds but couldn't save.
  @saved.set(Notebook())
  @seen.set(Seen {})
  @attempt.has_replaced_damage = false
}
