// Keeps the journal in one file, which only its owner can read.
import io
import json
import settings
import ./journal { Journal }

pub data Damaged { reason: Text }

Damaged is Shown {
  fn text(self) -> Text {
    "journal.json can't be read, and was left as it is: {@reason}"
  }
}

pub fn default_folder() -> Path {
  settings.path("XDG_DATA_HOME/dreamtown")
    else settings.path("HOME/.local/share/dreamtown")
    else fail settings.invalid("HOME", "it isn't set")
}

pub fn load(folder: Path) -> Journal {
  saved = io.read("{folder}/journal.json") catch io.Error { reason: :missing, .. } {
    return Journal.new()
  }

  json.decode_saved<Journal>(saved) catch e { fail Damaged { reason: "{e}" } }
}

// Reads the journal again under a lock, so that what another window has saved isn't overwritten.
// If `apply` fails, nothing is saved.
pub fn change<R, E>(folder: Path, apply: fn(edit Journal) -> R fails E) -> R {
  // It only succeeds once it has saved. It saves only what it read, and reads only after locking.
  claim if succeeds { io.save_private returned _ }
  claim before io.save_private(_, _) { load returned _ }
  claim before load(_) { io.lock returned _ }

  io.make_private_folders(folder)
  _lock = io.lock("{folder}/")
  var journal = load(folder)
  if not (1 <= journal.next_number < Int.max_value()) {
    fail Damaged { reason: "its next_number can't be an entry's number" }
  }

  outcome = apply(edit journal)
  io.save_private("{folder}/journal.json", json.pretty(json.encode(journal)))
  outcome
}

// Makes sure that the journal that `load` sees is the one that a power cut would leave.
pub fn sync(folder: Path) {
  io.sync(folder) catch io.Error { reason: :missing, .. } {}
}
