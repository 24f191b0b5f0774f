// What a tab has played, beside what's saved. They differ while there are moves that it hasn't been
// able to save.
import ./levels { HiveId }
import ./mark { Mark }
import ./progress { Progress, Record }
import ./trial { Trial }

// `saved` is the save as this tab last read or wrote it, and `progress` has its moves since.
pub type Ledger { pub readonly saved: Progress, pub readonly progress: Progress }

pub fn Ledger.new(saved: Progress) -> Ledger { Ledger { saved, progress: saved } }

pub fn Ledger.has_unsaved(self) -> Bool { @progress.records != @saved.records }

pub fn Ledger.keep(edit self, id: HiveId, marks: [Mark], open: Trial?, is_finished: Bool) {
  @progress.keep(id, marks, open, is_finished)
}

// Whether they show the same marks and trial in the hive of this name.
spec fn agree(one: Progress, other: Progress, name: Str) -> Bool {
  (one.records.get(name)?.marks else []) == (other.records.get(name)?.marks else [])
    and one.records.get(name)?.trial == other.records.get(name)?.trial
}

// Takes in the newest save, and returns the names of the hives whose unsaved moves that has cost.
pub fn Ledger.catch_up(edit self, newest: Progress) -> List<Text> {
  spec before = old self
  claim @saved == newest

  // Whatever another tab has changed is kept, and so is each hive that this one hasn't touched.
  claim every name, _ in newest.records {
    agree(before.saved, newest, name) or agree(@progress, newest, name)
  }

  claim every name: Text {
    if before.progress.records.get(name) == before.saved.records.get(name) {
      @progress.records.get(name) == newest.records.get(name)
    }
  }

  // Each hive's unsaved moves are kept, or else it's named. That's only so if another tab has
  // changed it.
  claim every name, _ in before.progress.records {
    agree(before.progress, before.saved, name)
      or agree(@progress, before.progress, name) != result.has(name)
  }

  claim every name in result {
    newest.records.has(name) and not agree(before.saved, newest, name)
  }

  // A hive that was finished stays solved, whichever tab finished it.
  claim every name, theirs in newest.records {
    if theirs.is_solved { @progress.records.get(name)?.is_solved == true }
  }

  claim every name, own in before.progress.records {
    if own.is_solved and before.saved.records.get(name)?.is_solved != true {
      @progress.records.get(name)?.is_solved == true
    }
  }

  var merged = copy newest, lost = List<Text>()
  for name, own in @progress.records {
    base: read Record? = @saved.records.get(name)
    if base == own { continue }

    // No tab removes a record, so one that's gone was damaged or cleared, and not played.
    theirs = newest.records.get(name) else own
    is_overtaken = not has_play_of(base, theirs)
    if is_overtaken and not has_play_of(base, own) and not has_play_of(theirs, own) {
      lost.push(name)
    }

    winner = if is_overtaken { theirs } else { own }
    merged.records[name] = Record { ..winner, is_solved: own.is_solved or theirs.is_solved }
  }

  @saved = newest
  @progress = merged
  lost
}

// Whether both have the same marks and trial. A hive with no record has neither.
fn has_play_of(record: read Record?, other: Record) -> Bool {
  found = record else return other.marks.is_empty() and other.trial is none
  found.marks == other.marks and found.trial == other.trial
}
