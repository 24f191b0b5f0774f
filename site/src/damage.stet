// Reading a save that may be damaged, so that it costs the player as little as it can.
import json
import ./game { do_marks_fit }
import ./levels { HiveId }
import ./progress { Progress, Record }
import ./puzzle { Puzzle }

// What damage has cost. Damage to which hive was played last costs no marks.
pub type Loss = no_marks | some_marks | all_marks

// All that can be read of a save, or none if its records can't be told apart.
pub fn salvage(text: Str) -> Progress? {
  // A save with no damage is read whole.
  claim if json.try_decode<Progress>(text) is some(whole) { result == whole }

  read(text)?.progress
}

// What damage has cost this save, or none if it has no damage. Composing a hive takes time, so only
// the open one's marks are tried against its puzzle.
pub fn loss_in(text: Str, open: HiveId, puzzle: Puzzle) -> Loss? {
  reading = read(text) else return :all_marks
  marks = reading.progress.marks(open)
  if marks.is_empty() or do_marks_fit(marks, puzzle) { reading.loss } else { :some_marks }
}

type Reading { progress: Progress, loss: Loss? }

fn read(text: Str) -> Reading? {
  if json.try_decode<Progress>(text) is some(progress) { return Reading { progress, loss: none } }

  // Without these, a repeated name or deep nesting in one record would spoil them all.
  options = json.Options { allow_duplicates: true, keep_deeper_raw: true }
  save = json.parse_with(text, options) catch _ { return none }

  var parts = List<Part>()
  for member in try save.at("records").as_object() {
    parts.push(Part { name: member.name, record: json.try_decode<Record>(member.value.json()) })
  }

  var progress = Progress { records: readable_records(parts) }
  if json.try_decode<HiveId>(save.at("last").json()) is some(last) { progress.last = last }
  loss: Loss = if progress.records.size < parts.size { :some_marks } else { :no_marks }
  Reading { progress, loss }
}

// What's saved under one hive's name. `record` is none if that can't be read.
type Part { name: Text, record: Record? }

// Where a name is repeated, the first that can be read is taken.
fn readable_records(parts: [Part]) -> Map<Text, Record> {
  // Whatever has become of the others, a record that can be read is kept as it is.
  claim every at, part in parts {
    spec is_first = every earlier in parts[..at] {
      earlier.name != part.name or earlier.record is none
    }

    if part.record is not none and is_first { result.get(part.name) == part.record }
  }

  var records = Map<Text, Record>()
  for part in parts {
    if part.record is some(record) and not records.has(part.name) { records[part.name] = record }
  }

  records
}
