// Reading a save that may be damaged, so that it costs the player as little as it can.
import json
import ./game { do_marks_fit }
import ./levels { HiveId }
import ./position { Position }
import ./progress { Progress, Record }
import ./puzzle { Puzzle }
import ./trial { Trial }

// What damage has cost. Damage to which hive was played last costs no marks.
pub type Loss = no_marks | a_trial | some_marks | all_marks

// All that can be read of a save, or none if its records can't be told apart.
pub fn salvage(text: Str) -> Progress? {
  // A save with no damage is read whole.
  claim if json.try_decode<Progress>(text) is some(whole) { result == whole }

  read(text)?.progress
}

// What damage has cost this save, or none if it has no damage. Composing a hive takes time, so only
// the open one's marks and trial are tried against its puzzle.
pub fn loss_in(text: Str, open: HiveId, puzzle: Puzzle) -> Loss? {
  reading = read(text) else return :all_marks
  (marks, trial) = (reading.progress.marks(open), reading.progress.trial(open))
  if reading.loss == :some_marks or not (marks.is_empty() or do_marks_fit(marks, puzzle)) {
    return :some_marks
  }

  if Position(puzzle, marks, trial).trial == trial { reading.loss } else { :a_trial }
}

type Reading { progress: Progress, loss: Loss? }

fn read(text: Str) -> Reading? {
  if json.try_decode<Progress>(text) is some(progress) { return Reading { progress, loss: none } }

  // Without these, a repeated name or deep nesting in one record would spoil them all.
  options = json.Options { allow_duplicates: true, keep_deeper_raw: true }
  save = json.parse_with(text, options) catch _ { return none }

  var parts = List<Part>(), has_lost_trial = false
  for member in try save.at("records").as_object() {
    record = read_record(member.value)
    if member.value.at("trial").has_value() and record?.trial is none { has_lost_trial = true }
    parts.push(Part { name: member.name, record })
  }

  var progress = Progress { records: readable_records(parts) }
  if json.try_decode<HiveId>(save.at("last").json()) is some(last) { progress.last = last }
  if progress.records.size < parts.size { return Reading { progress, loss: :some_marks } }
  Reading { progress, loss: if has_lost_trial { :a_trial } else { :no_marks } }
}

// Its trial is read apart from the rest, so that damage there costs nothing else.
fn read_record(value: json.Node) -> Record? {
  var rest = List<Text>()
  for member in try value.as_object() {
    if member.name is not "trial" | "trial_turns" {
      rest.push("{json.quote(member.name)}:{member.value.json()}")
    }
  }

  record = try json.try_decode<Record>("\{{rest.join(",")}}")
  Record {
    ..record,
    trial: json.try_decode<Trial>(value.at("trial").json()),
    trial_turns: json.try_decode<u32>(value.at("trial_turns").json()) else 0,
  }
}

// What's saved under one hive's name. `record` is none if that can't be read.
type Part { name: Text, record: Record? }

// Where a name is repeated, the first that can be read is taken.
fn readable_records(parts: [Part]) -> Map<Text, Record> {
  // Whatever has become of the others, a record that can be read is kept as it is.
  claim every at, part in parts {
    spec is_first = every earlier in parts[..at] {
      earlier.name != part.name or earlier.record is none
    }

    if part.record is not none and is_first { result.get(part.name) == part.record }
  }

  var records = Map<Text, Record>()
  for at, part in parts {
    invariant every name: Text {
      records.has(name) == any done in parts[..at] { done.name == name and done.record is not none }
    }

    invariant every done in 0..at {
      spec is_first = every earlier in parts[..done] {
        earlier.name != parts[done].name or earlier.record is none
      }

      if parts[done].record is not none and is_first {
        records.get(parts[done].name) == parts[done].record
      }
    }

    if part.record is some(record) and not records.has(part.name) { records[part.name] = record }
  }

  records
}
