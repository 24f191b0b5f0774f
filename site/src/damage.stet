// Reading a save that may be damaged, so that it costs the player as little as it can.
import json { Json }
import ./game { do_marks_fit }
import ./levels { HiveId }
import ./mark { Mark }
import ./position { Position }
import ./progress { Progress, Record, hive_named }
import ./puzzle { Puzzle }
import ./trial { Trial }

// What damage has cost, from the least to the most. Damage to which hive was played last costs no
// marks, and there's no telling what an unknown part held.
pub type Loss = no_marks | an_unknown_part | a_trial | some_marks | all_marks

// All that can be read of a save, or none if its records can't be told apart.
pub fn salvage(text: Str) -> Progress? {
  // A save that's just as this release would write it is read whole.
  claim if json.try_decode<Progress>(text) is some(whole) and json.encode(whole) == text {
    result == whole or any name, _ in whole.records { hive_named(name) is none }
  }

  read(text)?.progress
}

// What damage has cost this save, or none if it has no damage. Composing a hive takes time, so only
// the open one's marks and trial are tried against its puzzle.
pub fn loss_in(text: Str, open: HiveId, puzzle: Puzzle) -> Loss? {
  reading = read(text) else return :all_marks
  (marks, trial) = (reading.progress.marks(open), reading.progress.trial(open))
  if reading.loss == :some_marks or not (marks.is_empty() or do_marks_fit(marks, puzzle)) {
    return :some_marks
  }

  if Position(puzzle, marks, trial).trial == trial { reading.loss } else { :a_trial }
}

type Reading { progress: Progress, loss: Loss? }

fn read(text: Str) -> Reading? {
  if json.try_decode<Progress>(text) is some(progress)
      and json.encode(progress) == text
      and progress.records.all((name, _) => hive_named(name) is not none) {
    return Reading { progress, loss: none }
  }

  // Without these, a repeated name or deep nesting in one record would spoil them all.
  options = json.Options { allow_duplicates: true, keep_deeper_raw: true }
  save = json.parse_with(text, options) catch _ { return none }

  var parts = List<Part>(), losses = List<Loss>()
  for member in try save.at("records").as_object() {
    is_known = hive_named(member.name) is not none
    record = if is_known { read_record(member.value, edit losses) } else { none }
    parts.push(Part { name: member.name, record })
  }

  var progress = Progress { records: readable_records(parts) }
  if progress.records.size < parts.size { losses.push(:some_marks) }

  // Whatever it's called, a part that only names a hive holds no marks. Any other might.
  members = (try save.root().as_object()).list()
  if members.count(it => it.name != "last" and exactly<HiveId>(it.value) is none) > 1 {
    losses.push(:an_unknown_part)
  }

  last = members.filter_map(member => exactly<HiveId>(member.value)).first()
  if last is some(id) { progress.last = id }
  if members.size != 2 or field<HiveId>(save.root(), "last") is none { losses.push(:no_marks) }
  Reading { progress, loss: losses.max_by(loss => Int(loss)) }
}

// Every release writes `marks` and `is_solved`. The other parts came with trials, and damage to
// them costs nothing else.
fn read_record(value: json.Node, edit losses: List<Loss>) -> Record? {
  marks = try field<List<Mark>>(value, "marks")
  is_solved = try field<Bool>(value, "is_solved")
  (trial, turns) = (field<Trial>(value, "trial"), field<u32>(value, "trial_turns"))
  for member in try value.as_object() {
    match member.name {
      "marks" | "is_solved" => {}
      "trial" => if trial is none { losses.push(:a_trial) }
      "trial_turns" => if turns is none { losses.push(:no_marks) }
      else => {
        was_trial = trial is none and member.value.as_object() is not none
        losses.push(if was_trial { :a_trial } else { :an_unknown_part })
      }
    }
  }

  Record { marks, is_solved, trial, trial_turns: turns else 0 }
}

// None if the name is missing or repeated, or its value is damaged.
fn field<T: Json + Owned>(parent: json.Node, name: Str) -> T? {
  if (try parent.as_object()).list().count(member => member.name == name) != 1 { return none }
  exactly<T>(parent.at(name))
}

// Decoding alone skips a name that it doesn't know, and takes a missing or null part as empty. So a
// value is only taken if the page would have written it that way.
fn exactly<T: Json + Owned>(value: json.Node) -> T? {
  text = value.json()
  found = try json.try_decode<T>(text)
  if json.equals(json.encode(found), text) { found } else { none }
}

// What's saved under one hive's name. `record` is none if that can't be read.
type Part { name: Text, record: Record? }

// Where a name is repeated, the first that can be read is taken.
fn readable_records(parts: [Part]) -> Map<Text, Record> {
  // Whatever has become of the others, a record that can be read is kept as it is.
  claim every at, part in parts {
    spec is_first = every earlier in parts[..at] {
      earlier.name != part.name or earlier.record is none
    }

    if part.record is not none and is_first { result.get(part.name) == part.record }
  }

  var records = Map<Text, Record>()
  for at, part in parts {
    invariant every name: Text {
      records.has(name) == any done in parts[..at] { done.name == name and done.record is not none }
    }

    invariant every done in 0..at {
      spec is_first = every earlier in parts[..done] {
        earlier.name != parts[done].name or earlier.record is none
      }

      if parts[done].record is not none and is_first {
        records.get(parts[done].name) == parts[done].record
      }
    }

    if part.record is some(record) and not records.has(part.name) { records[part.name] = record }
  }

  records
}
