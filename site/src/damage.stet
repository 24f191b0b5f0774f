// Reading a save that may be damaged, so that it costs the player as little as it can.
import json { Json }
import ./game { can_take_up }
import ./levels { HiveId }
import ./mark { Mark }
import ./position { Position }
import ./progress { Progress, Record, hive_named }
import ./puzzle { Puzzle }
import ./trial { Trial }

// What damage has cost, from the least to the most.
pub type Loss =
  // Just which hive was played last, or a hive's count of trials. Every mark is kept.
  | only_bookkeeping
  // There's no telling what this held.
  | an_unknown_part
  | a_trial
  | some_marks
  | all_marks

// All that can be read of a save, or none if its records can't be told apart.
pub fn salvage(text: Str) -> Progress? {
  // A save that's just as this release would write it is read whole. A map takes any name, so a
  // misspelled hive would survive decoding and encoding, and the names are asked about separately.
  claim if json.try_decode<Progress>(text) is some(whole)
      and json.encode(whole) == text
      and every name, _ in whole.records { hive_named(name) is not none } {
    result == whole
  }

  read(text)?.progress
}

// What damage has cost this save, or none if it has no damage. Composing a hive takes time, so only
// the open one's marks and trial are tried against its puzzle.
pub fn loss_in(text: Str, open: HiveId, puzzle: Puzzle) -> Loss? {
  reading = read(text) else return :all_marks
  (marks, trial) = (reading.progress.marks(open), reading.progress.trial(open))
  if reading.loss == :some_marks or not can_take_up(marks, puzzle) { return :some_marks }
  if Position(puzzle, marks, trial).trial == trial { reading.loss } else { :a_trial }
}

type Reading { progress: Progress, loss: Loss? }

// Nearly every save is sound, and it's far quicker to read one whole.
fn read(text: Str) -> Reading? {
  if read_whole(text) is some(progress) { return Reading { progress, loss: none } }
  read_in_parts(text)
}

// None unless the save is just as this release would write it.
fn read_whole(text: Str) -> Progress? {
  progress = try json.try_decode<Progress>(text)
  are_names_known = progress.records.all((name, _) => hive_named(name) is not none)
  if are_names_known and json.encode(progress) == text { progress } else { none }
}

// This is for a damaged save, or an earlier release's. Each part adds what it has cost to `losses`.
fn read_in_parts(text: Str) -> Reading? {
  // Without these, a repeated name or deep nesting in one record would spoil them all.
  options = json.Options { allow_duplicates: true, keep_deeper_raw: true }
  save = json.parse_with(text, options) catch _ { return none }
  members = (try save.root().as_object()).list()

  var losses = losses_in_strays(members)
  var progress = Progress { records: try read_records(save.at("records"), edit losses) }
  if field<HiveId>(save.root(), "last") is none { losses.push(:only_bookkeeping) }
  if find_last(members) is some(id) { progress.last = id }
  Reading { progress, loss: losses.max_by(loss => Int(loss)) }
}

// Which hive was played last. That's known by its shape, so it's found even under a damaged name.
fn find_last(members: [json.Member]) -> HiveId? {
  members.filter_map(member => exactly<HiveId>(member.value)).first()
}

// A stray is any member of a save but `last` and the `records` that are read, which are the final
// ones if that name is repeated. One that only names a hive holds no marks, but any other might.
fn losses_in_strays(members: [json.Member]) -> List<Loss> {
  records_at = members.find_last_where(member => member.name == "records")
  var losses = List<Loss>()
  for at, member in members {
    if at == records_at or member.name == "last" { continue }
    names_a_hive = exactly<HiveId>(member.value) is not none
    losses.push(if names_a_hive { :only_bookkeeping } else { :an_unknown_part })
  }

  losses
}

// None if the records can't be told apart.
fn read_records(value: json.Node, edit losses: List<Loss>) -> Map<Text, Record>? {
  var parts = List<Part>()
  for member in try value.as_object() {
    is_known = hive_named(member.name) is not none
    record = if is_known { read_record(member.value, edit losses) } else { none }
    parts.push(Part { name: member.name, record })
  }

  records = readable_records(parts)
  if records.size < parts.size { losses.push(:some_marks) }
  records
}

// Every release writes `marks` and `is_solved`. The other parts came with trials, and damage to
// them costs nothing else.
fn read_record(value: json.Node, edit losses: List<Loss>) -> Record? {
  marks = try field<List<Mark>>(value, "marks")
  is_solved = try field<Bool>(value, "is_solved")
  (trial, turns) = (field<Trial>(value, "trial"), field<u32>(value, "trial_turns"))
  for member in try value.as_object() {
    match member.name {
      "marks" | "is_solved" => {}
      "trial" => if trial is none { losses.push(:a_trial) }
      "trial_turns" => if turns is none { losses.push(:only_bookkeeping) }

      // A trial is the only part of a record that's an object. So where none was read, an object
      // under an unknown name is taken for a trial whose name is damaged.
      _ if trial is none and member.value.as_object() is not none => losses.push(:a_trial)
      else => losses.push(:an_unknown_part)
    }
  }

  Record { marks, is_solved, trial, trial_turns: turns else 0 }
}

// None if the name is missing or repeated, or its value is damaged.
fn field<T: Json + Owned>(parent: json.Node, name: Str) -> T? {
  if (try parent.as_object()).list().count(member => member.name == name) != 1 { return none }
  exactly<T>(parent.at(name))
}

// Decoding alone skips a name that it doesn't know, and takes a missing or null part as empty. So a
// value is only taken if the page would have written it that way.
fn exactly<T: Json + Owned>(value: json.Node) -> T? {
  text = value.json()
  found = try json.try_decode<T>(text)
  if json.equals(json.encode(found), text) { found } else { none }
}

// What's saved under one hive's name. `record` is none if that can't be read.
type Part { name: Text, record: Record? }

// Where a name is repeated, the first that can be read is taken.
fn readable_records(parts: [Part]) -> Map<Text, Record> {
  // Whatever has become of the others, a record that can be read is kept as it is.
  claim every at, part in parts {
    spec is_first = every earlier in parts[..at] {
      earlier.name != part.name or earlier.record is none
    }

    if part.record is not none and is_first { result.get(part.name) == part.record }
  }

  var records = Map<Text, Record>()
  for at, part in parts {
    invariant every name: Text {
      records.has(name) == any done in parts[..at] { done.name == name and done.record is not none }
    }

    invariant every done in 0..at {
      spec is_first = every earlier in parts[..done] {
        earlier.name != parts[done].name or earlier.record is none
      }

      if parts[done].record is not none and is_first {
        records.get(parts[done].name) == parts[done].record
      }
    }

    if part.record is some(record) and not records.has(part.name) { records[part.name] = record }
  }

  records
}
