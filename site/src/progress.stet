// What's kept from one visit to the next.
import json { Json }
import ./levels { HiveId, HiveNumber, Level, last_number }
import ./mark { Mark }
import ./trial { Trial }

// A hive stays solved even if it's started over, or replaced.
pub data Record {
  marks: List<Mark> = [],
  is_solved: Bool = false,
  trial: Trial? = none,
  // This goes up whenever a trial starts or ends, so that a tab can tell that it has missed one.
  trial_turns: u32 = 0,
}

pub data Progress {
  records: Map<Text, Record> = Map(),
  last: HiveId = HiveId { level: :hatchling, number: 1 },
}

Record is Json
Progress is Json

// Each edition of a hive has its own record, so that marks stay with the puzzle they were made in,
// even while a tab from an earlier release is open.
fn key(id: HiveId, edition: Int) -> Text {
  if edition == 1 { "{id.level.name}-{id.number}" } else { "{id.level.name}-{id.number}-{edition}" }
}

// The hive whose marks a release has saved under this name, if there is one.
pub fn hive_named(name: Str) -> HiveId? {
  [level, number, ..] = name.split('-').list() else return none
  id = try HiveId.parse(level, number)
  for edition in 1..=id.edition() {
    if key(id, edition) == name { return id }
  }

  none
}

pub fn Progress.marks(self, id: HiveId) -> List<Mark> {
  @records.get(key(id, id.edition()))?.marks else []
}

pub fn Progress.trial(self, id: HiveId) -> Trial? { @records.get(key(id, id.edition()))?.trial }

pub fn Progress.trial_turns(self, id: HiveId) -> u32 {
  @records.get(key(id, id.edition()))?.trial_turns else 0
}

pub fn Progress.keep(edit self, id: HiveId, marks: [Mark], open: Trial?, is_finished: Bool) {
  // Marks are kept for the hive that they were made in, and no other hive's marks change.
  claim @marks(id) == marks
  claim every other: HiveId { other == id or @marks(other) == (old self).marks(other) }

  // So is its trial, which makes it begun.
  claim @trial(id) == open
  claim every other: HiveId { other == id or @trial(other) == (old self).trial(other) }
  claim (@status(id) == :untried)
    == (marks.is_empty() and open is none and not is_finished and (old self).status(id) != :solved)

  // Starting or ending a trial shows in that hive's turns, and nothing else does.
  claim every other: HiveId {
    (@trial_turns(other) != (old self).trial_turns(other))
      == (other == id and (open is none) != ((old self).trial(id) is none))
  }

  // A hive becomes solved just when it's finished, and none ever stops being solved.
  claim every other: HiveId {
    (@status(other) == :solved)
      == ((old self).status(other) == :solved or (other == id and is_finished))
  }

  edit record = @records.get_or_insert(key(id, id.edition()), Record {})
  record.marks = marks.list()
  if (open is none) != (record.trial is none) { record.trial_turns = record.trial_turns +% 1 }
  record.trial = open
  if is_finished { record.is_solved = true }
  @last = id
}

pub type Status = untried | begun | solved

pub fn Progress.status(self, id: HiveId) -> Status {
  for edition in 1..=id.edition() {
    if @records.get(key(id, edition))?.is_solved == true { return :solved }
  }

  if @marks(id).is_empty() and @trial(id) is none { :untried } else { :begun }
}

pub fn hives_of(level: Level) -> List<HiveId> {
  List.filled_by(last_number, at => HiveId { level, number: HiveNumber(at + 1) })
}

// The level's first hive that's still to be solved, if there is one.
pub fn Progress.first_unsolved(self, level: Level) -> HiveId? {
  hives_of(level).first_where(id => @status(id) != :solved)
}

// Where to go from a finished hive: another of its level, and one of the level above.
pub fn Progress.onward(self, id: HiveId) -> List<HiveId> {
  later = hives_of(id.level).first_where(it => it.number > id.number and @status(it) != :solved)
  same = if later is none { @first_unsolved(id.level) } else { later }
  harder = Level.all.get(Int(id.level) + 1)
  [same, if harder is some(level) { @first_unsolved(level) } else { none }].filter_map(it => it)
}
