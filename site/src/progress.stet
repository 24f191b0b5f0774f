// What's kept from one visit to the next.
import json { Json }
import ./levels { HiveId, HiveNumber, Level, last_number }
import ./mark { Mark }

// A hive stays solved even if it's started over.
pub data Record { marks: List<Mark> = [], is_solved: Bool = false }

pub data Progress {
  records: Map<Text, Record> = Map(),
  last: HiveId = HiveId { level: :hatchling, number: 1 },
}

Record is Json
Progress is Json

fn key(id: HiveId) -> Text { "{id.level.name}-{id.number}" }

pub fn Progress.record(self, id: HiveId) -> Record { @records.get(key(id)) else Record {} }

pub fn Progress.keep(edit self, id: HiveId, marks: [Mark], is_finished: Bool) {
  edit record = @records.get_or_insert(key(id), Record {})
  record.marks = marks.list()
  if is_finished { record.is_solved = true }
  @last = id
}

pub type Status = untried | begun | solved

pub fn Progress.status(self, id: HiveId) -> Status {
  record = @record(id)
  if record.is_solved { return :solved }
  if record.marks.is_empty() { :untried } else { :begun }
}

pub fn hives_of(level: Level) -> List<HiveId> {
  List.filled_by(last_number, at => HiveId { level, number: HiveNumber(at + 1) })
}

// The level's first hive that's still to be solved, if there is one.
pub fn Progress.first_unsolved(self, level: Level) -> HiveId? {
  hives_of(level).first_where(id => @status(id) != :solved)
}

// Where to go from a finished hive: another of its level, and one of the level above.
pub fn Progress.onward(self, id: HiveId) -> List<HiveId> {
  later = hives_of(id.level).first_where(it => it.number > id.number and @status(it) != :solved)
  same = if later is none { @first_unsolved(id.level) } else { later }
  harder = Level.all.get(Int(id.level) + 1)
  [same, if harder is some(level) { @first_unsolved(level) } else { none }].filter_map(it => it)
}
