// A pipe system, as an instructor describes it: junctions on a grid, joined by valves.
import ./plans { Plan }

pub const column_count = 10
pub const row_count = 7
pub const max_junctions = 60
pub const max_valves = 90
pub const max_name_length = 24
pub const max_tag_length = 6

pub type Column = Int where 0 <= it < column_count
pub type Row = Int where 0 <= it < row_count
pub data Spot { column: Column, row: Row }

// These may be blank while an exercise is a draft.
pub type Name = Text where it.char_count() <= max_name_length, "Keep a name to 24 characters."
pub type Tag = Text where it.char_count() <= max_tag_length, "Keep a tag to 6 characters."

// Pressure passes through every kind of junction, and only a closed valve stops it.
pub table Kind | label: Str {
  plain        | "Junction"
  source       | "Pressure source"
  pump         | "Pump to repair"
  essential    | "Essential equipment"
  equipment    | "Other equipment"
  vent         | "Vent"
}

pub data Junction { key id: Int, name: Name, kind: Kind, spot: Spot }

// A valve, with the pipe that it's in. Pressure passes through it in either direction.
pub data Valve { key id: Int, tag: Tag, from: Int, to: Int, is_stuck_open: Bool = false }

pub fn Valve.other_end(self, junction: Int) -> Int? {
  if @from == junction { @to } else if @to == junction { @from } else { none }
}

pub data System { junctions: List<Junction> = [], valves: List<Valve> = [] }
  where are_distinct(junctions.map(junction => junction.id)), "Two junctions have the same id.",
    are_distinct(valves.map(valve => valve.id)), "Two valves have the same id."

pub fn System.junction(self, id: Int) -> read Junction? {
  @junctions.first_where(it => it.id == id)
}

pub fn System.valve(self, id: Int) -> read Valve? { @valves.first_where(it => it.id == id) }

// It's blank if there's no such junction.
pub fn System.name_of(self, junction: Int) -> Text { @junction(junction)?.name else "" }

pub fn System.tags_of(self, valves: [Int]) -> List<Text> {
  valves.filter_map(id => @valve(id)?.tag)
}

pub fn System.ids_of(self, kind: Kind) -> List<Int> {
  claim every id: Int {
    result.has(id) == (any it in @junctions { it.id == id and it.kind == kind })
  }

  claim result.all_distinct(id => id)

  @junctions.filter(junction => junction.kind == kind).map(junction => junction.id)
}

pub fn System.valve_count(self, junction: Int) -> Int {
  @valves.count(it => it.other_end(junction) is not none)
}

// A bleed is a vent's valve, and is closed unless a plan opens it.
pub fn System.is_bleed(self, valve: Valve) -> Bool {
  claim result == (@ids_of(:vent).has(valve.from) or @ids_of(:vent).has(valve.to))

  @junctions.any(it => it.kind == :vent and valve.other_end(it.id) is not none)
}

pub fn System.can_close(self, id: Int) -> Bool {
  @valves.any(it => it.id == id and not it.is_stuck_open and not @is_bleed(it))
}

pub fn System.can_open(self, id: Int) -> Bool {
  @valves.any(it => it.id == id and not it.is_stuck_open and @is_bleed(it))
}

// What a plan has to achieve.
pub table Standard | label: Str {
  single_block     | "Single block"
  double_block     | "Double block and bleed"
}

pub type Title = Text
  where not it.is_blank() and it.char_count() <= 80, "Enter a title of up to 80 characters."

pub type Brief = Text where it.char_count() <= 2_000, "Keep the brief to 2,000 characters."

// All that an instructor writes for an exercise. The limits are here and not on System, since the
// editor has to draw two instructors' additions even when they don't both fit.
pub data Design {
  title: Title,
  brief: Brief = "",
  system: System = System {},
  standard: Standard = :single_block,
  // It only counts under double block and bleed, and trainees never get it.
  answer: Plan = Plan {},
}
  where system.junctions.size <= max_junctions, "A system can have up to 60 junctions.",
    system.valves.size <= max_valves, "A system can have up to 90 valves."

fn are_distinct(ids: [Int]) -> Bool {
  claim result == (every i in 0..ids.size {
    every j in 0..i { ids[i] != ids[j] }
  })

  for i, id in ids {
    if ids[..i].has(id) { return false }
  }

  true
}
