// Two-stage closing schedules. They're all whole numbers, as they are in the controller.
import json { Json }

// The bound keeps a position's arithmetic inside an Int.
pub type Ticks = Int where 1 <= it <= 1_000_000_000
pub type KneePercent = Int where 1 <= it <= 100

// The gates close steadily to the knee in `first_ticks`, and from there to shut in `second_ticks`.
// With fixed rates, that's the stroke from 100% open.
pub data Schedule { first_ticks: Ticks, knee_percent: KneePercent, second_ticks: Ticks }

pub Schedule is Json

// This is a sweep's order, which settles equal margins.
pub fn Schedule.comes_before(self, other: Schedule) -> Bool {
  (@knee_percent, @first_ticks, @second_ticks)
    < (other.knee_percent, other.first_ticks, other.second_ticks)
}

// The values `from`, `from + step` and so on, up to and including `to`.
pub data Range { from: Ticks, to: Ticks, step: Ticks = 1 } where from <= to, "from is above to"

pub Range is Json

pub fn Range.count(self) -> Int { (@to - @from) / @step + 1 }

pub spec fn Range.has(self, value: Int) -> Bool {
  @from <= value <= @to and (value - @from) % @step == 0
}

fn Range.value(self, i: Int) -> Ticks {
  claim if 0 <= i < @count() { @has(result) }

  @from + i * @step
}

pub fn Range.values(self) -> List<Ticks> { List.filled_by(@count(), i => @value(i)) }

// A sweep tries every combination of its three ranges.
pub data Sweep { first_ticks: Range, knee_percent: Range, second_ticks: Range }
  where knee_percent.to <= 100, "knee_percent can't go above 100"

pub Sweep is Json

pub fn Sweep.only(schedule: Schedule) -> Sweep {
  claim every other: Schedule { result.has(other) == (other == schedule) }

  Sweep {
    first_ticks: Range { from: schedule.first_ticks, to: schedule.first_ticks },
    knee_percent: Range { from: schedule.knee_percent, to: schedule.knee_percent },
    second_ticks: Range { from: schedule.second_ticks, to: schedule.second_ticks },
  }
}

pub fn Sweep.count(self) -> i128 {
  i128(@knee_percent.count()) * @first_ticks.count() * @second_ticks.count()
}

pub spec fn Sweep.has(self, schedule: Schedule) -> Bool {
  @first_ticks.has(schedule.first_ticks)
    and @knee_percent.has(schedule.knee_percent)
    and @second_ticks.has(schedule.second_ticks)
}

spec fn Range.place_of(self, value: Int) -> Int { (value - @from) / @step }

pub spec fn Sweep.place_of(self, schedule: Schedule) -> Int {
  knee = @knee_percent.place_of(schedule.knee_percent)
  first_stage = knee * @first_ticks.count() + @first_ticks.place_of(schedule.first_ticks)
  first_stage * @second_ticks.count() + @second_ticks.place_of(schedule.second_ticks)
}

// The schedules are numbered by knee, then by first stage, then by second stage.
pub fn Sweep.schedule(self, at: Size) -> Schedule {
  claim if at < @count() { @has(result) }

  first_stage = at / @second_ticks.count()
  Schedule {
    first_ticks: @first_ticks.value(first_stage % @first_ticks.count()),
    knee_percent: @knee_percent.value(first_stage / @first_ticks.count()),
    second_ticks: @second_ticks.value(at % @second_ticks.count()),
  }
}

pub fn Sweep.schedules(self) -> List<Schedule> {
  claim every schedule in result { @has(schedule) }
  claim every schedule: Schedule {
    if @has(schedule) { result.get(@place_of(schedule)) == schedule }
  }

  prove every schedule: Schedule {
    if @has(schedule) and @count() <= 1 << 56 {
      0 <= @place_of(schedule) < @count() and @schedule(@place_of(schedule)) == schedule
    }
  } by {
    has_its_place(self, schedule)
  }

  List.filled_by(Int(@count()), at => @schedule(at))
}

proof fn has_its_place(sweep: Sweep, schedule: Schedule) {
  require sweep.has(schedule), sweep.count() <= 1 << 56
  claim 0 <= sweep.place_of(schedule) < sweep.count()
  claim sweep.schedule(sweep.place_of(schedule)) == schedule

  knee = sweep.knee_percent.place_of(schedule.knee_percent)
  first = sweep.first_ticks.place_of(schedule.first_ticks)
  second = sweep.second_ticks.place_of(schedule.second_ticks)
  (knees, firsts, seconds) =
    (sweep.knee_percent.count(), sweep.first_ticks.count(), sweep.second_ticks.count())

  // Each value is at its place in its range, and dividing gives those three places back.
  is_in_range(sweep.knee_percent, schedule.knee_percent)
  is_in_range(sweep.first_ticks, schedule.first_ticks)
  is_in_range(sweep.second_ticks, schedule.second_ticks)
  splits_again(knee, knees, first, firsts)
  splits_again(knee * firsts + first, knees * firsts, second, seconds)
}

proof fn is_in_range(range: Range, value: Int) {
  require range.has(value)
  claim 0 <= range.place_of(value) < range.count() and range.value(range.place_of(value)) == value
}

proof fn splits_again(row: Int, rows: Int, column: Int, columns: Int) {
  require 0 <= row < rows, 0 <= column < columns
  claim 0 <= row * columns + column < rows * columns
  claim (row * columns + column) / columns == row and (row * columns + column) % columns == column
}
