// The plant file. Its fields are named for their units, and a pressure is in metres of water above
// the atmosphere's.
import json { Json }
import math { pi }
import ./schedule { Schedule, Sweep }
import ./turbine { Turbine }
import ./units { NotNegative, Positive, Signed }

// Below this the water boils and its column parts, which the equations here don't follow.
type MinPressure = F64
  where -10.0 <= it <= 1e9, "must be from -10, where water boils, to 1,000,000,000"

type TolerancePercent = F64 where 0.01 <= it <= 20.0, "must be from 0.01 to 20"
type Count = Int where 1 <= it <= 1_000_000_000
type DelayTicks = Int where 0 <= it <= 1_000_000_000

// A straight pipe that starts where the one before it ends.
pub data Section {
  name: Text,
  length_m: Positive,
  diameter_m: Positive,
  wave_speed_m_s: Positive,
  friction_factor: NotNegative,  // Darcy's
  end_elevation_m: Signed,
  max_pressure_m: Signed?,  // replaces the plant's limit in this section
}

// An open, upright shaft that stands on the joint after a section.
pub data SurgeShaft {
  after: Text,
  area_m2: Positive,
  throttle_s2_m5: NotNegative = 0.0,  // head lost at its inlet, over the square of the flow there
  floor_m: Signed,                    // the lowest level that's safe
  top_m: Signed,                      // the highest
}

pub data Limits { max_pressure_m: Signed, min_pressure_m: MinPressure, max_speed_rpm: Positive }

// What stays the same whatever opening the gates start from.
pub type Governor = fixed_times | fixed_rates

pub data Controller {
  tick_ms: Positive,
  delay_ticks: DelayTicks = 0,
  closing: Governor = :fixed_times,
  in_use: Schedule? = none,  // what the governor is set to today
}

pub data Accuracy {
  penstock_reaches: Count = 32,
  wave_speed_tolerance_percent: TolerancePercent = 2.0,
  follow_at_least_s: NotNegative = 0.0,
}

pub data Plant {
  reservoir_level_m: Signed,
  intake_elevation_m: Signed,
  tailwater_level_m: Signed,
  sections: List<Section>,  // from the intake to the turbine
  surge_shaft: SurgeShaft?,
  turbine: Turbine,
  starting_flows_m3_s: List<Positive>,
  limits: Limits,
  controller: Controller,
  sweep: Sweep,
  accuracy: Accuracy = Accuracy {},
}
  where sections.size >= 1, "needs at least one section",
    Set.of(sections.map(section => section.name)).size == sections.size,
    "two sections have the same name",
    starting_flows_m3_s.size >= 1, "needs at least one starting flow",
    shaft_is_on_a_joint(surge_shaft, sections),
    "surge_shaft.after must name a section, and not the last one",
    shaft_is_above_its_joint(surge_shaft, sections),
    "surge_shaft.floor_m is below the pipe that the shaft stands on"

pub Section is Json
pub SurgeShaft is Json
pub Limits is Json
pub Governor is Json
pub Controller is Json { null_is_none = false }
pub Accuracy is Json
pub Plant is Json

// It's strict, since a misspelled limit that was skipped could let a harmful schedule pass.
pub fn Plant.read(source: [u8]) -> Plant { json.decode_strict<Plant>(source) }

fn shaft_is_on_a_joint(shaft: SurgeShaft?, sections: [Section]) -> Bool {
  some(found) = shaft else return true
  sections.find_where(section => section.name == found.after) is some(at) and at < sections.size - 1
}

fn shaft_is_above_its_joint(shaft: SurgeShaft?, sections: [Section]) -> Bool {
  some(found) = shaft else return true
  sections.all(section => section.name != found.after or section.end_elevation_m <= found.floor_m)
}

// The penstock is the sections from this one on: those below the shaft, or all if there's none.
pub fn Plant.penstock_start(self) -> Int {
  shaft = @surge_shaft else return 0
  1 + (@sections.find_where(section => section.name == shaft.after) else panic("it's on a joint"))
}

pub fn Plant.gross_head(self) -> F64 { @reservoir_level_m - @tailwater_level_m }

pub fn Plant.max_pressure_in(self, section: Section) -> F64 {
  section.max_pressure_m else @limits.max_pressure_m
}

pub fn Section.area(self) -> F64 { pi / 4.0 * @diameter_m * @diameter_m }

// The seconds that a wave takes from one end to the other.
pub fn Section.travel_time(self) -> F64 { @length_m / @wave_speed_m_s }
