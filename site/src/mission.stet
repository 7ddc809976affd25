// What a student asks for, and the limits on that.
import time { Date }
import ./search/grid { Grid, step_days }
import ./search/speed { Speed }
import ./search/terms { Terms }
import ./search/transfer { Goal }

pub const first_year = 2028
pub const month_count = 120
pub const least_flight = 60
pub const most_flight = 720
pub const most_window = 60
pub const least_budget: Speed = 3.0
pub const most_budget: Speed = 12.0
pub const least_pass: Tenths = 0.5
pub const most_pass: Tenths = 15.0

// It counts from January of the first year.
pub type Month = Int where 0 <= it < month_count
pub type FlightDays = Int where least_flight <= it <= most_flight
pub type WindowDays = Int where 0 <= it <= most_window and it % step_days == 0
pub type Budget = Speed where least_budget <= it <= most_budget

// In km/s.
pub type Tenths = Decimal(1)
pub type Pass = Tenths where least_pass <= it <= most_pass

pub data Mission {
  goal: Goal = :stop,
  first_month: Month = 12,
  last_month: Month = 23,
  longest_flight: FlightDays = 450,
  budget: Budget = 5.5,
  window_days: WindowDays = 0,
  // This is none for "Any".
  fastest_pass: Pass? = none,
} where first_month <= last_month

// The launch period runs from the first day of the first month to the last day of the last.
pub fn Mission.grid(self) -> Grid {
  claim result.longest_flight == @longest_flight

  Grid {
    first_day: month_start(@first_month).day_number(),
    last_day: month_start(@last_month + 1).day_number() - 1,
    longest_flight: @longest_flight,
  }
}

pub fn Mission.terms(self) -> Terms {
  Terms {
    grid: @grid(),
    fastest_pass: @fastest_pass.map(it => Speed.units(it.units * 10)),
    window_days: @window_days,
  }
}

// So what shortlist.stet proves of easier terms holds for the sliders.
pub proof fn an_easier_mission_has_easier_terms(narrow: Mission, wide: Mission) {
  require wide.first_month <= narrow.first_month and narrow.last_month <= wide.last_month
  require narrow.longest_flight <= wide.longest_flight and wide.window_days <= narrow.window_days
  require if wide.fastest_pass is some(limit) {
    narrow.fastest_pass is some(stricter) and stricter <= limit
  }

  claim wide.terms().takes_in(narrow.terms())
}

pub fn month_start(month: Int) -> Date {
  Date.of(first_year + month / 12, month % 12 + 1, 1) else panic("every month has a first day")
}

// The part of a craft's mass that has to be fuel, by the rocket equation, if its engine throws the
// exhaust at 3.2 km/s, as one that burns storable fuel does.
pub fn fuel_percent(change: Speed) -> Int {
  (100.0 * (1.0 - (F64(change.units) / -320.0).exp())).round().to_int_clamped(0, 100)
}
