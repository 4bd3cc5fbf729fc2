// The rhythm of the hunt: a blank, the day, a blank, the dusk, and round again.

pub table Pace | view_ms: Int | label: Str {
  brisk        | 650          | "Brisk"
  gentle       | 1500         | "Gentle"
}

pub const blank_ms = 250

pub type Glimpse = blank | day | dusk

pub fn glimpse_at(ms: Int, pace: Pace) -> Glimpse {
  require ms >= 0

  into_cycle = ms % (2 * (blank_ms + pace.view_ms))
  if into_cycle < blank_ms { return :blank }
  if into_cycle < blank_ms + pace.view_ms { return :day }
  if into_cycle < first_dusk_ms(pace) { :blank } else { :dusk }
}

pub fn first_dusk_ms(pace: Pace) -> Int { 2 * blank_ms + pace.view_ms }

// After a blank comes the day. From then on, day and dusk take turns, for just as long.
pub proof fn views_take_turns(ms: Int, pace: Pace) {
  require 0 <= ms <= 60_000

  spec half_a_cycle_on = glimpse_at(ms + blank_ms + pace.view_ms, pace)
  claim if ms < 250 + pace.view_ms {
    glimpse_at(ms, pace) == if ms < 250 { :blank } else { :day }
  }

  claim (glimpse_at(ms, pace) == :day) == (half_a_cycle_on == :dusk)
  claim (glimpse_at(ms, pace) == :dusk) == (half_a_cycle_on == :day)
}

expect [0, 249, 250, 899, 900, 1149, 1150, 1799, 1800].map(ms => glimpse_at(ms, :brisk).name)
  == ["blank", "blank", "day", "day", "blank", "blank", "dusk", "dusk", "blank"]
