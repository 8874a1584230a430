// How sharply traffic peaks within an hour.
import ./clock { minutes_per_hour }
import ./volumes { Equivalents }

const quarter_hour = 15

// The traffic in each of the equal intervals that make up an hour.
pub type Profile = List<Equivalents> where it.size > 0 and minutes_per_hour % it.size == 0

pub type Factor = Decimal(2)

// The busiest part of an hour, which begins `offset` minutes into it. `factor` is the peak hour
// factor: the hour's traffic, divided by what it would have been at this part's rate.
pub data Surge { offset: Int, minutes: Int, factor: Factor }

// A factor over any other length can't be compared with the usual one, so it mustn't look like it.
pub fn Surge.factor_text(self) -> Text {
  if @minutes == quarter_hour { "{@factor}" } else { "{@factor} ({@minutes} min)" }
}

// Takes the same hour at one or more sites. Returns none if there was no traffic, or if the
// intervals are too coarse to show any peaking.
pub fn surge(profiles: [Profile]) -> Surge? {
  require profiles.size > 0

  steps = combine(profiles)
  if steps.size == 1 { return none }

  step_minutes = minutes_per_hour / steps.size
  minutes = if quarter_hour % step_minutes == 0 { quarter_hour } else { step_minutes }
  width = minutes / step_minutes
  runs = List.filled_by(steps.size - width + 1, first => steps[first..first + width].sum())
  busiest = runs.find_max_by(run => run) else panic("an hour has room for a surge")

  hourly_rate = runs[busiest] * (minutes_per_hour / minutes)
  factor = try Factor.from_ratio(steps.sum().units, hourly_rate.units, :half_up)
  Surge { offset: busiest * step_minutes, minutes, factor }
}

// Adds the profiles together, in the shortest steps that split no site's intervals.
fn combine(profiles: [Profile]) -> List<Equivalents> {
  var step_count = 0
  for profile in profiles { step_count = step_count.gcd(profile.size) }

  List.filled_by(step_count, step => profiles.sum(profile => {
    width = profile.size / step_count
    profile[step * width..(step + 1) * width].sum()
  }))
}
