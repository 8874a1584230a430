// How sharply traffic peaks within an hour.
import ./clock { minutes_per_hour }
import ./volumes { Equivalents }

const quarter_hour = 15

// The traffic in each of the equal intervals that make up an hour.
pub type Profile = List<Equivalents> where it.size > 0 and minutes_per_hour % it.size == 0

pub type Factor = Decimal(2)

// The busiest part of an hour, which begins `offset` minutes into it. `factor` is the peak hour
// factor: the hour's traffic, divided by what it would have been at this part's rate.
pub data Surge { offset: Int, minutes: Int, factor: Factor }

// A factor over any other length can't be compared with the usual one, so it mustn't look like it.
pub fn Surge.factor_text(self) -> Text {
  claim is_written_as(self, result)

  if @minutes == quarter_hour { "{@factor}" } else { "{@factor} ({@minutes} min)" }
}

// Takes the same hour at one or more sites. Returns none if there was no traffic, or if the
// intervals are too coarse to show any peaking.
pub fn surge(profiles: [Profile]) -> Surge? {
  require profiles.size > 0

  claim if result is some(found) { is_taken_over_its_minutes(found, combine(profiles)) }

  steps = combine(profiles)
  if steps.size == 1 { return none }

  step_minutes = minutes_per_hour / steps.size
  minutes = if quarter_hour % step_minutes == 0 { quarter_hour } else { step_minutes }
  width = minutes / step_minutes
  runs = List.filled_by(steps.size - width + 1, first => steps[first..first + width].sum())
  busiest = runs.find_max_by(run => run) else panic("an hour has room for a surge")

  prove minutes * steps.size == 60 * width and 60 % minutes == 0 by { cases steps.size }
  prove busiest * step_minutes * steps.size == 60 * busiest
  hourly_rate = runs[busiest] * (minutes_per_hour / minutes)
  factor = try Factor.from_ratio(steps.sum().units, hourly_rate.units, :half_up)
  Surge { offset: busiest * step_minutes, minutes, factor }
}

// Adds the profiles together, in the shortest steps that split no site's intervals.
fn combine(profiles: [Profile]) -> Profile {
  var step_count = 0
  for profile in profiles { step_count = step_count.gcd(profile.size) }

  List.filled_by(step_count, step => profiles.sum(profile => {
    width = profile.size / step_count
    profile[step * width..(step + 1) * width].sum()
  }))
}

// Only a factor over 15 minutes is a bare number.
pub spec fn is_written_as(found: Surge, cell: Text) -> Bool {
  if found.minutes == 15 {
    cell == "{found.factor}"
  } else {
    cell == "{found.factor} ({found.minutes} min)"
  }
}

// The factor compares the hour with a run of whole steps that lasts just `found.minutes`.
spec fn is_taken_over_its_minutes(found: Surge, steps: [Equivalents]) -> Bool {
  first = found.offset * steps.size / 60
  width = found.minutes * steps.size / 60
  if first < 0 or width < 1 or first + width > steps.size { return false }

  hour = steps.sum().units
  rate = steps[first..first + width].sum().units * (60 / found.minutes)
  60 * width == found.minutes * steps.size
    and 60 % found.minutes == 0
    and if hour >= 0 and rate > 0 {
      (2 * found.factor.units - 1) * rate <= 200 * hour < (2 * found.factor.units + 1) * rate
    }
}
