// Checks that the standard surveys are varied enough: each case that a careless change could get
// wrong has to come up at least five times.
import ./model {
  Hour, Refusal, competing_hours, corridor_peak, coverage_lines, expected, missed_minutes,
  pair_peak, positions, refusal, way_to,
}
import ./surveys { Site, Survey, date, time }

// The name of each hard case, and whether it came up.
type Cases = List<(Text, Bool)>

fn rare_cases(seed_count: Int, cases_for: fn(u64) -> Cases) -> List<Text> {
  var times_met = Map<Text, Int>()
  for seed in 0..seed_count {
    for (name, is_met) in cases_for(u64(seed)) { times_met.get_or_insert(name, 0) += Int(is_met) }
  }

  times_met.keys().filter(name => times_met[name] < 5)
}

fn printed(survey: Survey, phrases: [Str]) -> Cases {
  text = expected(survey).tables.flat_map(part => part.notes + part.rows).join("\n")
  phrases.map(phrase => (Text(phrase), text.contains(phrase)))
}

fn hard_cases_for_peaks(survey: Survey) -> Cases {
  competing = survey.sites.map(site => competing_hours(survey, site))
  peak = corridor_peak(competing) else return hard_cases_for_pairs(survey, competing)
  var has_busier_day = false, has_equal_day = false
  for at, chosen in peak {
    for rival in competing[at] {
      if rival.start == chosen.start or time(rival.start) != time(chosen.start) { continue }
      if rival.equivalents() > chosen.equivalents() { has_busier_day = true }
      if rival.equivalents() == chosen.equivalents() { has_equal_day = true }
    }
  }

  days = Set.of(peak.map(hour => hour.start)).size
  [
    ("no corridor peak", false),
    ("a busier day loses to one that all sites share", has_busier_day and days == 1),
    ("a busier day loses when days are mixed", has_busier_day and 1 < days < peak.size),
    ("two days tie", has_equal_day),
    ("the peak crosses midnight", peak[0].start % 1440 > 1380),
    ("intervals differ", peak.any(hour => hour.site.minutes != peak[0].site.minutes)),
    ("a period", survey.period is not none),
    ("dates", not survey.dates.is_empty()),
  ]
}

fn hard_cases_for_pairs(survey: Survey, competing: [List<Hour>]) -> Cases {
  pairs = survey.links.filter_map(((one, other)) => pair_peak(one, other, competing))
  [
    ("no corridor peak", true),
    ("no corridor peak and no links", survey.links.is_empty()),
    ("no link is compared", pairs.is_empty() and not survey.links.is_empty()),
    ("only some links are compared", 0 < pairs.size < survey.links.size),
    ("a pair mixes days", pairs.any(pair => pair[0].start != pair[1].start)),
    ("a pair's peak crosses midnight", pairs.any(pair => pair[0].start % 1440 > 1380)),
    ("a pair in a period", not pairs.is_empty() and survey.period is not none),
    ("a pair on dates", not pairs.is_empty() and not survey.dates.is_empty()),
  ]
}

test "the standard surveys have each hard case at least five times" {
  phrases = ["MISMATCH", "|ok|", " vs ", "prohibited", "left out", "no counts", " min)"]
  rare = rare_cases(surveys.standard_count, seed => {
    survey = surveys.draw(seed)
    hard_cases_for_peaks(survey) + printed(survey, phrases)
  })

  expect rare == []
}

fn hard_cases_for_balancing(survey: Survey) -> Cases {
  refused = refusal(survey)
  if refused is not none {
    return Refusal.all.map(reason => (Text(reason.name), refused == reason))
  }

  peak = corridor_peak(survey.sites.map(site => competing_hours(survey, site))) else return []
  paths = positions(survey).map(site => way_to(survey, peak, site)).filter(way => way.size > 0)
  chains = paths.map(way => [peak[way[0].from.site]] + way.map(hop => peak[hop.to.site]))
  has_tie = chains.any(chain => chain[0].equivalents() == chain[chain.size - 1].equivalents())
  has_odd_day = chains.any(
    chain => chain is [held, middle, end] and held.start == end.start and middle.start != end.start
  )
  [
    ("a site is three links from the held one", paths.any(way => way.size >= 3)),
    ("two sites tie to be held", has_tie and survey.holds.is_empty()),
    ("only a site on the way has another day", has_odd_day),
    ("two groups have a named site", Set.of(survey.holds).size == 2),
  ]
}

test "the standard networks have each hard case at least five times" {
  phrases = ["|driveways", "NOT BALANCED", "LARGE CHANGE", "|balanced", "hour to balance"]
  rare = rare_cases(surveys.network_count, seed => {
    survey = surveys.draw_network(seed)
    hard_cases_for_balancing(survey) + printed(survey, phrases)
  })

  expect rare == []
}

fn balance_verdicts(survey: Survey) -> List<Text> {
  links = expected(survey).tables.filter(part => part.title == "Balance between neighbors")
  links.flat_map(part => part.rows).filter_map(row => row.split('|').last().map(cell => Text(cell)))
}

// The verdict of each direction that has the same one with the survey's growth as without.
fn kept_verdicts(survey: Survey) -> List<Text> {
  var kept = List<Text>()
  before = balance_verdicts(Survey { ..survey, growth: none })
  for at, after in balance_verdicts(survey) {
    if after == before[at] { kept.push(after) }
  }

  kept
}

test "the standard networks have each verdict outlast growth at least five times" {
  networks = List.filled_by(surveys.network_count, seed => surveys.draw_growing_network(u64(seed)))
  kept = networks.filter(survey => survey.growth != 0).flat_map(kept_verdicts)
  for verdict in ["driveways", "NOT BALANCED", "LARGE CHANGE", "balanced"] {
    expect kept.count(found => found == verdict) >= 5
  }
}

fn hard_cases_for_gaps(survey: Survey, site: Site) -> Cases {
  lines = coverage_lines(site)
  left_out = lines.filter(line => line.status.starts_with("left out"))
  breaks = lines.filter(line => line.status == "left out: no rows")
  missed = missed_minutes(survey, site)
  [
    ("a break of 1 minute", breaks.any(line => line.end - line.start == 1)),
    ("a break of 60 minutes", breaks.any(line => line.end - line.start == 60)),
    (
      "a break of 61 minutes",
      lines.any(line => lines.first_where(next => next.start >= line.end)?.start == line.end + 61),
    ),
    ("a break crosses midnight", breaks.any(line => date(line.start) != date(line.end - 1))),
    ("only breaks make a gap", missed > 0 and breaks == left_out),
    ("only lacking movements make a gap", missed > 0 and breaks.is_empty()),
    ("the options allow no minute", missed == 0 and not left_out.is_empty()),
    ("the options allow one minute", missed == 1),
  ]
}

test "the standard patchy surveys have each hard case at least five times" {
  rare = rare_cases(surveys.standard_count, seed => {
    survey = surveys.draw_patchy(seed)
    survey.sites.flat_map(site => hard_cases_for_gaps(survey, site))
  })

  expect rare == []
}
