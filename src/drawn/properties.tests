// Rules that are checked on the printed report of a drawn survey, and not against the model's
// tables, so that a mistake which the model shares is still caught.
import csv
import server/scenarios
import ./model
import ./surveys { Survey }
import /src/growing { Growth }
import /src/main { run_survey }
import /src/report_reader {
  balanced_directions, balanced_vehicles, denials, is_denial, is_origin, origins, without_balancing,
  without_diagrams,
}

// This doesn't use the model, so it covers a new table too. The introduction and the list of what
// was counted have no counts to combine.
test "any table that shows several dates says that it combines them" with scenarios {
  outcome = run_survey(surveys.draw(u64(each(0..surveys.standard_count))))
  for printed in without_diagrams(outcome.stdout).split_text("\n\n") {
    counted = printed.lines().filter(line => not is_denial(line))
    dates = surveys.dates.filter(date => counted.any(line => line.contains(date)))
    if dates.size < 2 or printed.lines()[0] is "Mill" | "What was counted" { continue }
    expect printed.contains("DIFFERENT DAYS: this table combines counts from {dates.join(", ")}.")
  }
}

test "an hour that's only lacking because of the options is reported with them" with scenarios {
  survey = surveys.draw(u64(each(0..surveys.standard_count)))
  if survey.period is none and survey.dates.is_empty() { return }

  true_of_all_counts = denials(run_survey(Survey { ..survey, period: none, dates: [] }))
  for line in denials(run_survey(survey)) {
    if true_of_all_counts.has(line) { continue }

    // This note's words are fixed. The corridor's table gives the reason, with the options.
    if line == "There's no corridor peak hour to balance." { continue }
    expect survey.dates.all(date => line.contains(date))
    if survey.period is some((start, _)) { expect line.contains("{surveys.time(start)}-") }
  }
}

test "balancing and driveways change nothing else in the report" (seed: u64) with scenarios {
  survey = surveys.draw(seed)
  balanced = run_survey(Survey { ..survey, balance: true })
  expect run_survey(Survey { ..survey, balance: false, driveways: [] })
    == without_balancing(balanced)
}

test "growth changes no held site, and nothing else in the report" (seed: u64, growth: Growth)
    with scenarios {
  survey = Survey { ..surveys.draw(seed), balance: true }
  grown = run_survey(Survey { ..survey, growth: growth.units })
  expect origins(grown) == origins(run_survey(survey))
  expect without_balancing(grown) == run_survey(Survey { ..survey, balance: false })
}

// This reads just the printed numbers, so it doesn't depend on how the model balances or grows.
test "a direction is only left unbalanced if its allowed movements can't make up the number"
    with scenarios {
  survey = surveys.draw_growing_network(u64(each(0..surveys.network_count)))
  outcome = run_survey(survey, "--csv")
  report = csv.rows(outcome.stdout, ',')
  notes = report.map(row => row[0]).filter(cell => is_origin(cell))
  held = List.filled_by(notes.size, site => site).filter(site => notes[site].starts_with("Held"))
  for at, direction in balanced_directions(report) {
    if direction.verdict != "NOT BALANCED" { continue }

    // The receiver is the end being balanced if the way to it from a held site passes the sender.
    hop = model.hops(survey)[at]
    is_receiver = held.any(site => model.ways(survey, site, hop.to.site).any(way => way.has(hop)))
    (end, wanted) = if is_receiver {
      (hop.to, direction.sent)
    } else {
      (hop.from, direction.received)
    }

    site = survey.sites[end.site]
    routes =
      surveys.routes.filter(route => end.leg == if is_receiver { route.from } else { route.to })
    allowed = balanced_vehicles(report, site.id, routes.filter(route => site.allows(route)))
    prohibited = balanced_vehicles(report, site.id, routes.filter(route => not site.allows(route)))
    expect prohibited > wanted or allowed == 0
  }
}

test "if a direction's grown ends agree, it's balanced exactly if it is without growth"
    with scenarios {
  survey = surveys.draw_growing_network(u64(each(0..surveys.network_count)))
  ungrown = run_survey(Survey { ..survey, growth: none }, "--csv")
  grown = run_survey(survey, "--csv")
  before = balanced_directions(csv.rows(ungrown.stdout, ','))
  for at, after in balanced_directions(csv.rows(grown.stdout, ',')) {
    expect after.verdict == match before[at].verdict {
      "driveways" => "driveways"
      _ if after.sent != after.received => "NOT BALANCED"
      "balanced" => "balanced"
      else => "LARGE CHANGE"
    }
  }
}
