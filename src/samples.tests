// Values that the tests of several modules use.
import time
import ./clock { Minute }
import ./hours { Interval, IntervalLength, Series }
import ./input { InputError }
import ./movements { Movement }
import ./turning { TurningTable }
import ./volumes { Equivalents, Volume }

// A time on a day of September 2026.
pub fn at(day: Int, time_of_day: Str) -> Minute {
  date = time.Date.of(2026, 9, day) else panic("September has no such day")
  clock.minute_at(date, clock.parse_time(time_of_day) else panic("that isn't a time"))
}

// Cars going east in one interval after another, where none leaves a gap.
pub fn series_of(start: Minute, minutes: IntervalLength, cars: [Int?]) -> Series {
  var intervals = List<Interval>()
  for position, count in cars {
    vehicles = count else continue
    var turns = TurningTable()
    turns.add(
      Movement { from: :west, turn: :straight },
      Volume { vehicles, equivalents: Equivalents(vehicles) },
    )
    intervals.push(Interval { start: start + position * minutes, turns })
  }

  Series { minutes, intervals }
}

// A crossroads with a one-way side street and a banned turn, and a T-junction to its east.
pub const two_sites = """
  \{
    "corridor": "Mill Road",
    "sites": [
      \{
        "id": "oak", "name": "Mill & Oak",
        "legs": \{"north": "Oak", "east": "Mill", "south": "Oak", "west": "Mill"},
        "entry_only": ["north"], "exit_only": ["south"],
        "banned": [\{"from": "east", "turn": "left"}]
      },
      \{"id": "elm", "name": "Mill & Elm", "legs": \{"east": "Mill", "south": "Elm", "west": "Mill"}}
    ],
    "links": [\{"from": \{"site": "oak", "leg": "east"}, "to": \{"site": "elm", "leg": "west"}}]
  }
  """

// `more` has any further fields, each after a comma.
pub fn site_json(id: Str, legs: Str = "east west", more: Str = "") -> Text {
  streets = legs.words().map(leg => "\"{leg}\": \"Mill Road\"").join(", ")
  "\{\"id\": \"{id}\", \"name\": \"The {id}\", \"legs\": \{{streets}}{more}}"
}

pub fn link_json(from: Str, from_leg: Str, to: Str, to_leg: Str, more: Str = "") -> Text {
  """
    \{"from": \{"site": "{from}", "leg": "{from_leg}"},
     "to": \{"site": "{to}", "leg": "{to_leg}"}{more}}
    """
}

// Links each site to the next, from west to east.
pub fn links_along(ids: [Str]) -> List<Text> {
  List.filled_by(ids.size - 1, west => link_json(ids[west], "east", ids[west + 1], "west"))
}

pub fn layout_json(sites: [Text], links: [Text]) -> Text {
  """
    \{"corridor": "Mill Road", "sites": [{sites.join(", ")}], "links": [{links.join(", ")}]}
    """
}

// Sites with no side streets, linked from west to east.
pub fn straight_road(ids: [Str]) -> Text {
  layout_json(ids.map(id => site_json(id)), links_along(ids))
}

pub const three_in_a_row = straight_road(["oak", "elm", "quay"])

// The message with which `read` refuses its input, or none if it accepts it.
pub fn refusal(read: fn() fails InputError) -> Text? {
  read() catch e { return e.message }
  none
}

pub const three_classes = "class,weight,heavy\ncar,1,no\ntruck,2.3,yes\nbicycle,0.25,no\n"
