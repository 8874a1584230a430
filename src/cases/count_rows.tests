// Writes the counts for hand-worked tests of the command. Describe a site's traffic with `through`,
// `mixed` or `one_hour`, and pass that to `rows`.
import time
import /src/clock
import /src/drawn/surveys

pub const header = "site,date,start,minutes,from,turn,car,truck,bicycle\n"

// Consecutive intervals. Each has the cells of its rows, starting at the column `from`.
pub type Traffic { minutes: Int, intervals: List<List<Text>> }

pub fn rows(site: Str, traffic: Traffic, start: Str = "07:00", date: Str = "2028-02-29") -> Text {
  first = clock.minute_at(
    time.Date.parse(date) else panic("that isn't a date"),
    clock.parse_time(start) else panic("that isn't a time"),
  )

  var text = ""
  for position, interval in traffic.intervals {
    begins = first + position * traffic.minutes
    when = "{clock.date_of(begins)},{surveys.time(begins)},{traffic.minutes}"
    for cells in interval { text.add("{site},{when},{cells}\n") }
  }

  text
}

// Cars on a road with no side streets. The same number go west in every interval, and the same
// number of trucks go east.
pub fn through(eastbound: [Int], westbound: Int, minutes: Int = 60, trucks: Int = 0) -> Traffic {
  var intervals = List<List<Text>>()
  for cars in eastbound {
    intervals.push(["west,straight,{cars},{trucks},0", "east,straight,{westbound},0,0"])
  }

  Traffic { minutes, intervals }
}

// Quarters of an hour, which suit any site with a west and an east leg. In each, these cars, a
// truck and two bicycles go east, and all of the other movements are counted as zero.
pub fn mixed(eastbound: [Int]) -> Traffic {
  intervals = eastbound.map(cars => surveys.routes.map(route => {
    counts = if route.from == "west" and route.to == "east" { "{cars},1,2" } else { "0,0,0" }
    "{route.from},{route.turn},{counts}"
  }))

  Traffic { minutes: 15, intervals }
}

// Each movement is given as its leg, turn, cars and trucks, as in "west,left,56,0 east,right,5,1".
pub fn one_hour(movements: Str) -> Traffic {
  Traffic { minutes: 60, intervals: [movements.words().map(cells => "{cells},0")] }
}
