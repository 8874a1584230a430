// Draws an intersection as text, with north at the top. Each movement's vehicles are written in the
// leg that they came from, beside an arrow that points the way they left.
import unicode { display_width }
import ./movements { Leg, Movement, Turn }
import ./turning { SiteTurns }

// The widths of the west or east leg, and of one of the three lanes between them.
data Widths { side: Int, lane: Int }

pub fn draw(shown: SiteTurns) -> List<Text> {
  lane = max("{shown.turns.total().vehicles}".size, 4) + 3
  label =
    (labels(shown, :west) + labels(shown, :east)).map(line => display_width(line)).max() else 0
  widths = Widths { side: label + lane, lane }

  lines = upright_leg(shown, :north, [:right, :straight, :left], widths)
    + middle(shown, widths)
    + upright_leg(shown, :south, [:left, :straight, :right], widths).reversed()
  lines.map(line => Text(line.trim_end()))
}

fn labels(shown: SiteTurns, leg: Leg) -> List<Text> {
  street = shown.site.street(leg) else return []
  [street, "in {shown.turns.entering(leg).vehicles}", "out {shown.turns.leaving(leg).vehicles}"]
}

// Both parts are empty for a movement that isn't shown.
data Lane { vehicles: Text = "", arrow: Text = "" }

fn lane_for(shown: SiteTurns, from: Leg, turn: Turn) -> Lane {
  movement = Movement { from, turn }
  volume = shown.volume(movement) else return Lane {}
  arrow = match movement.exit() {
    :north => "↑"
    :east => "→"
    :south => "↓"
    :west => "←"
  }

  Lane { vehicles: "{volume.vehicles}", arrow }
}

// The north or south leg, from its far end to the curb. `turns` are in order from west to east.
fn upright_leg(shown: SiteTurns, leg: Leg, turns: [Turn], widths: Widths) -> List<Text> {
  var lines = List<Text>()
  if labels(shown, leg) is [street, entering, leaving] {
    whole_width = 2 * (widths.side + 1) + 3 * widths.lane
    margin = " ".repeat(widths.side)
    lanes = turns.map(turn => lane_for(shown, leg, turn))
    lines = [
      center(street, whole_width),
      center("{entering}  {leaving}", whole_width),
      "{margin}│{lanes.map(lane => center(lane.vehicles, widths.lane)).join("")}│",
      "{margin}│{lanes.map(lane => center(lane.arrow, widths.lane)).join("")}│",
    ]
  }

  lines.push(curb(shown, leg, widths))
  lines
}

// The north or south edge of the street that runs from west to east.
fn curb(shown: SiteTurns, leg: Leg, widths: Widths) -> Text {
  is_open = shown.site.has_leg(leg)
  has_west = shown.site.has_leg(:west)
  has_east = shown.site.has_leg(:east)
  stroke(has_west, widths.side)
    + corner(leg, :west, is_open, has_west)
    + stroke(not is_open, 3 * widths.lane)
    + corner(leg, :east, is_open, has_east)
    + stroke(has_east, widths.side)
}

fn stroke(is_drawn: Bool, width: Int) -> Text {
  (if is_drawn { "─" } else { " " }).repeat(width)
}

table corner(upright: Leg, side: Leg, has_upright: Bool, has_side: Bool) -> Str {
  _      | _     | true  | false => "│"
  _      | _     | false | true  => "─"
  :north | :west | true  | true  => "┘"
  :north | _     | true  | true  => "└"
  _      | :west | true  | true  => "┐"
  _      | _     | true  | true  => "┌"
  :north | :west | false | false => "┌"
  :north | _     | false | false => "┐"
  _      | :west | false | false => "└"
  _      | _     | false | false => "┘"
}

// The west and east legs, with the intersection's total between them.
fn middle(shown: SiteTurns, widths: Widths) -> List<Text> {
  west_labels = labels(shown, :west)
  east_labels = labels(shown, :east)
  List.filled_by(3, row => {
    west = west_labels.get(row).map(label => {
      lane = lane_for(shown, :west, Turn.all[row])
      spread(label, "{lane.vehicles} {lane.arrow}", widths.side + 1)
    })

    east = east_labels.get(row).map(label => {
      lane = lane_for(shown, :east, Turn.all[2 - row])
      spread("{lane.arrow} {lane.vehicles}", label, widths.side + 1)
    })

    total = if row == 1 { "{shown.turns.total().vehicles} vehicles" } else { "" }
    (west else spread("", "│", widths.side + 1)) + center(total, 3 * widths.lane) + (east else "│")
  })
}

fn spread(left: Str, right: Str, width: Int) -> Text {
  unicode.pad_end(left, width - display_width(right)) + right
}

fn center(text: Str, width: Int) -> Text {
  unicode.pad_end(unicode.pad_start(text, (width + display_width(text)) / 2), width)
}
