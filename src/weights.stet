// The classes of vehicle, and what each is worth in cars.
import ./input { InputError }
import ./sheets { Sheet }
import ./volumes { Equivalents, Volume }

// These limits are far beyond any street's, and keep every total within range.
pub type Weight = Equivalents where 0 <= it <= 100
pub type Count = Int where 0 <= it <= 100_000

// The columns that a file of counts has besides one for each class.
pub const key_columns: List<Text> = ["site", "date", "start", "minutes", "from", "turn"]

pub data VehicleClass { name: Text, weight: Weight, is_heavy: Bool }

pub fn VehicleClass.volume(self, count: Count) -> Volume {
  claim result.vehicles == count and result.equivalents.units == count * @weight.units
  claim result.heavy == count * Int(@is_heavy)

  Volume { vehicles: count, heavy: if @is_heavy { count } else { 0 }, equivalents: @weight * count }
}

pub fn parse(text: Str) -> List<VehicleClass> {
  var classes = List<VehicleClass>()
  sheets.each_row(text, ["class", "weight", "heavy"], sheet => {
    class = read_class(sheet)
    if classes.any(other => other.name == class.name) {
      fail sheet.error("{class.name} already has a weight")
    }

    classes.push(class)
  })

  if classes.is_empty() {
    fail InputError { message: "there are no classes of vehicle" }
  }

  classes
}

fn read_class(sheet: Sheet) -> VehicleClass {
  name = sheet.cell("class").lower_ascii()
  if not input.is_name(name) or key_columns.has(name) {
    fail sheet.bad_cell("class", "a name other than {key_columns.join(", ")}")
  }

  weight = parse_weight(sheet.cell("weight"))
    else fail sheet.bad_cell("weight", "from 0 to 100, with at most two decimal places")
  is_heavy = match sheet.cell("heavy").lower_ascii() {
    "yes" => true
    "no" => false
    else => fail sheet.bad_cell("heavy", "yes or no")
  }

  VehicleClass { name, weight, is_heavy }
}

fn parse_weight(text: Str) -> Weight? { Weight.of(try Equivalents.read(text)) }
