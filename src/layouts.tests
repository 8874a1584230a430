import ./samples { refusal, two_sites }

fn allowed_at(site: Site) -> List<Text> {
  movements.all_movements
    .filter(movement => site.allows(movement))
    .map(movement => movement.describe())
}

fn refusal_with(before: Str, after: Str) -> Text? {
  refusal(() => { _ = parse(two_sites.replace(before, after)) })
}

test "one-way streets and banned turns limit the movements" {
  expect allowed_at(parse(two_sites).sites[0]) == [
    "left from north",
    "straight from north",
    "right from north",
    "straight from east",
    "straight from west",
    "right from west",
  ]
}

test "a T-junction has six movements" {
  expect allowed_at(parse(two_sites).sites[1]) == [
    "left from east", "straight from east", "left from south",
    "right from south", "straight from west", "right from west",
  ]
}

test "sites that make no sense are refused" {
  expect refusal(() => { _ = parse(`{"corridor": "A", "sites": [], "links": []}`) })
    == "there are no sites"
  expect refusal_with(`"id": "elm"`, `"id": "oak"`) == "two sites have the id oak"
  expect refusal_with(`"north": "Oak", `, "") == "site oak has no north leg"
  expect refusal_with(`"east": "Mill", "south": "Elm", `, "") == "site elm has no way through it"
}

test "a fifth leg is refused" {
  expect refusal_with(`"north": "Oak"`, `"north": "Oak", "northeast": "Ash"`)
    == `"sites[0].legs": line 6: the name at column 32 isn't allowed here. Did you mean north?`
}

test "links that make no sense are refused" {
  expect refusal_with(`"site": "elm"`, `"site": "ash"`) == "a link names ash, which isn't a site"
  expect refusal_with(`"site": "elm"`, `"site": "oak"`) == "site oak is linked to itself"
  expect refusal_with(`"leg": "west"`, `"leg": "north"`) == "site elm has no north leg"

  back = `{"from": {"site": "elm", "leg": "west"}, "to": {"site": "oak", "leg": "east"}}`
  expect refusal_with(`"links": [`, "\"links\": [{back},")
    == "the east leg of site oak is in two links"
}

test "a link has no driveways unless it says so" {
  (field, expected) =
    each(("", false), (`"driveways": false,`, false), (`"driveways": true,`, true))
  expect parse(two_sites.replace(`"to":`, field + `"to":`)).links[0].driveways == expected
}

test "driveways are either true or false" {
  expect refusal_with(`"to":`, `"driveways": "yes", "to":`) is some(message)
    and message.contains("links[0].driveways")
}

test "a misspelled field or a blank name is refused" {
  expect refusal_with("banned", "baned")
    == `"sites[0]": line 8: baned isn't allowed here. Did you mean banned?`
  expect refusal_with("Mill Road", "") is some(message) and message.contains("can't be blank")
}
