import ./layouts { LinkEnd }
import ./samples { refusal }

fn ids(text: Str) -> List<Text> { text.words().map(word => Text(word)) }

// "a-b" is a link from a to b, and "a~b" is one with driveways.
fn plan_for(links: Str, named: Str = "", ranked: Str = "a b c d") -> Plan {
  parsed = links.words().map(word => Link {
    from: LinkEnd { site: word[..1], leg: :east },
    to: LinkEnd { site: word[2..], leg: :west },
    driveways: word.contains("~"),
  })

  plan(parsed, ids(named), ids(ranked))
}

fn Plan.holders(self) -> Text { ids("a b c d").map(id => @held[id]).join(" ") }

fn Plan.route(self) -> Text {
  @outward.map(link => "{link.from.site}-{link.to.site}").join(" ")
}

fn refusal_of(links: Str, named: Str = "") -> Text? {
  refusal(() => { _ = plan_for(links, named) })
}

test "links lead outward from the held site, however the layout lists them" {
  made = plan_for("d-c a-b b-c", ranked: "b a c d")
  expect made.holders() == "b b b b" and made.route() == "b-a b-c c-d"
  expect made.outward[0].from.leg == :west and made.outward[0].to.leg == :east
}

test "driveways divide groups, and a lone site is one too" {
  made = plan_for("a-b b~c", ranked: "d c b a")
  expect made.holders() == "b b c d" and made.route() == "b-a"
}

test "a named site is held in its own group, and may be named twice" {
  expect plan_for("a-b c-d", named: each("d", "d d")).holders() == "a a d d"
  expect plan_for("a-b b~c c-d", named: "d b").holders() == "b b d d"
}

test "an unknown site can't be held, and nor can two of one group" {
  expect refusal_of("a-b", "a A") == "--hold names A, which isn't a site"
  expect refusal_of("a-b b-c", "c d a") == "--hold names c and a, which are in the same group"
}

test "a loop is refused in any group, unless one of its links has driveways" {
  message = "can't balance: links without driveways form a loop through"
  expect refusal_of("a-b b-c c-a") == "{message} c and a"
  expect refusal_of("a-b c-d d-c") == "{message} d and c"
  expect refusal_of(each("a-b b-c c~a", "c-d d~c")) is none
}
