// Sites that are connected by links without driveways form a group. This chooses the site that each
// group holds as counted, and an order in which to balance the others.
import ./input { InputError }
import ./layouts { Link }

// `held` gives, for each site's id, that of its group's held site. `outward` has the links without
// driveways. Each is turned to lead away from the held site, and comes after those that lead to it.
pub data Plan { held: Map<Text, Text>, outward: List<Link> }

// `named` has the sites given by --hold. A group with none of them holds its first in `ranked`,
// which has every site.
pub fn plan(links: [Link], named: [Text], ranked: [Text]) -> Plan {
  if named.first_where(id => not ranked.has(id)) is some(unknown) {
    fail InputError { message: "--hold names {unknown}, which isn't a site" }
  }

  var made = Plan { held: Map(), outward: [] }
  var unused = links.filter(link => not link.driveways)
  for id in named + ranked {
    if made.held.get(id) is some(other) {
      if other != id and named.has(id) {
        fail InputError { message: "--hold names {other} and {id}, which are in the same group" }
      }
    } else {
      made.add_group(id, edit unused)
    }
  }

  made
}

// Holds a site, and takes from `unused` all of the links that can be reached from it.
fn Plan.add_group(edit self, id: Text, edit unused: List<Link>) {
  @held[id] = id
  while unused.find_where(link => @reaches(link)) is some(at) {
    found = unused.remove(at)
    link = if @held.has(found.from.site) { found } else { found.reversed() }
    if @held.has(link.to.site) { fail closes_loop(link) }
    @held[link.to.site] = id
    @outward.push(link)
  }
}

fn Plan.reaches(self, link: Link) -> Bool { @held.has(link.from.site) or @held.has(link.to.site) }

fn closes_loop(link: Link) -> InputError {
  sites = "{link.from.site} and {link.to.site}"
  InputError { message: "can't balance: links without driveways form a loop through {sites}" }
}
