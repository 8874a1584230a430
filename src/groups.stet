// Sites that are connected by links without driveways form a group. This chooses the site that each
// group holds as counted, and an order in which to balance the others.
import ./input { InputError }
import ./layouts { Link }

// `held` gives, for each site's id, that of its group's held site. `outward` has the links without
// driveways. Each is turned to lead away from the held site, and comes after those that lead to it.
pub data Plan { held: Map<Text, Text>, outward: List<Link> }

// `named` has the sites given by --hold. A group with none of them holds its first in `ranked`,
// which has every site.
pub fn plan(links: [Link], named: [Text], ranked: [Text]) -> Plan {
  claim if succeeds { result.is_sound() }
  claim if succeeds and links.all(link => ranked.has(link.from.site)) {
    accounts_for(result.outward, [], links)
  }

  // A site that's named is held. Any other only gives way to one that's named, or ranked above it.
  claim if succeeds {
    every id in named { ranked.has(id) and result.held.get(id) == id }
  }

  claim if succeeds {
    every at, id in ranked {
      result.held.get(id) is some(held) and (named.has(held) or ranked[..at + 1].has(held))
    }
  }

  if named.first_where(id => not ranked.has(id)) is some(unknown) {
    fail InputError { message: "--hold names {unknown}, which isn't a site" }
  }

  var made = Plan { held: Map(), outward: [] }
  var unused = links.filter(link => not link.driveways)
  for done, id in named {
    invariant made.is_sound() and accounts_for(made.outward, unused, links)
    invariant every link in unused { not made.reaches(link) }
    invariant every earlier in named[..done] { made.held.get(earlier) == earlier }
    invariant every _, held in made.held { named.has(held) }

    if not made.held.has(id) { made.add_group(id, edit unused) }
    held = made.held[id]
    if held != id {
      fail InputError { message: "--hold names {held} and {id}, which are in the same group" }
    }
  }

  for done, id in ranked {
    invariant made.is_sound() and accounts_for(made.outward, unused, links)
    invariant every link in unused { not made.reaches(link) }
    invariant every each in named { made.held.get(each) == each }
    invariant every _, held in made.held { named.has(held) or ranked[..done].has(held) }
    invariant every at in 0..done {
      made.held.get(ranked[at]) is some(held) and (named.has(held) or ranked[..at + 1].has(held))
    }

    if not made.held.has(id) { made.add_group(id, edit unused) }
  }

  made
}

// Holds a site, and takes from `unused` all of the links that can be reached from it.
fn Plan.add_group(edit self, id: Text, edit unused: List<Link>) {
  proved require @is_sound(), not @held.has(id)
  proved require every link in unused { not @reaches(link) }

  claim if succeeds { @is_sound() and @extends(old self, id) }
  claim if succeeds {
    every link in unused { not @reaches(link) }
  }

  claim every links: List<Link> {
    if succeeds and accounts_for(old @outward, old unused, links) {
      accounts_for(@outward, unused, links)
    }
  }

  @held[id] = id
  while unused.find_where(link => @reaches(link)) is some(at) {
    invariant @is_sound() and @extends(old self, id)
    invariant every link in unused { not (old self).reaches(link) }
    invariant every links: List<Link> {
      if accounts_for(old @outward, old unused, links) { accounts_for(@outward, unused, links) }
    }

    found = unused.remove(at)
    link = if @held.has(found.from.site) { found } else { found.reversed() }
    if @held.has(link.to.site) { fail closes_loop(link) }
    @held[link.to.site] = id
    @outward.push(link)
  }
}

fn Plan.reaches(self, link: Link) -> Bool { @held.has(link.from.site) or @held.has(link.to.site) }

fn closes_loop(link: Link) -> InputError {
  sites = "{link.from.site} and {link.to.site}"
  InputError { message: "can't balance: links without driveways form a loop through {sites}" }
}

// The ends of a link have the same held site, and a link leads to each site but that one.
pub spec fn Plan.is_sound(self) -> Bool {
  is_in_order(@outward)
    and (every link in @outward {
      @held.get(link.from.site) is some(held)
        and @held.get(link.to.site) == held
        and held != link.to.site
    })
    and every id, held in @held {
      @held.get(held) == held and (id == held or any link in @outward { link.to.site == id })
    }
}

// Each link leads to a site that hasn't come up before, so there's no loop.
pub spec fn is_in_order(outward: [Link]) -> Bool {
  every late, link in outward {
    link.to.site != link.from.site and every early in 0..late {
      link.to.site != outward[early].from.site and link.to.site != outward[early].to.site
    }
  }
}

// Between them, `outward` and `unused` have just the links without driveways, one way or the other.
pub spec fn accounts_for(outward: [Link], unused: [Link], links: [Link]) -> Bool {
  (every link in links {
    link.driveways or unused.has(link) or outward.has(link) or outward.has(link.reversed())
  })
    and (every link in unused { not link.driveways and links.has(link) })
    and every link in outward {
      not link.driveways and (links.has(link) or links.has(link.reversed()))
    }
}

// The plan has gained a group that holds `id`, and the earlier groups are as they were.
spec fn Plan.extends(self, earlier: Plan, id: Text) -> Bool {
  @held.get(id) == id
    and (every site, held in earlier.held { @held.get(site) == held })
    and every site, held in @held { earlier.held.has(site) or held == id }
}
