// The street layout: a corridor's sites, and the streets between them.
import json { Json }
import ./input { InputError, Name }
import ./movements { Leg, Movement }

pub data Layout { corridor: Name, sites: List<Site>, links: List<Link> }

pub data Site {
  id: Name,
  name: Name,
  legs: Streets,
  entry_only: List<Leg> = [],
  exit_only: List<Leg> = [],
  banned: List<Movement> = [],
}

// The name of the street on each leg that a site has.
pub data Streets {
  north: Name? = none,
  east: Name? = none,
  south: Name? = none,
  west: Name? = none,
}

// The street between two neighbors. It stands for both directions. If it has driveways, vehicles
// can join or leave it along the way, so it isn't balanced.
pub data Link { from: LinkEnd, to: LinkEnd, driveways: Bool = false }
pub data LinkEnd { site: Name, leg: Leg }

Layout is Json

pub fn Link.reversed(self) -> Link { Link { from: @to, to: @from, driveways: @driveways } }

pub fn Link.joins(self, id: Str) -> Bool { @from.site == id or @to.site == id }

pub fn LinkEnd.describe(self) -> Text { "{@site} ({@leg.name})" }

pub fn Site.street(self, leg: Leg) -> Name? {
  match leg {
    :north => @legs.north
    :east => @legs.east
    :south => @legs.south
    :west => @legs.west
  }
}

pub fn Site.has_leg(self, leg: Leg) -> Bool { @street(leg) is not none }

// Whether there are streets for the movement, even if it's against the law.
pub fn Site.is_possible(self, movement: Movement) -> Bool {
  @has_leg(movement.from) and @has_leg(movement.exit())
}

pub fn Site.allows(self, movement: Movement) -> Bool {
  @is_possible(movement)
    and not @exit_only.has(movement.from)
    and not @entry_only.has(movement.exit())
    and not @banned.has(movement)
}

// Returns the site's position in `sites`.
pub fn Layout.find_site(self, id: Str) -> Size? { @sites.find_where(site => site.id == id) }

pub fn parse(text: Str) -> Layout {
  layout = json.decode_strict<Layout>(text) catch e { fail InputError { message: "{e}" } }
  if layout.sites.is_empty() { fail InputError { message: "there are no sites" } }

  for position, site in layout.sites {
    if layout.find_site(site.id) != position {
      fail InputError { message: "two sites have the id {site.id}" }
    }

    check_site(site)
  }

  check_links(layout)
  layout
}

fn check_leg(site: Site, leg: Leg) {
  if not site.has_leg(leg) {
    fail InputError { message: "site {site.id} has no {leg.name} leg" }
  }
}

fn check_site(site: Site) {
  for leg in site.entry_only + site.exit_only { check_leg(site, leg) }
  for movement in site.banned {
    check_leg(site, movement.from)
    check_leg(site, movement.exit())
  }

  if not movements.all_movements.any(movement => site.allows(movement)) {
    fail InputError { message: "site {site.id} has no way through it" }
  }
}

fn check_links(layout: Layout) {
  var linked = Set<LinkEnd>()
  for link in layout.links {
    if link.from.site == link.to.site {
      fail InputError { message: "site {link.from.site} is linked to itself" }
    }

    for end in [link.from, link.to] {
      position = layout.find_site(end.site)
        else fail InputError { message: "a link names {end.site}, which isn't a site" }
      check_leg(layout.sites[position], end.leg)
      if not linked.add(end) {
        fail InputError { message: "the {end.leg.name} leg of site {end.site} is in two links" }
      }
    }
  }
}
