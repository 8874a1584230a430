// Why every link without driveways is still balanced once all of them have been done.
part of balancing

// A change to one site doesn't upset a link between two others.
proof fn stays_followed(
  link: Link,
  before: [BalancedSite],
  after: [BalancedSite],
  hours: [SiteHour],
  growth: Growth,
  changed: Size,
) {
  require is_followed(link, before, hours, growth)
  require changed < hours.size, after.size == before.size
  require hours[changed].site.id != link.from.site, hours[changed].site.id != link.to.site
  require every at in 0..after.size { at == changed or identical(after[at], before[at]) }

  claim is_followed(link, after, hours, growth)
}
