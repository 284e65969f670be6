test "links come back as they went in, even after some are taken back" (
  pattern: List<Link>,
  taken_back: List<Link>,
  last: List<Link>,
) {
  // That's often several blocks.
  first = pattern.repeat(each(1, 7, 64))
  var links = Links.of(first + taken_back), connections = List<LinkId>()
  links.truncate(first.size)
  for link in last { links.push(link) }
  expect links.count() == first.size + last.size
  for at, link in first + last {
    id = LinkId(u32(at))
    expect links.get(id) == link and links.is_in_force(id)
    if link.kind is :connection(_) { connections.push(id) }
  }

  expect links.connections.map(connection => connection.id) == connections
}
