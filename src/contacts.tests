import ./definitions

fn no_contacts() -> Contacts {
  Contacts(definitions.parse("pocket P\ninner 1 2\nsurrounding 7")[0])
}

test "only the contacts at the end of a frame count" {
  var contacts = no_contacts()
  contacts.add("A", 1)
  contacts.add("B", 7)
  expect contacts.take_moves() == Map.of_pairs([("A", Place.inner), ("B", Place.surrounding("7"))])

  contacts.remove("A", 1)
  contacts.add("A", 2)
  expect contacts.take_moves() == Map.of_pairs([("A", Place.inner)])

  contacts.add("B", 1)
  contacts.remove("B", 1)
  contacts.remove("B", 7)
  expect contacts.take_moves() == Map.of_pairs([("B", Place.outside)])
  expect contacts.take_moves().is_empty()
}

test "a contact can't form twice, or break before it has formed" {
  var contacts = no_contacts()
  contacts.add("A", 1)
  expect contacts.add("A", 1) fails :already_formed
  expect contacts.remove("A", 2) fails :not_formed
  expect contacts.remove("B", 1) fails :not_formed
}
