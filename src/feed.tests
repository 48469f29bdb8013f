expect slots_in(127, 128) == 0
expect slots_in(383, 128) == 2
expect slots_in(384, 128) == 3

test "a relay takes one slot, however often it's added" {
  var feed = Feed(256, 128, [])
  for id in [7, 7, 8] { feed.add(id) }
  expect feed.relays == [7, 8] and not feed.has_free_slot()

  feed.remove(7)
  expect feed.relays == [8] and feed.has_free_slot()
}

test "a feed that's too small for everyone keeps the first" {
  expect Feed(300, 128, [5, 3, 4]).relays == [5, 3]
  expect Feed(0, 128, [5, 3, 4]).relays.is_empty()
}
