test "a serial is found just while it's in the list" {
  size = each(5, 500)
  var serials = Serials.new(), model = List<Int>()
  for serial in 0..size {
    serials.insert(serial / 2, serial)
    model.insert(serial / 2, serial)
  }

  serials.remove_range(1, 3)
  model.remove_range(1, 3)
  for serial in -1..=size { expect serials.find(serial) == model.find(serial) }
  expect serials.known == Set.of(model)
}
