// The keys share their low bits, so that they collide and wrap around the table's end.
test "the table agrees with a Map" (puts: List<(u8, u32)>) {
  var table = Table.new(), model = Map<u64, Sighting>()
  for (number, start) in puts {
    key = u64(number % 32) * 64 + if number < 128 { 0 } else { 63 }
    sighting = Sighting { start, steps: 1 }
    expect table.get(key) == model.get(key)
    expect table.put(key, sighting) == model.get(key)
    model[key] = sighting
  }

  expect model.all((key, sighting) => table.get(key) == sighting)
}
