type Small = Size where it <= 9

test "it finds what a search of the row does" (last: Small, changes: List<(u8, Small)>) {
  var row = List.filled(last + 1, 0), tournament = Tournament.new(last + 1)
  for (place, size) in changes {
    position = Int(place) % row.size
    row[position] = size
    tournament.set(position, size)
    expect tournament.find_largest() == row.find_max_by(each => each)
  }
}
