fn sounds_of(places: [Weights]) -> Sounds {
  var sounds = Sounds()
  for place in places { sounds.add_place(Frozen.of(place)) }
  sounds
}

fn Sounds.described(self) -> List<Text> {
  @groups.map(group => "{group.count} of weight {group.weight}")
}

test "sounds of the same weight share a group" {
  sounds = sounds_of([[1, 1, 2], [1, 1, 2]])
  expect sounds.described() == ["4 of weight 1", "4 of weight 2", "1 of weight 4"]
  expect "{sounds.code_count} {sounds.sound_count}" == "16 9"
}

test "counts may be larger than an Int" {
  sounds = sounds_of(List<Weights>.filled(20, [5, 5]))
  expect sounds.described() == ["1048576 of weight 95367431640625"]
  expect "{sounds.code_count}" == "100000000000000000000"
}

test "sounds are outnumbered only by more live codes than there are sounds" {
  sounds = sounds_of([[3, 1], [2, 2, 2]])
  expect not sounds.is_outnumbered_by(6)
  expect sounds.is_outnumbered_by(7)
}
