test "every dealt tower's query leads back to it" {
  round = each(Round.all)
  for number in rounds.tower_numbers() {
    place = Place.playing(:dealt(round, number))
    expect place.query() == "round={round.number()}&tower={number}"
    expect place_in(place.query() else "") == place
  }
}

test "a wall overrides the rest, and a round or a tower overrides the workshop" {
  expect place_in("workshop") == :workshop and place_in("workshop=&from=mail") == :workshop
  expect place_in("round=5&tower=1&workshop") == :playing(:dealt(:rush, 1))
  expect place_in("round=5&workshop") is none
  expect place_in("workshop&round=5&tower=1&wall=3,3,3,3,3,3,3") == :playing(:made(design.barrel()))
}
