test "the barrel isn't a new tower once it's been raced or is being left, by any of its numbers" {
  barrel = [1, 59, 136, 413, 609, 814]
  number = TowerNumber(each(barrel))
  for choices in [new_towers(:rush, [number], none), new_towers(:rush, [], number)] {
    expect choices.size == 993 and not choices.any(it => barrel.has(it))
  }
}
