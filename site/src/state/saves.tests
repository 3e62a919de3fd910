import json
import test_tabs { open_blank_tab }
import ../steps { draw, hourly_levels, open_barrel, race_to_the_end, scores }

with test_tabs

test "the keys and the text that a tower's work is saved under stay as they are" {
  straight = List.filled_by(49, step => 12_000 - 250 * step)
  gap = List.filled(23, "null").join(",")
  tab = open_blank_tab()
  tab.store(:local, "tower/rush", "1")
  tab.store(:local, "sketch/rush/1", "\{\"levels\":[12000,{gap},4000,{gap},0]}")
  tab.store(:local, "race/rush/1", "\{\"levels\":{json.encode(straight)}}")
  tab.visit("/?round=5")
  expect tab.address() == "/?round=5&tower=1" and hourly_levels(tab) == [8.0, 4.0, 2.0]
  expect scores(tab)[0] == "39"
}

test "saved work that can't be read leaves a tower that can be played" {
  damaged = each("?", `{"levels":[]}`, `{"levels":[12000,0]}`)
  tab = open_blank_tab()
  for key in ["tower/rush", "sketch/rush/1", "race/rush/1"] { tab.store(:local, key, damaged) }
  tab.visit("/?round=5")
  tab.visit("/?round=5&tower=1")
  draw(tab, [(8.0, 6.0)])
  race_to_the_end(tab)
  tab.reload()
  expect scores(tab) == ["39"]
}

test "New tower picks one that hasn't been raced while any remain, and then any other" {
  set_time_limit(120s)
  tab = open_barrel()
  draw(tab, [(8.0, 6.0)])
  race_to_the_end(tab)
  raced = tab.stored(:local, "race/rush/1")
  for number in 2..=998 {
    if number != 500 {
      tab.store(:local, "race/rush/{number}", raced, is_heard: false)
    }
  }

  var picked = List<Text>()
  for _ in 0..2 {
    tab.click("New tower")
    picked.push(tab.address())
    draw(tab, [(8.0, 6.0)])
    race_to_the_end(tab)
  }

  expect picked.sorted() == ["/?round=5&tower=500", "/?round=5&tower=999"]
  tab.click("New tower")
  expect tab.address() != picked[1] and scores(tab).size == 1
}
