import test_tabs { css, open_tab }

with test_tabs

test "a made tower's advice is true of its design" {
  (query, expected) = each(
    ("wall=3,3,3,3,3,3,3", "This wall stands upright, and the town draws steadily."),
    (
      "wall=1,1,2,2,3,3,4&shaft=0,0.1",
      "This wall widens as it rises round a dry shaft, and the town draws steadily.",
    ),
    (
      "wall=4,4,4,4,4,4,3.9&rush=9:40-10:00x2",
      "This wall narrows as it rises, and the town draws twice as much from 9:40 to 10:00.",
    ),
    (
      "wall=2,3,3,3,3,3,2.9&rush=6:00-8:00x5",
      "This wall goes in and out, and the town draws five times as much from 6:00 to 8:00.",
    ),
  )

  expect open_tab("/?{query}").texts(css(".brief p")) == [expected]
}
