import random
import ./samples { designed, random_design }

const barrel = "wall=3,3,3,3,3,3,3"

test "a link with all four parts is read, and is written the same way" {
  query = "wall=3,3,2.5,1.5,2.5,3,3&curved=1&shaft=0.5,1&rush=7:00-8:00x4"
  rush = DesignRush { from: 3, until: 6, factor: 4 }
  plan = designed([30, 30, 25, 15, 25, 30, 30], is_curved: true, shaft: (5, 10), rush: rush)
  expect design_in(query) == plan and query_of(plan) == query
}

test "a design's link gives that design" {
  var rng = random.new(each(1..=4))
  for _ in 0..1000 {
    plan = random_design(edit rng)
    expect design_in(query_of(plan)) == plan
  }
}

test "a design may be spelled in many ways" {
  query = each(
    "rush=7:00-7:20x5&from=mail&round=2&shaft=0,0&wall=2.0,2,2,2,2,2,2.0",
    "wall=02,2.000,2,2,2,2,2&curved=0&shaft=.0,0.0&rush=07:00-07:20x5",
    "wall=2%2C2%2C2,+2,%202,2,2&rush=7%3A00-7%3A20x5&from=a&from=b&round=1&round=2&&",
  )

  expect design_in(query).map(it => query_of(it)) == "wall=2,2,2,2,2,2,2&rush=7:00-7:20x5"
}

test "a query with no part of a design is left to the rounds" {
  expect design_in(each("", "round=5&tower=1", "round=5&round=6", "walls=3&from=wall")) is none
}

test "a wall is refused unless it's seven radii that are in tenths and in range" {
  expect design_in(each("wall", "wall=", "wall=3,3,3", "{barrel},3", "{barrel},")) fails Refusal {
    part: :wall,
    mistake: :invalid,
  }

  for radius in [
    "4.1", "0.9", "2.55", "2.50000000000000000001", "", ".", "3.", "-3", "%2B3", "3e0", "0x3",
    "3.x", "3.0.0", "259", "99999999999999999999", "NaN", "%EF%BC%93", "3.%C3%A9", "%FF",
  ] {
    expect design_in("wall=3,3,3,3,3,3,{radius}") fails Refusal { part: :wall, mistake: :invalid }
  }
}

test "any other part that's wrong is named" {
  (part, values) = each(
    (Part.curved, ["maybe", "", "2", "true"].list()),
    (Part.shaft, ["0,2.8", "2.8,0", "1", "", "1,1,1", "0.55,1", "-1,1", "0,4"].list()),
    (
      Part.rush,
      [
        "7:10-8:10x3", "6:00-8:20x2", "7:00-8:00x6", "7:00-8:00x1", "8:00-7:00x3", "7:00-7:00x3",
        "5:40-6:20x3", "9:40-10:20x3", "6:60-8:00x3", "7:00-8:00", "7:00-8:00x2.5", "7-8x3", "",
      ].list(),
    ),
  )

  for value in values {
    expect design_in("{barrel}&{part.name}={value}") fails Refusal { part, mistake: :invalid }
  }
}

test "the shaft has to clear the wall at each of the seven heights" {
  // At 10 m this shaft is 1.67 m, so the wall has to be 2.0.
  expect design_in("wall=1,1,1,1.3,1.7,2,2.3&shaft=0,2") is not none
  expect design_in("wall=1,1,1,1.3,1.7,1.9,2.3&shaft=0,2") fails Refusal {
    part: :shaft,
    mistake: :invalid,
  }
}

test "a part can't come twice, or without a wall" {
  (part, text) = each(
    (Part.wall, barrel),
    (Part.curved, "curved=0"),
    (Part.shaft, "shaft=0,0"),
    (Part.rush, "rush=7:00-8:00x3"),
  )

  expect design_in("{barrel}&{text}&{text}") fails Refusal { part, mistake: :repeated }
  if part != :wall {
    expect design_in("round=5&tower=1&{text}") fails Refusal { part, mistake: :without_wall }
  }
}

test "no text makes the reader panic" (part: Part, value: Text) {
  start = if part == :wall { "wall=3,3,3,3,3,3," } else { "{barrel}&{part.name}=" }
  _ = design_in(start + value) catch _ { none }
}
