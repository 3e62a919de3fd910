// The places that the page can show, and the queries of their addresses.
import url
import ./dealt
import ./design { Design }
import ./link { Refusal }
import ./made
import ./rounds { Round, TowerNumber }
import ./tower { Tower }

// A tower to play, as a link names it. same_tower.stet says when two of these are one tower.
pub type Puzzle = dealt(Round, TowerNumber) | made(Design)

pub fn Puzzle.tower(self) -> Tower {
  match self {
    :dealt(round, number) => dealt.tower_of(round, number)
    :made(plan) => made.tower_of(plan)
  }
}

// How a puzzle is written in the storage's keys.
pub fn Puzzle.name(self) -> Text {
  match self {
    :dealt(round, number) => "{round.name}/{number}"
    :made(plan) => "made/{link.query_of(plan)}"
  }
}

pub type Place = playing(Puzzle) | workshop | bad_link(Refusal)

// This is none if the query leaves the choice of a tower open.
pub fn place_in(query: Str) -> Place? {
  linked = link.design_in(query) catch refusal { return :bad_link(refusal) }
  if linked is some(plan) { return :playing(:made(plan)) }
  if url.find_param(query, "workshop") is not none
      and ["round", "tower"].all(it => url.find_param(query, it) is none) {
    return :workshop
  }

  number = try TowerNumber.of(try url.find_param(query, "tower")?.to_int())
  :playing(:dealt(round_in(query), number))
}

pub fn round_in(query: Str) -> Round {
  linked = url.find_param(query, "round")?.to_int()
  Round.all.first_where(round => round.number() == linked) else :drums
}

// A bad link keeps the address that it came with.
pub fn Place.query(self) -> Text? {
  match self {
    :playing(:dealt(round, number)) => "round={round.number()}&tower={number}"
    :playing(:made(plan)) => link.query_of(plan)
    :workshop => "workshop"
    :bad_link(_) => none
  }
}
