// A design, as the query of a link: wall=3,3,2.5,1.5,2.5,3,3&curved=1&shaft=0.5,1&rush=7:00-8:00x4
import url { Param }
import ./design { Design, DesignRush, DesignShaft, Factor, Radius, ShaftRadius, Tick, tick_text }

part proofs/link

pub type Part = wall | curved | shaft | rush
pub type Mistake = invalid | repeated | without_wall

// Why a link opens no tower.
pub data Refusal { part: Part, mistake: Mistake }

// Each design has just one spelling here, however its link was written.
pub fn query_of(plan: Design) -> Text {
  params_of(plan).map(it => "{it.name}={it.value}").join("&")
}

fn params_of(plan: Design) -> List<Param> {
  var params = [param(:wall, radii_text(plan.wall))].list()
  if plan.is_curved { params.push(param(:curved, "1")) }
  if plan.shaft != DesignShaft {} { params.push(param(:shaft, shaft_text(plan.shaft))) }
  if plan.rush is some(it) { params.push(param(:rush, rush_text(it))) }
  params
}

fn param(part: Part, take value: Text) -> Param { Param { name: part.name, value } }

fn shaft_text(shaft: DesignShaft) -> Text { "{tenths_text(shaft.floor)},{tenths_text(shaft.brim)}" }

fn rush_text(rush: DesignRush) -> Text {
  "{tick_text(rush.from)}-{tick_text(rush.until)}x{rush.factor}"
}

fn radii_text(radii: [Radius]) -> Text { radii.map(it => tenths_text(it)).join(",") }

fn tenths_text(tenths: Int) -> Text {
  if tenths % 10 == 0 { "{tenths / 10}" } else { "{tenths / 10}.{tenths % 10}" }
}

// This is none if the query has no part of a design.
pub fn design_in(query: Str) -> Design? { design_of(url.parse_query(query)) }

fn design_of(params: [Param]) -> Design? {
  spec has_a_part = any part: Part { params.any(it => it.name == part.name) }
  claim (succeeds and result is none) == not has_a_part
  claim if has_a_part and not params.any(it => it.name == "wall") { fails }
  claim if any part: Part { params.count(it => it.name == part.name) > 1 } { fails }

  first = Part.all.first_where(part => params.any(it => it.name == part.name)) else return none
  if first != :wall { fail Refusal { part: first, mistake: :without_wall } }

  wall = read_wall(value_of(params, :wall) else "") else fail invalid(:wall)
  is_curved = read_flag(value_of(params, :curved) else "0") else fail invalid(:curved)
  shaft = read_shaft(value_of(params, :shaft) else "0,0") else fail invalid(:shaft)
  var rush: DesignRush? = none
  if value_of(params, :rush) is some(text) { rush = read_rush(text) else fail invalid(:rush) }
  Design.of(wall, is_curved, shaft, rush) else fail invalid(:shaft)
}

fn invalid(part: Part) -> Refusal { Refusal { part, mistake: :invalid } }

fn value_of(params: [Param], part: Part) -> Text? {
  if params.count(it => it.name == part.name) > 1 { fail Refusal { part, mistake: :repeated } }
  params.first_where(it => it.name == part.name)?.value
}

fn read_wall(text: Str) -> List<Radius>? {
  texts = text.split(',').list()
  if texts.size != design.top_knot + 1 { return none }
  var wall = List<Radius>()
  for radius in texts { wall.push(try Radius.of(try read_tenths(radius))) }
  wall
}

fn read_flag(text: Str) -> Bool? {
  if text == "0" or text == "1" { text == "1" } else { none }
}

fn read_shaft(text: Str) -> DesignShaft? {
  (floor, some(brim)) = text.cut(',') else return none
  DesignShaft {
    floor: try ShaftRadius.of(try read_tenths(floor)),
    brim: try ShaftRadius.of(try read_tenths(brim)),
  }
}

// It goes by the digits, since a float would round 2.50000000000000000001 to fit.
fn read_tenths(text: Str) -> Int? {
  (whole, after_point) = text.trim().cut('.')
  meters = try u8.of(try (if whole.is_empty() { "0" } else { whole }).parse_digits(10))
  decimals = after_point else return if whole.is_empty() { none } else { Int(meters) * 10 }
  tenths = try decimals.bytes.first()?.to_digit(10)
  if decimals.bytes[1..].all(it => it == '0') { Int(meters) * 10 + tenths } else { none }
}

fn read_rush(text: Str) -> DesignRush? {
  (hours, some(factor)) = text.cut('x') else return none
  (start, some(end)) = hours.cut('-') else return none
  (from, until) = (try read_tick(start), try read_tick(end))
  if not (from < until <= from + design.longest_rush) { return none }
  DesignRush { from, until, factor: try Factor.of(try factor.parse_digits(10)) }
}

// An hour may be written as 7 or as 07.
fn read_tick(text: Str) -> Tick? {
  clock = text.strip_prefix("0") else text
  for tick in 0..=design.last_tick {
    if tick_text(tick) == clock { return tick }
  }

  none
}
