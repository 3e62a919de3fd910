part of link

// A query leaves such text as it is.
spec fn is_plain(text: [u8]) -> Bool {
  every c in text { c != '&' and c != '%' and c != '+' and c != '=' and c < 128 }
}

proof fn tenths_read_back(tenths: Int) {
  require 0 <= tenths <= 40
  claim read_tenths(tenths_text(tenths)) == tenths
  claim not tenths_text(tenths).bytes.has(',') and is_plain(tenths_text(tenths))
}

proof fn rush_reads_back(rush: DesignRush) {
  spec text = "{tick_text(rush.from)}-{tick_text(rush.until)}x{rush.factor}"
  claim read_rush(text) == rush and is_plain(text)
}

proof fn shaft_reads_back(shaft: DesignShaft) {
  claim read_shaft(shaft_text(shaft)) == shaft
  claim is_plain(shaft_text(shaft))

  tenths_read_back(shaft.floor)
  tenths_read_back(shaft.brim)
}

proof fn join_splits(texts: [Text], c: u8, separator: Str) {
  require texts.size >= 1 and separator.bytes == [c]
  require every text in texts { not text.bytes.has(c) }
  claim texts.join(separator).bytes.parts(c).size == texts.size
  claim every i in 0..texts.size { texts.join(separator).bytes.parts(c)[i] == texts[i].bytes }

  if texts.size > 1 { join_splits(texts[..texts.size - 1], c, separator) }
}

proof fn wall_reads_back(plan: Design) {
  claim read_wall(radii_text(plan.wall)) == plan.wall
  claim is_plain(radii_text(plan.wall))

  spec texts = plan.wall.map(it => tenths_text(it))
  prove every i in 0..7 {
    read_tenths(texts[i]) == plan.wall[i] and not texts[i].bytes.has(',') and is_plain(texts[i])
  } by {
    tenths_read_back(plan.wall[i])
  }

  join_splits(texts, ',', ",")
}

proof fn params_read_back(plan: Design) {
  claim design_of(params_of(plan)) returns some(found) and found == plan

  wall_reads_back(plan)
  shaft_reads_back(plan.shaft)
  if plan.rush is some(it) { rush_reads_back(it) }
  spec params = params_of(plan)
  prove value_of(params, :wall) == radii_text(plan.wall)
  prove read_flag(value_of(params, :curved) else "0") == plan.is_curved
  prove read_shaft(value_of(params, :shaft) else "0,0") == plan.shaft
  prove (value_of(params, :rush) is none) == (plan.rush is none)
  prove if plan.rush is some(it) { value_of(params, :rush) == rush_text(it) }
  prove if value_of(params, :rush) is some(text) { read_rush(text) == plan.rush }
}

proof fn plain_decodes(text: [u8]) {
  require is_plain(text)
  claim url.form_decode(text) == text

  if text.size > 0 { plain_decodes(text[1..]) }
}

proof fn plain_params_parse(params: [Param]) {
  require 1 <= params.size <= 4
  require every it in params { is_plain(it.name) and is_plain(it.value) }

  spec pairs = params.map(it => "{it.name}={it.value}")
  claim url.are_params_of(params, pairs.join("&"))

  join_splits(pairs, '&', "&")
  prove every i in 0..params.size {
    pairs[i].bytes.cut('=').0 == params[i].name.bytes
      and pairs[i].bytes.cut('=').1 == some(params[i].value.bytes)
      and url.form_decode(params[i].name) == params[i].name.bytes
      and url.form_decode(params[i].value) == params[i].value.bytes
  } by {
    cut_join(params[i].name, '=', params[i].value)
    plain_decodes(params[i].name)
    plain_decodes(params[i].value)
  }

  prove every pair in pairs.join("&").bytes.parts('&') { pair.size > 0 }
  no_pair_is_skipped(pairs.join("&"))
}

proof fn no_pair_is_skipped(query: [u8]) {
  require query.parts('&').size <= 4
  require every pair in query.parts('&') { pair.size > 0 }
  claim url.encoded_pairs(query) == query.parts('&')
}

// A design's link gives exactly that design.
pub proof fn link_reads_back(plan: Design) {
  claim if query_of(plan) returns query { design_in(query) returns some(found) and found == plan }

  params_read_back(plan)
  wall_reads_back(plan)
  shaft_reads_back(plan.shaft)
  if plan.rush is some(it) { rush_reads_back(it) }
  plain_params_parse(params_of(plan))
  prove url.parse_query(query_of(plan)) == params_of(plan)
}
