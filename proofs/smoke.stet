// Why less fire, or a lower leak, never spoils more.

part of smoke

pub proof fn less_fire_spoils_no_more(
  walls: [Wall],
  is_burned: [Bool],
  others: [Wall],
  is_more: [Bool],
  area: Size,
) {
  require leak_no_more(walls, others), is_burned.size == is_more.size
  require every at, is_alight in is_burned {
    if is_alight { is_more[at] }
  }

  claim percent_spoiled(walls, is_burned, area) <= percent_spoiled(others, is_more, area)
}

pub proof fn a_lower_percent_spoils_no_more(contents: Int, percent: Int, higher: Int) {
  require contents >= 0, 0 <= percent <= higher <= 100
  claim 0 <= value_spoiled(contents, percent) <= value_spoiled(contents, higher) <= contents
}
