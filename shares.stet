// Lists a survey's areas by their share of its loss.

part of traploss

pub type Percent = F64 where 0.0 <= it <= 100.0

// One area, and how much of its survey's energy it loses.
pub type AreaShare {
  pub readonly name: Text,
  pub readonly total: Estimate,  // Its flag is for this area's own traps.
  pub readonly share: Percent,

  // An assumed orifice in any area sets this, since the share is out of the whole survey's energy.
  pub readonly is_assumed: Bool,
}

// Returns every area, the one that loses the most energy first. Equal areas stay in survey order.
pub fn Survey.worst_first(self) -> List<AreaShare> {
  // Every area is listed exactly once, with its total.
  claim result.size == @areas.size and result.all_distinct(area => area.name)
  claim every name, _ in @areas { result.any(area => area.name == name) }
  claim every area in result { identical(@areas.get(area.name), some(area.total)) }

  claim every area in result {
    is_share_of(area.share, area.total.loss.energy_gj, @total.loss.energy_gj)
  }

  claim every area in result { area.is_assumed == @total.is_assumed }
  claim every later in 0..result.size {
    every at in 0..later { is_listed_before(result[at], result[later], @areas.keys()) }
  }

  // No share is larger than one before it.
  claim every later in 0..result.size {
    every at in 0..later { result[later].share <= result[at].share }
  }

  whole = @total.loss.energy_gj
  var listed = List<AreaShare>()
  for name, total in @areas {
    share = percent(total.loss.energy_gj, whole)
    listed.push(AreaShare { name, total, share, is_assumed: @total.is_assumed })
  }

  // This goes by energy, since two different energies can round to the same share.
  listed.sort_by(area => -area.total.loss.energy_gj)
  prove every later in 0..listed.size {
    every at in 0..later { listed[later].share <= listed[at].share }
  } by {
    percent_never_rises(listed[at].total.loss.energy_gj, listed[later].total.loss.energy_gj, whole)
  }

  listed
}

fn percent(part: F64, whole: F64) -> Percent {
  proved require 0.0 <= part <= whole <= most_total
  claim is_share_of(result, part, whole)

  if whole == 0.0 { return 0.0 }

  // Multiplying first could round a lone area's share to just over 100.
  part / whole * 100.0
}

proof fn percent_never_rises(part: F64, less_part: F64, whole: F64) {
  require 0.0 <= less_part <= part <= whole <= most_total
  claim percent(less_part, whole) <= percent(part, whole)

  if whole > 0.0 {
    prove 0.0 <= less_part / whole <= part / whole <= 1.0
    floats.product_never_rises(part / whole, less_part / whole, 100.0)
  }
}

// The claims above are written in these terms.

spec fn is_share_of(share: F64, part: F64, whole: F64) -> Bool {
  if part == 0.0 { return share == 0.0 }
  if part == whole { return share == 100.0 }
  share == part / whole * 100.0
}

spec fn is_listed_before(a: AreaShare, b: AreaShare, names: [Text]) -> Bool {
  (a_gj, b_gj) = (a.total.loss.energy_gj, b.total.loss.energy_gj)
  if a_gj != b_gj { a_gj > b_gj } else { appears_before(names, a.name, b.name) }
}
