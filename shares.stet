// Lists a survey's areas by their share of its loss.

part of traploss

pub type Percent = F64 where 0.0 <= it <= 100.0

// One area, and how much of its survey's energy it loses.
pub type AreaShare {
  pub readonly name: Text,
  pub readonly total: Estimate,  // Its flag is for this area's own traps.
  pub readonly share: Percent,

  // An assumed orifice in any area sets this, since the share is out of the whole survey's energy.
  pub readonly is_assumed: Bool,
}

pub AreaShare is Shown {
  fn text(self) -> Text {
    claim if @is_assumed { result.ends_with(" (orifice assumed)") }

    flag = if @is_assumed { " (orifice assumed)" } else { "" }
    lost = "{figure(@total.loss.energy_gj, 1)} GJ, cost {figure(@total.loss.cost, 2)}"
    "{@name}: {lost}, {figure(@share, 1)}% of the loss{flag}"
  }
}

// Returns every area, the one that loses the most energy first. Equal areas stay in survey order.
pub fn Survey.worst_first(self) -> List<AreaShare> {
  var listed = @areas.map((name, total) => AreaShare {
    name,
    total,
    share: percent(total.loss.energy_gj, @total.loss.energy_gj),
    is_assumed: @total.is_assumed,
  })

  // This goes by energy, since two different energies can round to the same share.
  listed.sort_by(area => -area.total.loss.energy_gj)
  listed
}

fn percent(part: F64, whole: F64) -> Percent {
  if whole == 0.0 { return 0.0 }

  // Multiplying first could round a lone area's share to just over 100.
  part / whole * 100.0
}
