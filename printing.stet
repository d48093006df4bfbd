// How results are printed in a report.

part of traploss

pub Estimate is Shown {
  fn text(self) -> Text {
    claim if @is_assumed { result.ends_with(" (orifice assumed)") }

    flag = flag_ending(@is_assumed)
    steam = "{figure(@loss.live_kg, 0)} kg live, {figure(@loss.flash_kg, 0)} kg flash"
    "{steam}, {figure(@loss.energy_gj, 1)} GJ, cost {figure(@loss.cost, 2)}{flag}"
  }
}

pub AreaShare is Shown {
  fn text(self) -> Text {
    claim if @is_assumed { result.ends_with(" (orifice assumed)") }

    flag = flag_ending(@is_assumed)
    lost = "{figure(@total.loss.energy_gj, 1)} GJ, cost {figure(@total.loss.cost, 2)}"
    "{@name}: {lost}, {figure(@share, 1)}% of the loss{flag}"
  }
}

pub Repair is Shown {
  fn text(self) -> Text {
    claim if @saving.is_assumed { result.ends_with(" (orifice assumed)") }

    flag = flag_ending(@saving.is_assumed)
    pays_back = match @payback_months() {
      some(months) => "pays back in {figure(months, 1)} months"
      none => "never pays back"
    }

    "{@tag}: repair {@cost}, saves {figure(@saving.loss.cost, 2)} a year, {pays_back}{flag}"
  }
}

// The claims above spell this ending out for themselves, so that a slip here can't change them.
fn flag_ending(is_assumed: Bool) -> Str {
  if is_assumed { " (orifice assumed)" } else { "" }
}

type Places = Int where 0 <= it <= 2

// A loss that would round to zero says so, or it would pass for a plugged trap's.
fn figure(value: F64, places: Places) -> Text {
  rounded = value.to_fixed(places)
  if value > 0.0 and rounded == 0.0.to_fixed(places) { return ["<1", "<0.1", "<0.01"][places] }
  rounded
}
