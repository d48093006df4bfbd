// Checks a survey's records against each other.

part of traploss

// Records with the same tag and area are one trap, recorded for several seasons.
data TrapId { tag: Text, area: Text }

fn Trap.id(self) -> TrapId {
  // The claims use this too, so a slip here could otherwise go unnoticed.
  claim result.tag == @tag and result.area == @area

  TrapId { tag: @tag, area: @area }
}

// A leap year has 8784 hours. The extra one lets seasons that were rounded add up to a year.
const too_many_hours = 8785.0

// Fails at the first record that has no tag, spells a name another way than an earlier record did,
// or takes its trap's hours past a year.
fn check_records(traps: [Trap]) fails Refusal {
  claim succeeds == passes_before(traps.size, traps, record_fault)
  claim if fails Refusal(refusal) { is_first_fault(refusal, traps, record_fault) }
  claim if succeeds {
    every trap in traps { hours_for(trap.id(), traps) < past_a_year }
  }

  // Each name as it was first spelled, by its plain form. A tag's key has its area too.
  var areas = Map<Text, Text>(), tags = Map<TrapId, Text>()
  var hours = Map<TrapId, F64>()
  for at, trap in traps {
    invariant passes_before(at, traps, record_fault)
    invariant every each in traps[..at] {
      areas.get(plain_form(each.area)) == each.area and tags.get(each.plain_id()) == each.tag
    }

    invariant every key, area in areas {
      key == plain_form(area) and traps[..at].any(each => each.area == area)
    }

    invariant every key, tag in tags {
      traps[..at].any(each => each.plain_id() == key and each.tag == tag)
    }

    invariant every id: TrapId {
      identical(hours.get(id) else 0.0, hours_for(id, traps[..at]))
        and hours_for(id, traps[..at]) < past_a_year
    }

    if unicode.trim(trap.tag).is_empty() { fail Refusal { tag: trap.tag, reason: :no_tag } }

    if areas.get_or_insert(plain_form(trap.area), trap.area) != trap.area
        or tags.get_or_insert(trap.plain_id(), trap.tag) != trap.tag {
      fail Refusal { tag: trap.tag, reason: :spelled_two_ways }
    }

    edit so_far = hours.get_or_insert(trap.id(), 0.0)
    so_far += trap.hours_per_year
    if so_far >= too_many_hours { fail Refusal { tag: trap.tag, reason: :over_a_year } }
  }
}

fn plain_form(name: Str) -> Text { unicode.trim(name).lower_ascii() }

fn Trap.plain_id(self) -> TrapId { TrapId { tag: plain_form(@tag), area: @area } }

// The claims above are written in these terms.

// Says what's wrong with this record, given the records before it.
spec fn record_fault(trap: Trap, earlier: [Trap]) -> Reason? {
  if has_no_tag(trap) { return :no_tag }
  if any other in earlier { ids_clash(trap.id(), other.id()) } { return :spelled_two_ways }
  if hours_for(trap.id(), earlier) + trap.hours_per_year >= past_a_year { return :over_a_year }
  none
}

spec fn has_no_tag(trap: Trap) -> Bool { unicode.trim(trap.tag).is_empty() }
