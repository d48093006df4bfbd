// Checks a survey's records against each other.

part of traploss

// The claims about them are written in these terms.

spec fn has_no_tag(trap: Trap) -> Bool { unicode.trim(trap.tag).is_empty() }

// Adds up the hours of the records that have this tag and area.
spec fn hours_for(tag: Text, area: Text, traps: [Trap]) -> F64 {
  last = traps.last() else return 0.0
  before = hours_for(tag, area, traps[..traps.size - 1])
  if is_record_of(last, tag, area) { before + last.hours_per_year } else { before }
}
