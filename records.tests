// Missing tags.

test "a trap whose tag is empty or white space is refused in a survey, but not by itself" {
  trap = sample(each("", "  ", "\t\r\n", "\u{a0}", " \u{3000}"))
  expect verdict(:survey, [trap]) == no_tag
  expect trap.refusal() is none and printed(trap).ends_with("cost 7330.14")
}

// Names that are spelled two ways.

test "a survey is refused for an area that's spelled two ways" {
  area = each("dryers", "Dryers ", " DRYERS\t", "Dryers\u{a0}")
  expect verdict(:survey, [sample(), sample("D-2", area: area, hours: 4000.0)])
    == spelled_two_ways("D-2")
  expect verdict(:survey, [sample(area: area, hours: 4000.0), sample(hours: 4000.0)])
    == spelled_two_ways("D-1")
}

test "a survey is refused for a tag that's spelled two ways in one area, but not in two" {
  tag = each("d-1", " D-1")
  expect verdict(:survey, [sample(hours: 4000.0), sample(tag, hours: 4000.0)])
    == spelled_two_ways(tag)
  expect verdict(:survey, [sample(hours: 4000.0), sample(tag, area: "Presses", hours: 4000.0)])
    == "accepted"
}

test "an area's name may be empty, and then clashes with one that's only white space" {
  traps = [sample(area: ""), sample("D-2", area: " ")]
  expect verdict(:survey, traps[..1]) == "accepted"
  expect verdict(:survey, traps) == "trap D-2 has a tag or area that's spelled two ways"
}

test "names that differ in any other way don't clash" {
  (a, b) = each(("Dryers", "Dryer"), ("Tank farm", "Tank  farm"), ("Étuve", "étuve"), ("[", "\{"))
  expect survey([sample(area: a), sample("D-2", area: b)], gas_fired).areas.keys() == [a, b]
  expect verdict(:survey, [sample(a), sample(b)]) == "accepted"
}

test "a zero-width space isn't white space, so it makes another area" {
  traps = [sample(), sample("D-2", area: "Dryers\u{200b}")]
  expect survey(traps, gas_fired).worst_first().map(area => "{area}") == [
    "Dryers: 586.4 GJ, cost 7330.14, 50.0% of the loss",
    "Dryers\u{200b}: 586.4 GJ, cost 7330.14, 50.0% of the loss",
  ]
}

// A trap's hours.

test "a survey is refused once one trap's hours come to 8785, in any state" {
  last = sample(state: each(State.all), hours: 3785.0)
  expect verdict(:survey, [sample(), sample()]) == over_a_year
  expect verdict(:survey, [sample(hours: 5000.0), last]) == over_a_year
  expect verdict(:survey, [sample(hours: 2500.0), sample("T-1"), last, sample(hours: 2500.0)])
    == over_a_year
}

test "a trap's hours may come to anything under 8785, even by a repeat" {
  expect verdict(:survey, [sample(hours: 5000.0), sample(hours: each(3784.0, 3784.999))])
    == "accepted"
  expect verdict(:survey, [sample(hours: 4000.0), sample(hours: 4000.0)]) == "accepted"
}

test "the same tag in another area is another trap, with its own hours" {
  found = survey([sample(), sample(area: "Presses")], gas_fired)
  expect found.total.loss.cost.to_fixed(2) == "14660.28"
}

// Which refusal comes first.

test "a record is refused for having no tag before its spelling, and for that before its hours" {
  expect verdict(:survey, [sample(), sample("", area: "dryers", hours: 4000.0)]) == no_tag
  expect verdict(:survey, [sample(), sample("d-1", hours: 4000.0)]) == spelled_two_ways("d-1")
  expect verdict(:survey, [sample(), sample(area: "dryers", hours: 4000.0)])
    == spelled_two_ways("D-1")
}

test "a trap that can't be estimated is refused before any earlier record that's at fault" {
  unknown = Trap { ..sample("Y"), orifice: none }
  second = sample(each("D-1", "", "d-1"))
  expect verdict(:survey, [sample(), second, unknown]) == "trap Y has an orifice of unknown size"
}

test "a survey is otherwise refused at its first record that's at fault" {
  untagged = sample("")
  expect verdict(:survey, [sample(), sample(), untagged]) == over_a_year
  expect verdict(:survey, [sample(), untagged, sample()]) == no_tag
}

// Drawn records, against a plain model.

// A name is a word in some style, so two clash just if they have one word and different styles.
// Most are plain, so that a drawn survey often gets a long way before it's refused.
type Word = Int where 0 <= it <= 2
type Style = Int where 0 <= it <= 40
data Name { word: Word, style: Style }

fn Name.written(self) -> Text {
  word = ["line z", "line  z", "linez"][@word]
  match @style {
    21 => word.upper_ascii()
    22 => word.replace("z", "Z")
    23 => "{word} "
    24 => "\t{word}\r\n"
    25 => "\u{a0}{word.upper_ascii()}\u{2003}"
    else => word
  }
}

fn Name.clashes_with(self, other: Name) -> Bool {
  @word == other.word and @written() != other.written()
}

type Quarters = Int where 0 <= it <= 4
data Entry { tag: Name, area: Name, state: State, quarters: Quarters }

// Four quarters come to 8785 hours, which is more than one record can have.
fn Entry.hours(self) -> Hours {
  if @quarters == 4 { 8784.0 } else { 2196.25 * F64(@quarters) }
}

fn Entry.trap(self) -> Trap {
  sample(@tag.written(), area: @area.written(), state: @state, hours: @hours())
}

fn plain_verdict(entries: [Entry]) -> Text {
  for at, entry in entries {
    tag = entry.tag.written()
    nearby = entries[..at].filter(other => other.area.word == entry.area.word)
    if nearby.any(
      other => other.area.clashes_with(entry.area) or other.tag.clashes_with(entry.tag)
    ) {
      return spelled_two_ways(tag)
    }

    seasons = nearby.filter(other => other.tag.word == entry.tag.word)
    if seasons.sum(other => other.hours()) + entry.hours() >= 8785.0 {
      return "trap {tag} has more hours than a year"
    }
  }

  "accepted"
}

test "any survey is refused at its first record that's spelled two ways or passes a year" (
  entries: List<Entry>,
) {
  expect verdict(:survey, entries.map(entry => entry.trap())) == plain_verdict(entries)
}
