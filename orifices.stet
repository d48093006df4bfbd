// A trap's orifice, which is measured or else assumed from its connection.

part of traploss

// The size of a trap's pipe connection. In inches, these are ½, ¾, 1, 1¼, 1½ and 2.
pub type Connection = dn15 | dn20 | dn25 | dn32 | dn40 | dn50

table width(connection: Connection) -> Millimeters {
  :dn15 => 15.0
  :dn20 => 20.0
  :dn25 => 25.0
  :dn32 => 32.0
  :dn40 => 40.0
  :dn50 => 50.0
}

// A typical orifice for each. This is private, so that a program can't get a nominal size without
// the marked function.
table nominal_diameter(connection: Connection) -> Millimeters {
  :dn15 => 3.0
  :dn20 => 5.0
  :dn25 => 7.5
  :dn32 => 9.0
  :dn40 => 10.0
  :dn50 => 12.5
}

// Nor can any other function here hand one out.
claim never uses nominal_diameter except [assume_nominal_orifice]

// Other modules can't write these fields, so the flag, and the connection that a guess was made
// for, stay with the orifice wherever that's copied.
pub type Orifice {
  pub readonly diameter: Millimeters,
  pub readonly is_assumed: Bool,
  pub readonly assumed_for: Connection?,
}
  claim @is_assumed == (@assumed_for is not none)
  claim if @assumed_for is some(connection) { @diameter == nominal_diameter(connection) }

// These fail instead of returning none, which would pass for an orifice whose size is unknown.
pub fn Orifice.millimeters(diameter: F64) -> Orifice fails BadReading {
  claim succeeds == (0.1 <= diameter <= 1000.0)
  claim if succeeds { result.diameter == diameter and not result.is_assumed }

  measured(diameter) else fail :diameter(diameter, :millimeters)
}

pub fn Orifice.inches(diameter: F64) -> Orifice fails BadReading {
  claim succeeds == (0.1 <= diameter * 25.4 <= 1000.0)
  claim if succeeds { result.diameter == diameter * 25.4 and not result.is_assumed }

  measured(diameter * millimeters_per_inch) else fail :diameter(diameter, :inches)
}

fn measured(millimeters: F64) -> Orifice? {
  Orifice { diameter: try Millimeters.of(millimeters), is_assumed: false, assumed_for: none }
}

// Gives a trap whose orifice wasn't measured the nominal size for its connection, in place of any
// earlier guess. With no connection recorded, its orifice is left unknown, so it's refused.
pub restricted fn assume_nominal_orifice(trap: Trap) -> Trap {
  weakens "An unknown orifice is guessed from the connection size, so its loss may be several times off."

  claim identical(result, Trap { ..trap, orifice: result.orifice })
  claim if trap.orifice is some(orifice) and not orifice.is_assumed {
    identical(result, trap)
  } else if trap.connection is none {
    result.orifice is none
  } else {
    has_assumed_orifice(result)
  }

  // No trap comes back with a guess that was made for some other connection.
  claim if result.orifice is some(orifice) and orifice.is_assumed {
    result.connection is some(connection) and orifice.diameter == nominal_diameter(connection)
  }

  // A fresh guess is never refused for its size.
  claim if has_assumed_orifice(result) { result.refusal() is (none | some(:return_above_inlet)) }

  if trap.orifice is some(orifice) and not orifice.is_assumed { return trap }
  connection = trap.connection else return Trap { ..trap, orifice: none }
  diameter = nominal_diameter(connection)
  Trap { ..trap, orifice: Orifice { diameter, is_assumed: true, assumed_for: connection } }
}
