// The traps that the large scripts share.
import traploss { Orifice, Pressure, Trap }

// One in ten is plugged, and the hours are scattered.
pub fn numbered_trap(number: Int, area: Str) -> Trap {
  Trap {
    tag: "T-{number}",
    area,
    state: if number % 10 == 0 { :plugged } else { :blowing_through },
    inlet: Pressure.bar_gauge(7.0),
    return_line: Pressure.bar_gauge(0.5),
    hours_per_year: F64(1000 + number * 7919 % 7000),
    orifice: Orifice.millimeters(3.0),
  }
}
