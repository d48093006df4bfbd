// Estimates the steam, energy and money that failed steam traps waste.

pub module

must not panic

import ./measures

pub type Pascals = measures.Pascals

pub type Pressure = measures.Pressure
pub type BadReading = measures.BadReading
