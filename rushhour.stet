// Arrival time as a function of departure time, over edges whose travel times vary through the day.

pub module

import ./fraction

pub type Fraction = fraction.Fraction
