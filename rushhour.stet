// Arrival time as a function of departure time, over edges whose travel times vary through the day.

pub module

import ./fraction
import ./travel

pub type Fraction = fraction.Fraction
pub type Point = travel.Point
pub type Refusal = travel.Refusal
pub type TravelTime = travel.TravelTime
