// The weather and the traffic in a quarter hour.
import json { Json }

// In meters per second.
pub type WindSpeed = Decimal(1) where 0 <= it <= 120

// In degrees clockwise from north, which is both 0 and 360.
pub type Bearing = Int where 0 <= it <= 360

pub data Weather { wind_speed: WindSpeed, wind_from: Bearing, rain: Bool }
pub Weather is Json

// A wet road is louder, and a strong wind roars in the microphone.
pub fn Weather.spoils_levels(self) -> Bool { @rain or @wind_speed > 5 }

pub type Flow = Int where 0 <= it <= 100_000
pub type Percent = Int where 0 <= it <= 100

// A rate, and not a count, so that it holds for each part of a longer period.
pub data Traffic { vehicles_per_hour: Flow, truck_percent: Percent }
pub Traffic is Json
