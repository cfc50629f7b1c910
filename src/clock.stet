// Writes a minute of the simulation as a time of day.
import ./actions { Minute }

const minutes_per_day = 24 * 60
const start_of_clock = 9 * 60

// Such as "09:30", or "09:30 on day 2".
pub fn clock(at: Minute) -> Text {
  minutes = start_of_clock + at
  time = "{(minutes / 60 % 24).zero_pad(2)}:{(minutes % 60).zero_pad(2)}"
  if minutes < minutes_per_day { time } else { "{time} on day {minutes / minutes_per_day + 1}" }
}
