// The standing instructions that the manager gives the office.
import ./verdict { Pace }

pub table Timing | label: Str {
  at_once        | "All at once"
  together       | "Timed together"
}

pub table Order  | label: Str {
  first_in       | "First in the tray"
  longest_wait   | "Oldest case"
  nearest_expiry | "Nearest expiry"
  newest         | "Newest case"
}

pub data Policy { timing: Timing = :at_once, order: Order = :first_in, pace: Pace = :steady }
