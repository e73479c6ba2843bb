// The five figures that the page follows from week to week.
import ./report { Report }

pub table Measure | label: Str             | unit: Str   | decimals: Int {
  average_wait    | "Average wait"         | "weeks"     | 1
  longest_wait    | "Longest wait"         | "weeks"     | 0
  still_waiting   | "Still waiting"        | "people"    | 0
  repeats         | "Repeated requests"    | "a quarter" | 0
  overturned      | "Decisions overturned" | "a quarter" | 0
}

pub fn Measure.of(self, reading: Report) -> F64 {
  match self {
    :average_wait => reading.waits.rounded_average()
    :longest_wait => F64(reading.waits.longest)
    :still_waiting => F64(reading.waits.open)
    :repeats => F64(reading.repeats)
    :overturned => F64(reading.overturned)
  }
}

pub fn Measure.format(self, figure: F64) -> Text {
  if @decimals > 0 { return figure.to_fixed(@decimals) }
  (figure.to_int() else panic("a count is a whole number")).with_commas()
}

// The lowest round number that's no less than the highest figure, for the top of a chart.
pub fn round_up(highest: F64) -> Int {
  var scale = 1
  loop {
    for step in [10, 15, 20, 30, 40, 60, 80] {
      if F64(step * scale) >= highest { return step * scale }
    }

    scale *= 10
  }
}

expect [0.0, 10.0, 10.1, 52.8, 81.0, 1013.0].map(round_up) == [10, 10, 15, 60, 100, 1500]
expect Measure.repeats.format(1255.0) == "1,255"
