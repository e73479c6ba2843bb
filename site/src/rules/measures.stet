// The figures that the page gives, and how each is read and shown. The charts, the targets, the
// ending and the table of plans all take theirs from here.
import ./report { Report, Reports }

pub type Period = past_quarter | whole_term

type Style = tenths | count | weeks

// Each measure of the past quarter has a chart, and `unit` goes beside its figure. Those of the
// whole term are the ending's totals.
pub table Measure   | label: Str             | period: Period | style: Style | unit: Str {
  average_wait      | "Average wait"         | :past_quarter  | :tenths      | "weeks"
  longest_wait      | "Longest wait"         | :past_quarter  | :count       | "weeks"
  still_waiting     | "Still waiting"        | :past_quarter  | :count       | "people"
  repeats           | "Repeated requests"    | :past_quarter  | :count       | "a quarter"
  overturned        | "Decisions overturned" | :past_quarter  | :count       | "a quarter"
  years_waited      | "Years waited, in all" | :whole_term    | :count       | ""
  term_repeats      | "Repeated requests"    | :whole_term    | :count       | ""
  term_overturned   | "Decisions overturned" | :whole_term    | :count       | ""
  wrongly_refused   | "Left wrongly refused" | :whole_term    | :count       | ""
  term_longest_wait | "Term's longest wait"  | :whole_term    | :weeks       | ""
}

pub fn Period.measures(self) -> List<Measure> {
  Measure.all.filter(measure => measure.period == self)
}

// The report has to be one that covers the measure's period. The figure is rounded as it's shown,
// so an average that reads 12.0 meets a target of 12.
pub fn Measure.in_report(self, counted: Report) -> F64 {
  match self {
    :average_wait => counted.waits.rounded_average()
    :longest_wait | :term_longest_wait => F64(counted.waits.longest)
    :still_waiting => F64(counted.waits.open)
    :years_waited => F64(counted.waits.rounded_years())
    :repeats | :term_repeats => F64(counted.repeats)
    :overturned | :term_overturned => F64(counted.overturned)
    :wrongly_refused => F64(counted.wrongly_refused)
  }
}

pub fn Measure.of(self, reports: Reports) -> F64 {
  match @period {
    :past_quarter => @in_report(reports.past_quarter)
    :whole_term => @in_report(reports.whole_term)
  }
}

pub fn Measure.format(self, figure: F64) -> Text {
  match @style {
    :tenths => figure.to_fixed(1)
    :count => whole(figure).with_commas()
    :weeks => whole(figure).with_noun("week", "weeks")
  }
}

fn whole(figure: F64) -> Int { figure.to_int() else panic("a count is a whole number") }

pub fn Measure.text_for(self, reports: Reports) -> Text { @format(@of(reports)) }

// The lowest round number that's no less than the highest figure, for the top of a chart.
pub fn round_up(highest: F64) -> Int {
  var scale = 1
  loop {
    for step in [10, 15, 20, 30, 40, 60, 80] {
      if F64(step * scale) >= highest { return step * scale }
    }

    scale *= 10
  }
}

expect [0.0, 10.0, 10.1, 52.8, 81.0, 1013.0].map(round_up) == [10, 10, 15, 60, 100, 1500]
expect Measure.repeats.format(1255.0) == "1,255"
