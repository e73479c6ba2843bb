// What the manager is told about second looks: why a refusal can't have one, and how they came out.
import ./calendar { day }
import ./case_file { Case }
import ./evidence { Need }
import ./office { looks_a_week }
import ./term { Term }

pub type Hindrance = refused_on_appeal | had_one | expired(Need) | term_is_over | week_is_full

// It's none for a case that isn't refused. A reason that will last comes before one that will pass.
pub fn hindrance(played: Term, id: Size) -> Hindrance? {
  require id < played.office.cases.size

  // There's a reason for just those refusals that have no look booked, and can't have one.
  claim (result is not none)
    == (played.office.cases[id].standing_decision()?.outcome is some(:refused)
      and not played.office.is_look_booked(id)
      and not played.allows(:set_look_booked(id, true)))

  case = played.office.cases[id]
  if case.standing_decision()?.outcome != some(:refused) or played.office.is_look_booked(id) {
    return none
  }

  if not case.appeals.is_empty() { return :refused_on_appeal }
  if case.looked_again is not none { return :had_one }
  expired = case.needs.filter(need => not need.is_current(played.week()))
  if expired.min_by(expiry_of) is some(first) { return :expired(first) }
  if played.is_over() { return :term_is_over }
  if played.office.booked_looks.size >= looks_a_week { :week_is_full } else { none }
}

fn expiry_of(need: Need) -> Int {
  need.expiry() else panic("a decided case has had every piece")
}

pub fn Hindrance.reason(self) -> Text {
  match self {
    :refused_on_appeal => "it was made on appeal, and a look is only for a first refusal"
    :had_one => "it has had its second look, and a case only ever gets one"
    :expired(need) => "the {need.kind.label.lower_ascii()} expired on {day(expiry_of(need))}, and a case is decided only while all its evidence is current"
    :term_is_over => "your term is over"
    :week_is_full => "{looks_a_week} looks are booked this week, which is as many as you can make"
  }
}

// How the looks at these cases came out in that week.
pub fn notice(cases: [Case], week: Int) -> Text {
  awarded = cases.filter(case => case.is_awarded_on_second_look())
  upheld = cases.filter(case => not case.is_awarded_on_second_look())
  var text = "Second looks on {day(week)}: {awarded.size} of {cases.size} awarded"
  if not awarded.is_empty() { text += " ({names(awarded)})" }
  if not upheld.is_empty() { text += ". The refusal stood for {names(upheld)}" }
  text + "."
}

fn names(cases: [Case]) -> Text { cases.map(case => case.applicant.name).join(", ") }
