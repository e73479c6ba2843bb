import ./calendar { next_month }

// A month of work, with a move of every kind on its first day and one more on its last.
fn busy_month() -> (Term, Term) {
  var played = Term(:paper_chase)
  moves: List<term.Move> = [
    :set_timing(:together), :set_order(:newest), :set_pace(:brisk), :recruit(:appeals),
    :transfer(:requests, :decisions), :set_moved_up(996, true), :set_moved_up(997, true),
    :set_moved_up(997, false),
  ]
  for move in moves { played.make(move) }
  expect played.log.size == moves.size
  first_day = copy played
  played.run_until(next_month(handover))
  played.make(:set_pace(:careful))
  (first_day, played)
}

test "a save gives back every case, clock and reading, after a move of every kind" {
  (_, played) = busy_month()
  expect json.decode<Save>(json.encode(Save.of(played))).restore() == played
}

test "going back a month keeps the moves that were made as it began" {
  (first_day, played) = busy_month()
  expect Save.of(played).a_month_earlier()?.restore() == some(first_day)
}
