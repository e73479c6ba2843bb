// Who would wait longer under a plan than if the office carried on, and who would wait less.
import ./case_file { Case }

// A wait has to change by this many weeks to count. The claims below write out the 4, so that a
// slip here fails their proofs.
pub const margin = 4

type Effect = loses | gains | refused_sooner | about_the_same

pub data Loser { id: Int, name: Text, wait: Int, wait_otherwise: Int, is_still_waiting: Bool }

pub data WhoPays {
  lose: Int,
  gain: Int,
  // People who'd have counted as gaining, if the plan didn't leave them wrongly refused.
  refused_sooner: Int,
  loses_most: Loser?,
}

fn effect(planned: Case, otherwise: Case, now: Int) -> Effect {
  change = planned.wait(now) - otherwise.wait(now)
  if change >= margin { return :loses }
  if change > -margin { return :about_the_same }
  if planned.is_wrongly_refused() { :refused_sooner } else { :gains }
}

spec fn longer_by(planned: [Case], otherwise: [Case], id: Int, now: Int) -> Int {
  planned[id].wait(now) - otherwise[id].wait(now)
}

// Whether that's who loses most among the first `count` people, with the lowest number on a tie.
spec fn is_worst(loser: Loser?, planned: [Case], otherwise: [Case], now: Int, count: Int) -> Bool {
  named = loser else return every id in 0..count { longer_by(planned, otherwise, id, now) < 4 }
  most = named.wait - named.wait_otherwise
  0 <= named.id < count
    and named.name == planned[named.id].applicant.name
    and named.wait == planned[named.id].wait(now)
    and named.wait_otherwise == otherwise[named.id].wait(now)
    and named.is_still_waiting == planned[named.id].is_open()
    and most >= 4
    and every id in 0..count {
      lost = longer_by(planned, otherwise, id, now)
      lost < most or lost == most and named.id <= id
    }
}

// Both lists have the same people in the same order, as they stand in the week `now`.
pub fn who_pays(planned: [Case], otherwise: [Case], now: Int) -> WhoPays {
  require planned.size == otherwise.size
  spec ids = range_list(0, planned.size)
  claim result.lose == ids.count(id => longer_by(planned, otherwise, id, now) >= 4)
  claim result.gain == ids.count(
    id => longer_by(planned, otherwise, id, now) <= -4 and not planned[id].is_wrongly_refused()
  )
  claim result.refused_sooner == ids.count(
    id => longer_by(planned, otherwise, id, now) <= -4 and planned[id].is_wrongly_refused()
  )

  // No loss is hidden: someone is named if anyone loses, and nobody loses more than they do.
  claim (result.loses_most is none) == (result.lose == 0)
  claim is_worst(result.loses_most, planned, otherwise, now, planned.size)

  var found = WhoPays { lose: 0, gain: 0, refused_sooner: 0, loses_most: none }
  for id, case in planned {
    invariant is_worst(found.loses_most, planned, otherwise, now, id)

    match effect(case, otherwise[id], now) {
      :loses => found.add_loser(Loser {
        id,
        name: case.applicant.name,
        wait: case.wait(now),
        wait_otherwise: otherwise[id].wait(now),
        is_still_waiting: case.is_open(),
      })
      :gains => found.gain += 1
      :refused_sooner => found.refused_sooner += 1
      :about_the_same => {}
    }
  }

  found
}

// On a tie, the one who was added first stays.
fn WhoPays.add_loser(edit self, take loser: Loser) {
  @lose += 1
  if @loses_most is not some(worst) or loser.weeks_lost() > worst.weeks_lost() {
    @loses_most = loser
  }
}

fn Loser.weeks_lost(self) -> Int { @wait - @wait_otherwise }
