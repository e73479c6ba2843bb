// The staff at each desk, under its pile, with a menu that brings more.
import icons { Icon }
import widgets/menus
import ../rules/advice { long_tray }
import ../rules/evidence { Kind }
import ../rules/staff { Desk, Person, learning_weeks, training_weeks }
import ../rules/whereabouts { Station }
import ../session

live team = session.term.office.staff

pub view Desks() {
  <div class="desks">
    for station in Station.all {
      if station.desk is some(desk) { <DeskCard desk={desk}/> } else { <Lifetimes/> }
    }
  </div>
}

view DeskCard(desk: Desk) {
  live tray = session.trays.at(desk)

  <div class="desk" data-desk={desk.name}>
    <h3>{desk.label}</h3>
    <ul class="people" aria-label="Staff at {desk.label}">
      for index, person in @team.at(desk) key index { <Worker person={person}/> }
    </ul>
    <p class="load" class.long={@tray.weeks_of_work() >= long_tray}>
      if @tray.tasks.is_empty() {
        "An empty tray"
      } else {
        "{@tray.weeks_of_work().with_noun("week", "weeks")} of work"
      }
    </p>
    <p class="rate">"{@tray.tasks.size.with_commas()} to do, at {@tray.capacity} a week"</p>
    <AddStaff desk={desk}/>
  </div>
}

view Worker(person: Person) {
  live (look, description) = describe(person)

  <li
    class={@look}
    data-tip={@description}
    tabindex={if person.standing == :settled { none } else { some(0) }}
  >
    <Icon
      name={if person.standing is :training(_) { icons.graduation_cap } else { icons.user_round }}
    />
    <span class="sr-only">{@description}</span>
  </li>
}

fn describe(person: Person) -> (Literal, Text) {
  match person.standing {
    :settled => ("settled", "At full speed")
    :learning(_, weeks) =>
      ("learning", "At half speed for {weeks.with_noun("more week", "more weeks")}")
    :training(weeks) => ("training", "In training for {weeks.with_noun("more week", "more weeks")}")
  }
}

view AddStaff(desk: Desk) {
  <menus.Menu
    class="small"
    aria-label="Add staff to {desk.label}"
    disabled={session.term.is_over()}
  >
    view label() { <Icon name={icons.user_round_plus}/>"Add staff" }
    for from in Desk.all {
      if from == desk { continue }
      <menus.MenuItem
        disabled={not @team.can_spare(from)}
        on.click={session.make(:transfer(from, desk))}
      >
        <span class="option">
          "Move someone from {from.label}"
          <small>
            if @team.can_spare(from) {
              "A newcomer works at half speed for {learning_weeks} weeks"
            } else {
              "It has only one trained person"
            }
          </small>
        </span>
      </menus.MenuItem>
    }
    <menus.MenuItem disabled={@team.posts_left() == 0} on.click={session.make(:recruit(desk))}>
      <span class="option">
        "Train a recruit ({@team.posts_left().with_noun("post", "posts")} left)"
        <small>"Takes half of a colleague's time for {training_weeks} weeks"</small>
      </span>
    </menus.MenuItem>
  </menus.Menu>
}

// Nobody works the post, so its place has what decides how long it can be left.
view Lifetimes() {
  <div class="lifetimes">
    <h3>"Weeks to come · to expire"</h3>
    <dl>
      for kind in Kind.all {
        <div><dt>{kind.label}</dt><dd>"{kind.usual_weeks} · "<b>{kind.life}</b></dd></div>
      }
    </dl>
  </div>
}
