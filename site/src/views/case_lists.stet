// Two lists of cases: the watch list, of those who are warned of or moved up, and everyone behind
// the figures.
import fields
import extra/data_table { DataTable, Query, column }
import widgets/tabs
import ../rules/calendar { day }
import ../rules/case_file { Case }
import ../rules/outlook { Watched, watch_list, warning_weeks }
import ../rules/report { quarter, repeats_in, was_waiting }
import ../rules/whereabouts { station_of }
import ../session
import ./case_dialog { MoveUp }

type Listing = watch_list | everyone

pub view CaseLists() {
  var listing = Listing.watch_list

  <section class="panel" id="cases" aria-label="Cases">
    <tabs.Tabs
      id="lists"
      aria-label="Lists of cases"
      items={Listing.all}
      selected={@listing}
      on.select={@listing = value}
    >
      view label(tab) {
        match tab {
          :watch_list => "About to need everything again ({session.warnings.size})"
          :everyone => "All cases"
        }
      }
    </tabs.Tabs>
    <tabs.Panel id="lists">
      match @listing {
        :watch_list => <WatchList/>
        :everyone => <Everyone/>
      }
    </tabs.Panel>
  </section>
}

data WatchRow {
  id: Int,
  name: Text,
  wait: Int,
  first_expiry: Int?,
  at_stake: Int,
  kept: Int,
  is_moved_up: Bool,
}

WatchRow is fields.Fields

fn watch_row(watched: Watched, case: Case, now: Int) -> WatchRow {
  WatchRow {
    id: case.id,
    name: case.applicant.name,
    wait: case.wait(now),
    first_expiry: watched.first_expiry,
    at_stake: watched.moved_up.held,
    kept: watched.pieces_kept(),
    is_moved_up: case.is_moved_up,
  }
}

view WatchList() {
  var query = Query { page_size: 10 }
  live listed = watch_list(
    session.term.office.cases, session.forecast, session.coming_timing, session.coming_trays,
  )
  live rows =
    @listed.map(watched => watch_row(watched, session.term.office.cases[watched.id], session.week))
  live columns = [
    column("name", "Applicant"),
    column("wait", "Weeks waited", numeric: true),
    column("first_expiry", "First expiry", numeric: true),
    column("at_stake", "Pieces at stake", numeric: true),
    column("kept", "Kept if moved up", numeric: true),
    data_table.actions_column("Move up", width: 140),
  ]
  live table =
    data_table.table(@rows, row => "{row.id}", @columns, @query, on.query: @query = value)

  <p class="about">
    "These people have two or more pieces on file. One expires within {warning_weeks} weeks, and if nothing changes, all of them will before a decision. Late post can catch out others. Moving a case up puts it first at every desk, and others wait for it. It stays listed, so that you can take that back, until it's next decided. That goes for any case that you move up, whatever is on file."
    if not session.term.booked.is_empty() { " The list allows for the booked steps." }
  </p>
  <data_table.Table
    table={@table}
    label="Cases picked out"
    empty="Nobody is forecast to lose everything."
  >
    view cell(row, field) {
      match field {
        "name" => <Name id={row.id} name={row.name}/>
        "first_expiry" => "{row.first_expiry.map(day) else "–"}"
        "actions" => <MoveUp
          class="small"
          id={row.id}
          is_moved_up={row.is_moved_up}
          label="Move up case {row.id}"
        />
        else => "{@table.cell_text(row, field)}"
      }
    }
  </data_table.Table>
  <div class="pages"><data_table.Footer table={@table}/></div>
}

data CaseRow { id: Int, name: Text, status: Text, wait: Int, repeats: Int, appeals: Int }
CaseRow is fields.Fields

// It asks the term just what "Look again" does, so the two can't disagree.
fn refusal(id: Int) -> Text {
  if session.term.office.is_look_booked(id) { return "Refused: look booked" }
  if session.term.allows(:set_look_booked(id, true)) {
    "Refused: can look again"
  } else {
    "Refused"
  }
}

fn case_row(case: Case) -> CaseRow {
  status = match case.standing_decision() {
    some(decision) => if decision.outcome == :awarded { "Awarded" } else { refusal(case.id) }
    none => "Open: {station_of(case, session.trays, session.week).label.lower_ascii()}"
  }

  CaseRow {
    id: case.id,
    name: case.applicant.name,
    status,
    wait: case.wait(session.week),
    repeats: repeats_in(case),
    appeals: case.appeals.size,
  }
}

view Everyone() {
  var query = Query { page_size: 10 }
  live rows = session.term.office.cases
    .filter(case => was_waiting(case, session.week - quarter))
    .map(case => case_row(case))
  live columns = [
    column("name", "Applicant", also_shows: ["id"]),
    column("status", "Status", filter: true),
    column("wait", "Weeks waited", numeric: true, searchable: false),
    column("repeats", "Times asked again", numeric: true, searchable: false),
    column("appeals", "Appeals", numeric: true, searchable: false),
  ]
  live table = data_table.table(
    @rows,
    row => "{row.id}",
    @columns,
    @query,
    default_sort: "-wait",
    on.query: @query = value,
  )

  <p class="about">
    "Everyone behind the reported waits: those still waiting, and those decided in the past quarter."
  </p>
  <DataTable table={@table} label="All cases">
    view cell(row, field) {
      if field == "name" {
        <Name id={row.id} name={row.name}/>
      } else {
        {@table.cell_text(row, field)}
      }
    }
  </DataTable>
}

view Name(id: Int, name: Str) {
  <button class="link" aria-label="Open case {id}, {name}" on.click={session.open_case(id)}>
    {name}
  </button>
  " "<small>"{id}"</small>
}
