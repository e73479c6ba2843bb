import widgets/dialog
import widgets/toasts
import widgets/tooltips
import ./session

// saving.stet and session.stet import each other. Listing it second makes saving.stet start first,
// so that the term can be restored from its slot.
import ./saving
import ./views/advisor { Advisor }
import ./views/briefing { Briefing }
import ./views/case_dialog { CaseDialog }
import ./views/case_lists { CaseLists }
import ./views/desks { Desks }
import ./views/ending { Ending }
import ./views/figures { Figures }
import ./views/floor { Floor }
import ./views/instructions { Instructions }
import ./views/plans_panel { PlansPanel }
import ./views/top_bar { TopBar }
import ./views/unreadable { UnreadableSaves }

// Nothing else writes to storage. The first two leave an unreadable save alone, and only the
// notices about those lead to the third.
claim never uses Storage.set except [saving.save_term, saving.change_plans, saving.start_afresh]
claim never uses saving.start_afresh except [UnreadableSaves]

view Page() {
  <TopBar/>
  <UnreadableSaves/>
  <main>
    if session.term.is_over() { <Ending/> } else { <Briefing/> }
    <Figures/>
    <PlansPanel key={session.scenario}/>
    if not session.term.is_over() { <Advisor/> }
    <div class="workspace">
      <section class="panel" aria-label="The office"><Floor/><Desks/></section>
      <Instructions/>
    </div>
    <CaseLists/>
  </main>
  if session.opened_case is some(case) { <CaseDialog case={case}/> }
  <dialog.ConfirmDialog/>
  <toasts.ToastList/>
  <tooltips.Tooltips/>
}
