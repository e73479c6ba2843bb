// Keeps the term and the plans in the browser, each in a slot of its own. A slot would write over a
// save that it can't read, which another version of the page may still read. So such a save is left
// alone until the manager starts afresh.
import json
import storage
import widgets/toasts
import ./rules/plans { Plans }
import ./rules/save { Save }
import ./session

const term_key = "term"
const plans_key = "plans"

// `problem` is what the page says while the save can't be read.
pub table Saved | storage_key: Str | problem: Str {
  term          | term_key         | "Your saved term can't be read, so this term isn't being saved."
  plans         | plans_key        | "Your saved plans can't be read, so plans aren't being saved."
}

// Stet only checks that a slot keeps its key if the key is a constant here, so these two can't be
// made by one helper.
live term_slot = storage.slot(term_key, Save {}, on.outside_change: session.follow_other_tab())
live plans_slot = storage.slot(plans_key, Plans(), on.outside_change: @unsaved_plans = none)

// The plans are kept in their slot, so their changes need somewhere else while it can't be written.
// The term needs no such place, as it's kept in `session.term` and its save is only a record of
// that.
var unsaved_plans: Plans? = none

pub live saved_term: Save = @term_slot.value
pub live all_plans: Plans = @unsaved_plans else @plans_slot.value

pub fn save_term() {
  if may_write(:term) { @term_slot.set(Save.of(session.term)) }
}

pub fn change_plans<R: Owned>(make_change: pure fn(edit Plans) -> R) -> R {
  if may_write(:plans) { return @plans_slot.change(make_change) }
  var changed = copy @all_plans
  outcome = make_change(edit changed)
  @unsaved_plans = changed
  outcome
}

// Puts what's on the page in place of an unreadable save. If that has since been mended, it's
// loaded instead.
pub fn start_afresh(saved: Saved) {
  text = match saved {
    :term => json.encode(Save.of(session.term))
    :plans => json.encode(@all_plans)
  }

  read_again(saved)
  if not is_unreadable(saved) { return }

  // The slot's own `set` writes nothing if it already has that value, as it does on the first day.
  if Storage.set(:local, saved.storage_key, text) {
    read_again(saved)
  } else {
    toasts.show("That couldn't be saved on this device, so nothing was replaced.", kind: :warning)
  }
}

pub fn is_unreadable(saved: Saved) -> Bool {
  match saved {
    :term => @term_slot.is_unreadable
    :plans => @plans_slot.is_unreadable
  }
}

fn may_write(saved: Saved) -> Bool {
  // A tab that was frozen misses what another one wrote.
  if Storage.get(:local, saved.storage_key) is some(text) and not can_read(saved, text) {
    read_again(saved)
  }

  not is_unreadable(saved)
}

fn can_read(saved: Saved, text: Str) -> Bool {
  match saved {
    :term => json.try_decode<Save>(text) is not none
    :plans => json.try_decode<Plans>(text) is not none
  }
}

fn read_again(saved: Saved) {
  match saved {
    :term => @term_slot.read_again()
    :plans => @plans_slot.read_again()
  }
}
