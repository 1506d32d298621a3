// Choosing some nights, and saying what happened on them.
import icons { Icon }
import time { Date }
import widgets/toasts
import ../../share/calendar { Guests, max_guests }
import ../../share/dates { Period }
import ../../src/nights
import ./layout { Field }
import ./words

// `is_half_done` says that one night has been picked, so the next pick is the run's other end.
pub data Selection { first: Date? = none, last: Date? = none, is_half_done: Bool = false }

pub fn Selection.pick(edit self, date: Date) {
  self = if @is_half_done and @first is some(other_end) {
    if date < other_end {
      Selection { first: date, last: other_end }
    } else {
      Selection { first: other_end, last: date }
    }
  } else {
    Selection { first: date, last: date, is_half_done: true }
  }
}

pub fn Selection.has(self, date: Date) -> Bool {
  @first is some(first) and @last is some(last) and first <= date <= last
}

// Which of the form's buttons was pressed.
type Entry = away | home | guests

pub view NightsForm(house_id: Text, edit selection: Selection) {
  fn save(entry: Entry, guests: Guests, period: Period) {
    match entry {
      :away | :home => await Server.nights.set_away(house_id, entry == :away, period)
      :guests => await Server.nights.set_guests(house_id, guests, period)
    }

    @selection = Selection {}
    what = if entry == :guests { "with {words.guests(guests)}" } else { "{entry.name}" }
    toasts.show(
      "Saved {words.nights(period.night_count())} {what}: {words.period(period)}.",
      kind: :success,
    )
  }

  <form class="card" on.submit={await save(form)}>
    <h2>"Record some nights"</h2>
    <p class="muted">
      "Pick the first and last on the calendar. If you leave on Friday and are back on Sunday, that's Friday and Saturday."
    </p>
    <div class="field-pair">
      <Field label="First night" type="date" name="first" value={edit @selection.first} required/>
      <Field label="Last night" type="date" name="last" value={edit @selection.last} required/>
    </div>
    <div class="field-pair">
      // Enter in a field presses a form's first button, and only the person knows which they mean.
      <button hidden disabled>"Save"</button>
      <button class="primary" name="entry" value="away">
        <Icon name={icons.luggage}/>"I'm away"
      </button>
      <button name="entry" value="home"><Icon name={icons.moon}/>"I'm home"</button>
    </div>
    <hr/>
    <div class="field-pair">
      <select name="guests" aria-label="Guests each night" value="1">
        for count in 0..=max_guests { <option value="{count}">{words.guests(count)}</option> }
      </select>
      <button name="entry" value="guests"><Icon name={icons.users}/>"Save guests"</button>
    </div>
  </form>
}
