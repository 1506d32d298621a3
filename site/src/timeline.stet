// Several people's nights side by side, with a strip for each person.
import locale
import time { Date }
import ../../share/calendar { Calendar, Night }
import ./calendar_parts { night_class }
import ./words

pub data Strip { key id: Text, name: Text, calendar: Calendar }

pub view Timeline(days: List<Date>, strips: List<Strip>) {
  // However long it is, it has about five dates along its top, whole weeks apart.
  live step = max(1, days.size.ceil_div(35)) * 7

  <div class="timeline" class.dense={days.size > 35}>
    <span></span>
    <div class="scale" aria-hidden="true">
      for i, date in days key date {
        <span>
          if i % @step == 0 and i + @step / 2 <= days.size { {locale.date(date, :month_and_day)} }
        </span>
      }
    </div>
    for strip in strips {
      <span class="name">{strip.name}</span>
      <Nights days={days} strip={strip}/>
    }
  </div>

  // The strips' tooltips need a mouse.
  <details>
    <summary>"List absences and guests"</summary>
    <dl>
      for strip in strips {
        runs = unusual_runs(days, strip.calendar)
        <dt>{strip.name}</dt>
        if runs.is_empty() { <dd class="muted">"None to show"</dd> }
        for run in runs {
          <dd>"{words.date_range(run.first, run.last)}: {words.night(run.night)}"</dd>
        }
      }
    </dl>
  </details>
}

// Nights in a row that are all alike.
data Run { key first: Date, last: Date, night: Night }

// The nights away or with guests.
fn unusual_runs(days: [Date], calendar: Calendar) -> List<Run> {
  var runs = List<Run>()
  for i, date in days {
    night = calendar.nights[i] else continue
    if night == Night {} { continue }
    if i > 0 and calendar.nights[i - 1] == night {
      runs[runs.size - 1].last = date
    } else {
      runs.push(Run { first: date, last: date, night })
    }
  }

  runs
}

view Nights(days: List<Date>, strip: Strip) {
  live calendar = strip.calendar
  live summary =
    "{@calendar.at_home()} home, {@calendar.away()} away, {@calendar.guest_nights()} for guests"

  <div class="strip" role="img" aria-label="{strip.name}'s nights: {@summary}">
    for i, night in @calendar.nights key i {
      date = days.get(i) else continue
      <span
        class={night_class(night)}
        data-tip={
          if night is not none { "{locale.date(date, :month_and_day)}: {words.night(night)}" }
        }
      >
        if night is some(lived) and lived.guests > 0 { <b>"{lived.guests}"</b> }
      </span>
    }
  </div>
}
