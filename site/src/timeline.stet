// Several people's nights side by side, with a strip for each person.
import locale
import time { Date }
import ../../share/calendar { Calendar }
import ./calendar_parts { night_class }
import ./words

pub data Strip { key id: Text, name: Text, calendar: Calendar }

pub view Timeline(days: List<Date>, strips: List<Strip>) {
  // However long it is, it has about five dates along its top, whole weeks apart.
  live step = max(1, days.size.ceil_div(35)) * 7

  <div class="timeline" class.dense={days.size > 35}>
    <span></span>
    <div class="scale" aria-hidden="true">
      for i, date in days key date {
        <span>
          if i % @step == 0 and i + @step / 2 <= days.size { {locale.date(date, :month_and_day)} }
        </span>
      }
    </div>
    for strip in strips {
      <span class="name">{strip.name}</span>
      <Nights days={days} strip={strip}/>
    }
  </div>
}

view Nights(days: List<Date>, strip: Strip) {
  live calendar = strip.calendar
  live summary =
    "{@calendar.at_home()} home, {@calendar.away()} away, {@calendar.guest_nights()} for guests"

  <div class="strip" role="img" aria-label="{strip.name}'s nights: {@summary}">
    for i, night in @calendar.nights key i {
      date = days.get(i) else continue
      <span
        class={night_class(night)}
        data-tip={
          if night is not none { "{locale.date(date, :month_and_day)}: {words.night(night)}" }
        }
      >
        if night is some(lived) and lived.guests > 0 { <b>"{lived.guests}"</b> }
      </span>
    }
  </div>
}
