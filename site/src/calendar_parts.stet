// The parts that every calendar is drawn from.
import icons { Icon }
import locale
import time { Date }
import ../../share/calendar { Night }

// Lays out consecutive days under the names of the weekdays. `cell` is given each one's position.
pub view Weeks(days: List<Date>, cell: view(Int, Date)) {
  live week_start = locale.first_weekday()
  live blanks = ((days.first()?.weekday() else @week_start) - @week_start).floor_mod(7)

  <div class="weeks">
    for column in 0..7 {
      <span class="weekday" aria-hidden="true">
        {locale.weekday_name((@week_start - 1 + column) % 7 + 1, short: true)}
      </span>
    }
    for _ in 0..@blanks { <span class="blank"></span> }
    for i, date in days key date { cell(i, date) }
  </div>
}

pub fn night_class(night: Night?) -> Literal {
  match night?.is_away {
    some(true) => "away"
    some(false) => "home"
    none => "outside"
  }
}

// What's written in a night's cell. The icon says what its color does.
pub view NightFace(date: Date, night: Night?, names_month: Bool = false) {
  <span class="date">
    if names_month { {locale.date(date, :month_and_day)} } else { "{date.day}" }
  </span>
  if night is some(lived) {
    <span class="night-icons">
      <Icon name={if lived.is_away { icons.luggage } else { icons.moon }}/>
      if lived.guests > 0 { <span class="guests">"+{lived.guests}"</span> }
    </span>
  }
}

pub view Legend() {
  <p class="legend">
    <span><i class="swatch home"></i>"Home"</span>
    <span><i class="swatch away"></i>"Away"</span>
    <span><span class="guests">"+1"</span>"Guests"</span>
  </p>
}
