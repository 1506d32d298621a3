// A housemate's own calendar for one month, and the rest of the house's beneath it.
import calls
import icons { Icon }
import locale
import time { Date, YearMonth }
import ../../share/calendar { Night }
import ../../share/dates
import ../../src/houses
import ../../src/nights { HouseMonth }
import ./calendar_parts { Legend, NightFace, Weeks, night_class }
import ./house_layout { HouseLayout }
import ./nights_form { NightsForm, Selection }
import ./timeline { Strip, Timeline }
import ./today
import ./words

view NightsScreen(
  house_id: Text,
  edit month: YearMonth? = none,
) at "/houses/{house_id}/nights" in HouseLayout {
  live house = await Server.houses.one(house_id)

  // This query can't be awaited, since which month it is depends on the reader's clock.
  live wanted = @month else today.date.year_month()
  live fetched = Server.nights.in_month(house_id, @wanted)
  live latest = calls.keep_previous(@fetched)
  var selection = Selection {}

  <title>"Your nights"</title>
  <header>
    <hgroup>
      <h1>"Your nights"</h1>
      <p>"You count as home unless you say otherwise."</p>
    </hgroup>
    <div class="row month-picker">
      <button class="icon" aria-label="Previous month" on.click={@month = @wanted.plus_months(-1)}>
        <Icon name={icons.chevron_left}/>
      </button>
      <h2 aria-live="polite">
        {locale.date((@latest.value?.month else @wanted).first_day(), :month_and_year)}
      </h2>
      <button class="icon" aria-label="Next month" on.click={@month = @wanted.plus_months(1)}>
        <Icon name={icons.chevron_right}/>
      </button>
    </div>
  </header>
  if @latest.value is some(shown) {
    <div class="with-aside">
      <OwnMonth shown={shown} my_id={@house.my_id} selection={edit @selection}/>
      <NightsForm house_id={house_id} selection={edit @selection}/>
    </div>
    if not shown.people.is_empty() {
      <section>
        <h2>"Who's home"</h2>
        <Timeline
          days={dates.in_month(shown.month)}
          strips={shown.people.map(it => Strip { id: it.id, name: it.name, calendar: it.calendar })}
        />
      </section>
    }
  }
}

view OwnMonth(shown: HouseMonth, my_id: Text?, edit selection: Selection) {
  live mine: List<Night?> = shown.people.first_where(it => it.id == my_id)?.calendar.nights else []

  <div class="stack">
    <Weeks days={dates.in_month(shown.month)}>
      view cell(i, date) {
        night = @mine.get(i) else none
        <button
          class="plain night {night_class(night)}"
          aria-label="{locale.date(date, :month_and_day)}: {words.night(night)}"
          aria-pressed={@selection.has(date)}
          aria-current={if date == today.date { "date" }}
          disabled={night is none}
          on.click={@selection.pick(date)}
        >
          <NightFace date={date} night={night}/>
        </button>
      }
    </Weeks>
    <Legend/>
  </div>
}
