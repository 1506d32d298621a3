// The reader's date, which keeps up with the clock while the page stays open.
import locale
import time { Date }

pub var date = current_date()

fn current_date() -> Date {
  now = Clock.now()
  locale.local_date(now) else time.date(now)
}

task follow_clock {
  loop {
    await sleep(1m)
    @date = current_date()
  }
}
