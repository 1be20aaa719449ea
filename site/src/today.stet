// The date where the person is, kept up to date in a tab that's left open.
import locale
import time

pub var date = read_date()

fn read_date() -> time.Date {
  locale.local_date(Clock.now()) else panic("the device's clock is far out")
}

task follow_clock {
  loop {
    await sleep(1m)
    @date = read_date()
  }
}
