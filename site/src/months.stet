// Offering the months that a count may be for.
import locale
import time
import ../../src/saved_count { Month }
import ./parts { month_name }

// The server allows a month up to a day early, since it doesn't know the works' time zone.
pub helper begun_here(allowed: [Month]) {
  var now = Clock.now()
  live today = locale.local_date(@now) else time.date(@now)
  pub live months = allowed.filter(month => month.first_day() <= @today)

  task keep_time {
    loop {
      await sleep(1m)
      @now = Clock.now()
    }
  }
}

pub view MonthOptions(months: [Month]) {
  for month in months key "{month}" { <option value="{month}">{month_name(month)}</option> }
}
