// A forecast, laid out along a line of days.
import time { Date }
import ./forecast { Forecast }

// A stretch of days with the same count.
pub data Period { key start: Date, days: Int, bedrooms: Int }

// The last period never ends, so it's given just enough length to be seen.
pub fn periods_of(forecast: Forecast, today: Date) -> List<Period> {
  var periods = List<Period>(), start = today, bedrooms = forecast.now
  for change in forecast.changes {
    periods.push(Period { start, days: time.days_between(start, change.day), bedrooms })
    (start, bedrooms) = (change.day, change.to)
  }

  periods.push(Period { start, days: max(366, time.days_between(today, start) / 8), bedrooms })
  periods
}

// Returns the New Year's Days to label, which are few enough to fit on a phone.
pub fn new_years(today: Date, days: Int) -> List<Date> {
  stride = days / (7 * 365) + 1
  var found = List<Date>(), year = Int(today.year) + 1
  while Date.of(year, 1, 1) is some(day) and time.days_between(today, day) < days {
    found.push(day)
    year += stride
  }

  found
}
