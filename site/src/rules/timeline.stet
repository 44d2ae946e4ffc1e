// A forecast, laid out along a line of days.
import time { Date }
import ./forecast { Forecast }

// A stretch of days with the same count.
pub data Period { key start: Date, days: Int, bedrooms: Int }

// If the last period never ends, it's given just enough length to be seen.
pub fn periods_of(forecast: Forecast, today: Date) -> List<Period> {
  var periods = List<Period>(), start = today, bedrooms = forecast.now
  for entry in forecast.entries {
    periods.push(Period { start, days: time.days_between(start, entry.day), bedrooms })
    (start, bedrooms) = (entry.day, entry.to)
  }

  days = match forecast.end {
    some(end) => time.days_between(start, end)
    none => max(366, time.days_between(today, start) / 8)
  }

  periods.push(Period { start, days, bedrooms })
  periods
}

// Returns the New Year's Days to label, which are few enough to fit on a phone.
pub fn new_years(today: Date, days: Int) -> List<Date> {
  stride = days / (7 * 365) + 1
  var found = List<Date>(), year = Int(today.year) + 1
  while Date.of(year, 1, 1) is some(day) and time.days_between(today, day) < days {
    found.push(day)
    year += stride
  }

  found
}
