// The count over the years, with a slider that moves the house to any day.
import locale
import time { Date }
import ../rules/forecast { Forecast }
import ../rules/timeline { new_years, periods_of }
import ../words

pub view Chart(forecast: Forecast, today: Date, day: Date, on.pick: Date?) {
  live periods = periods_of(forecast, today)
  live length = @periods.sum(period => period.days)
  live last_offset = if forecast.end is none { @length } else { @length - 1 }
  live most = @periods.map(period => period.bedrooms).max() else 1
  live current = @periods.last_where(period => period.start <= day) else @periods[0]
  live reading = "{words.bedrooms(@current.bedrooms)} on {locale.date(day, :long)}"

  <div class="chart">
    <header>
      <label for="day">"Slide to look ahead"</label>
      <output for="day">{@reading}</output>
    </header>
    <div class="bars" aria-hidden="true">
      for period in @periods {
        <div
          class="bar"
          class.current={period == @current}
          style.width="{percent(period.days, @length)}%"
          style.height="{percent(period.bedrooms, @most)}%"
        >
          if percent(period.days, @length) >= 3.0 { {period.bedrooms} }
        </div>
      }
    </div>
    <input
      id="day"
      type="range"
      min="0"
      max={@last_offset}
      key={@last_offset}
      aria-valuetext={@reading}
      value={time.days_between(today, day)}
      on.input={on.pick(today.plus_days(value))}
    />
    <div class="years" aria-hidden="true">
      for new_year in new_years(today, @length) key new_year.year {
        <span style.left="{percent(time.days_between(today, new_year), @length)}%">
          {new_year.year}
        </span>
      }
    </div>
    if forecast.end is some(end) {
      <p class="ending">"The forecast ends on {locale.date(end, :long)}."</p>
    }
  </div>
}

fn percent(part: Int, whole: Int) -> F64 { (10_000.0 * F64(part) / F64(whole)).round() / 100.0 }
