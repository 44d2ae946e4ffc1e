// Households to try. Their dates are counted from today, so the children never grow up.
import time { Date }
import ./household { Household }
import ./people { Plans, alternate_weeks, schedule_of }

pub table Example | title: Str       | summary: Str {
  growing         | "The Okafors"    | "Four children, and a count that goes up and down"
  blended         | "The Lindqvists" | "Two children who each have another home"
  generations     | "The Nguyens"    | "A caregiver, a baby on the way and a partner moving in"
}

pub fn Example.household(self, today: Date) -> Household {
  match self {
    :growing => okafors(today)
    :blended => lindqvists(today)
    :generations => nguyens(today)
  }
}

fn okafors(today: Date) -> Household {
  var home = Household()
  home.add("Grace", born(today, 38, 120), none)
  home.add("Daniel", born(today, 40, 45), none)
  home.add("Amara", born(today, 12, 230), :girl)
  home.add("Theo", born(today, 10, 100), :boy)
  home.add("Eli", born(today, 10, 100), :boy)
  home.add("Zuri", born(today, 2, 20), :girl)
  home.make_couple("Grace", "Daniel")
  home
}

fn lindqvists(today: Date) -> Household {
  var home = Household()
  home.add("Karin", born(today, 36, 200), none)
  home.add("Jo", born(today, 34, 15), none)
  home.add("Oscar", born(today, 14, 70), :boy)
  home.add("Maja", born(today, 8, 250), :girl)
  home.add("Nils", born(today, 4, 160), :boy)
  home.make_couple("Karin", "Jo")
  home.set_custody("Oscar", schedule_of([4, 5, 11, 12]))
  home.set_custody("Maja", alternate_weeks)
  home
}

fn nguyens(today: Date) -> Household {
  var home = Household()
  home.add("Linh", born(today, 41, 80), none)
  home.add("Hoa", born(today, 76, 300), none)
  home.add("Minh", born(today, 15, 140), :boy)
  home.add("Bao", born(today, 11, 30), :boy)
  home.add("Kai", born(today, 7, 210), :boy)
  home.add("Tuan", born(today, 43, 10), none)
  home.add("Bean", ahead(today, 200), none)
  home.set_plans("Tuan", Plans { moves_in: ahead(today, 92) })
  home.set_plans("Bean", Plans { is_due: true })
  home.make_couple("Linh", "Tuan")
  home.set_care("Hoa", :regular)
  home.set_must_sleep_alone("Bao", true)
  home
}

fn born(today: Date, years_ago: Int, and_days: Int) -> Date {
  today.plus_months(-12 * years_ago)?.plus_days(-and_days) else panic("the clock is far too early")
}

fn ahead(today: Date, days: Int) -> Date {
  today.plus_days(days) else panic("the clock is far too late")
}
