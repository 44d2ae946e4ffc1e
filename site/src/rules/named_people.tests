// People whom many tests share, from the oldest to the youngest.
import ./helpers { child, date }
import ./people { Person }

pub fn gran() -> Person { Person { name: "Gran", born: date("1950-01-05") } }

pub fn bo() -> Person {
  Person { name: "Bo", born: date("1989-02-01"), partner: "Ana" }
}

pub fn ana() -> Person { Person { name: "Ana", born: date("1990-05-01") } }

// On March 1, 2027, these are 17, 8, 6, 4, 3 and 2.
pub fn cy() -> Person { child("Cy", "2009-06-10", :boy) }
pub fn eve() -> Person { child("Eve", "2019-01-10", :girl) }
pub fn di() -> Person { child("Di", "2020-09-15", :girl) }
pub fn fay() -> Person { child("Fay", "2022-06-03", :girl) }
pub fn ed() -> Person { child("Ed", "2023-04-20", :boy) }
pub fn gia() -> Person { child("Gia", "2024-11-02", :girl) }
