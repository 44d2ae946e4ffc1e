# Reviews

## January 9, 2027, of c19c9c9

Three bugs, none in the pairing, the counts or the dates that are worked out from a save.

**What I tried,** all on the built page in Chromium, with today as March 1, 2027:

- 1,500 random families with twins, leap days, babies, moves on birthdays and chosen pairs, against a
  model that tries every arrangement. All 28,495 houses were allowed and had the fewest rooms, with
  the pair together whenever they fit. All 4,466 entries had the right date and count. Thirty
  sentences in them had bug 2.
- Two tabs, double clicks, a save cut short, full storage, Escape and Cancel in the dialogs, three
  time zones, half-typed and impossible dates, 15 odd names, a phone's width and the print styles.
  Sixty children with a move each open in 0.2 s. I didn't see how the printout splits into sheets.

Below, Ana was born on May 1, 1990. Eve (January 10, 2019), Di (September 15, 2020), Fay (June 3,
2022) and Gia (November 2, 2024) are girls, and Ed (April 20, 2023) is a boy.

### Bugs

**1. A form that's open in one tab silently undoes another tab's new due date or date of birth.**

- Input: Ana, Di and Bean, a girl due on August 20, 2027. Open Edit Bean in tab A. In tab B, change
  the due date to September 10, and save. In A, change only the name, to Beanie, and save.
- Right answer: September 10 is kept, or the form stays open and says why. README.md says that each
  answer is applied to the newest save, and called it proved that a form is saved only if the person
  still has "the plans that it opened on". A due date is one of its plans.
- What it did: the form closed with no message, and the save had August 20 again.
- A date of birth goes the same way, and can change today's count. With Ana, Di and Ed, open Edit Di
  in A, and correct her year to 2016 in B, which gives 3 bedrooms. Rename her Diana in A. She's born
  in 2020 again, and the count is 2.

**2. On a day with a move and a birthday, an entry parts two children who weren't roommates.**

- Input: Ana, Eve, Di and Ed, with Eve and Di chosen. Di moves out on January 10, 2029, when Eve
  turns 10.
- Right answer: an entry that agrees with the house, which has Eve with Di, and Ed alone, from today
  to January 9, 2029. It could say that Eve can't share with Ed. README.md says "The forecast's
  entries name the roommates whom the house has."
- What it did: the entry says "Eve and Ed can no longer share". That reads as though the chosen two
  had been parted before. It's the same with no choice.
- It's also said of two who have never lived together. With Ana and Eve, and Ed moving in on that
  day, the entry says "Ed can't share with Eve", and then "Eve and Ed can no longer share".

**3. A double click on "Keep them together" saves the pair, and then seems to refuse it.** This one
is small, and nothing is lost.

- Input: Ana, Eve, Di, Fay and Gia, with Eve and Fay chosen. Pick Di and Fay, and double-click.
- Right answer: "You chose Di and Fay.", with no error, since they are two different children.
- What it did: it showed that and the error "Choose two different children." The error stays after
  Take it back.

### For the owner to decide

I tried these gaps, which README.md names. Each looks deliberate, and could still hurt a family.

- **The forecast doesn't say when a chosen pair will be parted.** Ana, Eve, Di and Ed choose Eve and
  Ed. The house parts them on January 10, 2029, when Eve turns 10. The only entry is for 2037, and
  gives rule 2 as the reason. Only the slider shows the real day, and today's printout doesn't.
- **Nor does an entry for a move that parts them.** Ana lives with Di, the boys Max (February 1,
  2012) and Ben (July 1, 2019), and the twin girls Ada and Amy (July 1, 2012). Ben and Di are chosen,
  and share. Amy moves out on September 1, 2027. The entry says "Down from 4 to 3 bedrooms", and not
  that this puts Ben with Max and Di with Ada. Only that day's house says so.
- **A choice may do nothing,** which is README.md's open question. Without Amy, that family can
  choose Ben and Di, who may share, and the house never has them together. The line does say why.
- **One day with no adult hides the rest of the forecast.** Ana lives with Di, and moves out on
  January 1, 2028. Gran moves in on January 2. The forecast ends, and has no entry for Gran. The
  owner has settled this already.

## January 9, 2027, of 8ef3462

A second look at the same code. Two small bugs, and no wrong count or date for a family that's
entered correctly. The three bugs above are still open. The people and today's date are as above.

**What I tried,** all on the built page in Chromium, where the first review hadn't looked:

- The printout as a PDF: upright and sideways, from dark mode, and for a family of 11 on four
  sheets. No room or entry was cut or lost.
- 672 random changes under an open page, from another tab, 205 of them with the date moved on too.
  Each time, its words and controls matched a freshly opened page. After each of 300 changes of
  partner among five adults, the selects matched the save.
- Five languages, storage that's blocked, a refused form while nothing can be saved, Back with a
  dialog open, and coming Back after another tab's Start over.
- Dates typed key by key, the slider by mouse and keyboard, double taps on Continue, confirming a
  birth, a phone held sideways, a slow script, a site in a subfolder, and high contrast.

I didn't try another browser, a screen reader or a browser's translation of the page.

### Bugs

**1. A Turkish name can be listed twice, in other capitals.** It takes a slip by the family, and the
list does show both.

- Input: Ana, Di and İpek, a girl born on January 10, 2019, in 2 bedrooms. Add her again as "ipek".
- Right answer: "İpek is already listed", as it says of "Ayşe" and "AYŞE". README.md says that
  capitals don't make a name another, and İ is the Turkish capital of i.
- What it did: it saved her twice, and the count became 3. "Işık" and "IŞIK" go the same way.

**2. In high contrast, the current step's name can hardly be read.**

- Input: Ana, Eve and Ed, on the answer page, with Chromium emulating `forced-colors: active`, which
  is how a page sees Windows' contrast themes.
- Right answer: a name that's as clear as those of the other steps, since the setting is for people
  with poor sight.
- What it did: "5 Your bedrooms" is nearly black on navy in the light theme, and nearly white on
  cyan in the dark one. The chart's bars vanish too. The count, the rooms and the entries are clear.

### For the owner to decide

README.md names the first three, which look deliberate. It doesn't speak of the others.

- **A skipped question changes the count with no warning.** Add Ana and her husband Bo, and press
  "Your bedrooms" in the row of steps. It says "You qualify for 2 bedrooms", and that each has "no
  partner here". A couple gets 1. Nothing on the answer says that a question wasn't seen.
- **A partner who is 17 today can't be recorded, even if they'll be 18 when they move in.** Kim was
  born on June 1, 2008. Her partner Lee, born on April 1, 2009, moves in on June 1, 2027. There's no
  question about couples, and the forecast says "Up from 1 to 2 bedrooms". By rule 2 it stays at 1.
- **Nights of care don't add up.** Ana and Di each have a caregiver on two different nights, so one
  stays four nights a week. They get no room for that, and the answer doesn't mention the care.
- **Every night here isn't "full time".** Ana lives with Di and Gran, who is older and moves out on
  September 1, 2027. Tick Ana's other home, and all 14 nights here. The forecast ends on that day
  "because no adult lives here full time". It doesn't say that the tick is what decides it.
- **Nobody can leave and come back.** Zoe, who is 18, moves out on September 1, 2027, and back in on
  June 1, 2028. The form refuses that: "Moving out must be later than moving in."
- **An arrival's entry may not explain the extra room.** Ana lives with Di and Fay, and Eve moves in
  on June 1, 2027. The entry says "Up from 2 to 3 bedrooms", and only that "Eve and Di share". That
  Fay is left alone shows only in that day's house.
