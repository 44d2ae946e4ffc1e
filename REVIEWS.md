# Reviews

## January 9, 2027, of c19c9c9

Three bugs, none in the pairing, the counts or the dates that are worked out from a save.

**What I tried,** all on the built page in Chromium, with today as March 1, 2027:

- 1,500 random families with twins, leap days, babies, moves on birthdays and chosen pairs, against a
  model that tries every arrangement. All 28,495 houses were allowed and had the fewest rooms, with
  the pair together whenever they fit. All 4,466 entries had the right date and count. Thirty
  sentences in them had bug 2.
- Two tabs, double clicks, a save cut short, full storage, Escape and Cancel in the dialogs, three
  time zones, half-typed and impossible dates, 15 odd names, a phone's width and the print styles.
  Sixty children with a move each open in 0.2 s. I didn't see how the printout splits into sheets.

Below, Ana was born on May 1, 1990. Eve (January 10, 2019), Di (September 15, 2020), Fay (June 3,
2022) and Gia (November 2, 2024) are girls, and Ed (April 20, 2023) is a boy.

### Bugs

**1. A form that's open in one tab silently undoes another tab's new due date or date of birth.**

- Input: Ana, Di and Bean, a girl due on August 20, 2027. Open Edit Bean in tab A. In tab B, change
  the due date to September 10, and save. In A, change only the name, to Beanie, and save.
- Right answer: September 10 is kept, or the form stays open and says why. README.md says that each
  answer is applied to the newest save, and called it proved that a form is saved only if the person
  still has "the plans that it opened on". A due date is one of its plans.
- What it did: the form closed with no message, and the save had August 20 again.
- A date of birth goes the same way, and can change today's count. With Ana, Di and Ed, open Edit Di
  in A, and correct her year to 2016 in B, which gives 3 bedrooms. Rename her Diana in A. She's born
  in 2020 again, and the count is 2.

**2. On a day with a move and a birthday, an entry parts two children who weren't roommates.**

- Input: Ana, Eve, Di and Ed, with Eve and Di chosen. Di moves out on January 10, 2029, when Eve
  turns 10.
- Right answer: an entry that agrees with the house, which has Eve with Di, and Ed alone, from today
  to January 9, 2029. It could say that Eve can't share with Ed. README.md says "The forecast's
  entries name the roommates whom the house has."
- What it did: the entry says "Eve and Ed can no longer share". That reads as though the chosen two
  had been parted before. It's the same with no choice.
- It's also said of two who have never lived together. With Ana and Eve, and Ed moving in on that
  day, the entry says "Ed can't share with Eve", and then "Eve and Ed can no longer share".

**3. A double click on "Keep them together" saves the pair, and then seems to refuse it.** This one
is small, and nothing is lost.

- Input: Ana, Eve, Di, Fay and Gia, with Eve and Fay chosen. Pick Di and Fay, and double-click.
- Right answer: "You chose Di and Fay.", with no error, since they are two different children.
- What it did: it showed that and the error "Choose two different children." The error stays after
  Take it back.

### For the owner to decide

I tried these gaps, which README.md names. Each looks deliberate, and could still hurt a family.

- **The forecast doesn't say when a chosen pair will be parted.** Ana, Eve, Di and Ed choose Eve and
  Ed. The house parts them on January 10, 2029, when Eve turns 10. The only entry is for 2037, and
  gives rule 2 as the reason. Only the slider shows the real day, and today's printout doesn't.
- **Nor does an entry for a move that parts them.** Ana lives with Di, the boys Max (February 1,
  2012) and Ben (July 1, 2019), and the twin girls Ada and Amy (July 1, 2012). Ben and Di are chosen,
  and share. Amy moves out on September 1, 2027. The entry says "Down from 4 to 3 bedrooms", and not
  that this puts Ben with Max and Di with Ada. Only that day's house says so.
- **A choice may do nothing,** which is README.md's open question. Without Amy, that family can
  choose Ben and Di, who may share, and the house never has them together. The line does say why.
- **One day with no adult hides the rest of the forecast.** Ana lives with Di, and moves out on
  January 1, 2028. Gran moves in on January 2. The forecast ends, and has no entry for Gran. The
  owner has settled this already.
