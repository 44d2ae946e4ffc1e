# How Many Bedrooms

A housing interview that works out how many bedrooms a household qualifies for, why, and how
birthdays, moves and a baby on the way will change that. List who lives in the home or is going to,
and answer the few questions that apply.
You get one arrangement, drawn as a doll's house with the reason for each room, and the dates of
every future change. You can ask to keep two children together. A slider shows the house on later
days, and the answer can be printed.
There's no server, and the answers are saved only in the browser.

It's written in Stet, whose pages are experimental. It has been tried only in Chromium.

    stet run --watch    # serves the page, and needs Node 22.15 or later
    stet prove --thorough && stet test --thorough --scripts
    stet release        # writes the site to site/dist

## The policy

The Alder Vale Housing Authority is invented, and so are its rules.

1. A bedroom sleeps one or two. A household gets the fewest bedrooms that the rules allow.
2. From 18, a person shares only with their partner.
3. Any two children under 10 may share.
4. From 10, a child shares only with a child of the same gender (girl, boy or nonbinary).
5. A teenager never shares with a child under 5. So a fifth birthday can lower the count.
6. Anyone with a medical need for it sleeps alone.
7. A child with two homes is counted from 7 nights in 14. Turning 18 doesn't change that.
8. There's one more bedroom if anyone counted has an overnight caregiver at least 3 nights a week.
9. An age counts from the birthday. For February 29, that's March 1 in other years.
10. A person lives here from the day they move in, up to the day before they move out. The rules
    apply on each day to those who live here that day, so that goes for couples and caregivers too.
11. A baby on the way is counted from the due date, which serves as the date of birth. A child whose
    gender isn't known shares only by rule 3.
12. A household needs an adult who lives here full time. There's no answer without one today, and no
    count from the first later day without one. Someone with another home isn't full time, even with
    all 14 nights here.

**The interview.** No two people may have the same name, and capitals, extra spaces and unseen
characters don't make it another, though Turkish İ and ı count as letters apart from i and I. A
person has one partner at a time, so someone who is in a couple can't be chosen as anyone else's
partner until that's taken back, even if one of them is leaving.

- Rule 7 has no age limit. Any adult is asked about a second home if an older adult who isn't their
  partner lives here full time, or is going to.
- Only those who are adults today are asked about partners.
- Nights of care don't add up. Rule 8 goes by each person.
- A family may skip to the answer, and a question that they haven't seen counts as a no.
- Those who are still to come are asked about too. Someone who has left stays listed and keeps their
  answers, but isn't asked about, except that a couple can still be taken back.

**Plans.** A move may be in the past, but not before the person's birth or over 30 years ahead (from
February 29, that's March 1). Moving out must be later than both birth and moving in, so nobody can
move out and later back in.

- A future birth is refused unless it's given as a due date, from tomorrow to 300 days ahead. Only a
  baby with a due date may have the gender "Not known yet".
- A baby with a later move-in date is counted from the move, and both days have an entry.
- From the due date, every step asks the family to confirm the birth date and gender. Until they do,
  they can still correct the baby's other details, or give a new due date. An early birth is
  confirmed by editing the baby.
- A move has a box to tick, and is cleared by unticking it. So a half-typed date is refused, and is
  never taken for no move.
- An unknown gender is given as the reason only where knowing it could let the pair share. So for a
  teenager and a baby, the reason is rule 5.

**The forecast** supposes that nothing happens but birthdays and the family's plans. A day has one
entry if it has a due date or a move, or if a birthday changes the count.

- On a day with a move, a birthday matters if those who live here that day would get another count
  at the ages of the day before. So does an 18th birthday that keeps the forecast from ending.
- An entry says "can no longer share" only of two whom the house had in one room the day before. Of
  any other two whom a birthday keeps apart, it says that they can't share, and why, just once.
- An arrival's entry gives the newcomer's room, but not who is left alone by it.
- Plans after the forecast's end have no entries, even if an adult arrives a day later.
- Under the house, anyone who isn't living here on the day shown is named, with the date.

**Keeping two children together.** Under the house, a family may choose two different children who
are under 18 today and haven't moved out, including any still to come. That's offered when there are
three such children, or a choice is saved. There's one pair at a time, and it can be taken back.

- The policy comes first. The two share on every day when both are counted, they may share, and
  everyone else still fits in the fewest bedrooms. So a chosen pair never costs a bedroom, and a
  choice changes no count and no date.
- Their room says that the family asked for it. On any other day the rooms are those of a family
  with no choice, and a line under the house says why the two aren't together. The house beside the
  questions and the printout have the sentence or the line too.
- While the answer's house has the two together, a line under it gives the first later day on which it
  has them apart, with that day's reason and rule. It follows the slider and is printed, but isn't
  beside the questions. There's none if they're together until the forecast ends, or for good.
- The forecast's entries name the roommates whom the house has. An entry that gives one of the two
  another roommate, or a room alone, has the line as well. So does one that parts one of them from
  another roommate while both are counted. The line is left out if the entry says that a birthday
  means that the two can't share. A day has no entry just because they come together or part on it.
- A double click or tap on "Keep them together" does what one does. Take it back clears any error.
- The choice follows a new name, and is cleared when either child is removed, or by Start over. It
  stays when a child moves out, turns 18 or is corrected into an adult.

Today is the date on the family's own device, and an open page notices midnight within a minute.

A save that can't be read gives a notice and a fresh interview, and the browser keeps a copy of it.
Start over is offered whenever anything is saved, and erases such copies too. Each answer is applied
to the newest save, so an example never replaces a family from another tab, and a form that no
longer fits the household stays open and says why. That includes a form on someone whose date of
birth, due date, gender or moves have changed, or whose birth has been confirmed, since it was opened.
A change to someone else, or to an answer that isn't on the form, doesn't stop it.

## What's proved

These hold for a household of any size, for every call that returns. They're about the rules in
site/src/rules, and take today's date as given. They don't cover what the page draws, or how a
reason is worded.

**The rooms**

- On any day, everyone who is counted that day is in exactly one bedroom, and nobody else is in any.
  The caregivers' room is counted separately, by rule 8. (house.stet)
- Every pair that shares is allowed by the policy, no allowed arrangement has fewer rooms, and no
  two people who sleep alone could have shared. (pairing.stet)
- Two people may share exactly when rules 2 to 6 and 11 say so, and the grounds for allowing or
  refusing a pair are true of them. (policy.stet)
- The count doesn't depend on the order of the people in the household. (house.stet)
- Nobody affects the count before they arrive or once they've left: two households get the same
  count on a day if those who live in them that day have the same answers. (house.stet)
- Everyone who sleeps alone gets a reason, and it's true. For a child with no medical need, it names
  every other child who is counted, and any whom they could share with do have a roommate already.
  (reasons.stet, ../explanations/rooms.stet)

**A chosen pair**

- All of the above holds whatever is chosen, and a choice never changes the count. On a day when the
  two aren't together, the rooms are those of a family with no choice. (house.stet, pairing.stet)
- The house has a reason exactly when the two aren't in one room, and it's true: one of them isn't
  counted, they may not share, or keeping them together would take more rooms. This isn't proved of
  the forecast's entries. (together.stet, ../explanations/chosen_pair.stet)
- From a day when the two are together, the day that's given for their parting is exactly the first
  later day on which the house has them apart, and its reason is that day's. None is given exactly
  when they stay together until the forecast ends, or for good. (together.stet)
- On the answer page, which needs a full-time adult, the choice is on offer exactly when one is saved,
  or at least three children are under 18 and haven't moved out. A new one is accepted exactly when
  it's two different such children. (together.stet)
- A saved pair is always two different people who are listed. It follows a new name, is cleared when
  either is removed or it's taken back, and is left alone by every other answer. (household.stet,
  form.stet)

**Ages and dates**

- A birthday falls on the month and day of birth, or on March 1 for February 29 in other years. An
  age goes up on that day and on no other. (ages.stet)
- Someone lives here from their due date and their move in, if they have those, up to the day before
  they move out. They're counted on exactly those days, if they have no other home or sleep here at
  least 7 nights in 14. So a child who spends every night in one of two homes has enough nights in
  at least one. (people.stet)
- The forecast has the right count for today and every later day until it ends. Until then, every
  future due date and move has an entry, and no day has two. Any other entry changes the count, and
  falls on the 5th, 10th, 13th or 18th birthday of someone who is counted that day. (forecast.stet)
- If there's an answer today, the forecast ends on the first day with no full-time adult, and never
  otherwise. Someone moves out on that day, and no entry gives a count from then on. (forecast.stet)
- An entry blames a birthday for a pair exactly when birthdays change the number of rooms that the
  day's household needs. So an entry with no due date or move always does. (causes.stet)
- Both of that pair are counted that day, and the birthday that's named falls on it. That birthday
  really does end, or begin, their being allowed to share. On a day with a move they may never have
  been roommates, and that the entry is worded to match is only tested. Nor is it proved that every
  pair who are affected is named. (causes.stet)
- An 18th birthday is also picked out when there's no other full-time adult. That an entry names
  those who arrive or leave is only tested. (causes.stet)

**The interview**

- The answer is offered exactly when an adult lives here full time today. The interview then offers
  the question about caregivers for everyone who is counted today or later, about couples for any
  two of today's adults who will be counted together, and about sleeping alone for anyone who could
  ever be given a shared room. It doesn't make the family open those steps. (interview.stet)
- The question about two homes is offered for anyone who was still a child when one of the home's
  present full-time adults, other than their partner, was 18 or over, unless they've moved out.
  (interview.stet)
- While there's an answer, these stay on offer, so that they can be taken back: any couple, the second
  home of anyone who hasn't moved out, and a caregiver or a need to sleep alone for anyone who is
  counted. With no answer, that's only proved of the second home of an adult who hasn't moved out.
  (interview.stet)
- No two names are exactly alike, and a partner always says the same in return. (household.stet)
- Recording an answer, or adding, correcting or removing a person, does what was asked and leaves
  everyone else's answers as they were. The exception is who someone's partner is. That follows a
  new name or a new couple, and is cleared if the partner is removed, leaves the couple or is
  corrected into a child. Choosing a partner never parts a couple that the chooser isn't in.
  (household.stet, form.stet)
- The form is saved exactly when the name is free, the dates and gender are allowed, and the form
  isn't out of date. It needs a birth from 1900 to today, with a gender for a child, or else a due
  date. Due dates and moves must follow the rules under Plans. A refused form changes nothing, and a
  correction never adds a person. Which names count as blank or alike is only tested. (form.stet)
- A form is out of date exactly if, since it was opened, its person's name has left the list, their
  date of birth, due date, gender or moves have changed, or "A baby on the way" has been ticked or
  unticked for them. So a form is only ever saved over the details that it showed. That it's checked
  against the newest save is only tested. (form.stet)

Two more are about the page, and rely on Stet's experimental model of how pages run.

- Start over and Remove act only after a yes in a dialog. (app.stet)
- The page's printer calls the browser's own, once each time. (printer.stet)

## What's only tested

- That the page shows what the rules work out. For random families, with twins, leap days and
  birthdays around today, tests read back the count, the rooms, each reason and each change, and
  the house on both sides of every change. They compare those with a second copy of the policy that
  tries every arrangement on every birthday. (views/read_back.tests, rules/model.tests)
- The same for random families with babies and moves, whose tests read back the dates, the counts,
  the house, who is away, who each entry names and where the slider ends. The other sentences
  that explain a move are tested only on the owner's cases and a few others. (views/plans.tests)
- That an entry says "can no longer share" only of the day before's roommates, and says just once
  that any other two can't share, for random families who move on a birthday. (views/read_back.tests)
- That the page shows a chosen pair's sentence and lines, and lets a saved choice be seen and taken
  back. Random families' houses and lines are compared with the second copy of the policy. The line
  in a forecast's entry, and the roommates whom an entry names around a pair, are tested only on a
  few cases. (views/pair_choice.tests, views/house.tests, views/parting.tests,
  views/read_back.tests, views/changes.tests, rules/causes.tests)
- That two presses of "Keep them together" do what one does. (views/pair_choice.tests)
- That the page asks to confirm a birth until that's done, and that an older save opens with the
  same answers. (views/person_form.tests, app.tests)
- That each control records its answer for the right person, and that questions which don't apply
  are left out without changing the result. (views/questions.tests, rules/interview.tests)
- That a tab which has missed a save doesn't overwrite it with an example or an answer that it
  already has, and that its form either saves or says why not. (views/other_tabs.tests)
- That today is the family's own date, in four time zones and across a change of the clocks.
  (family.tests)
- That the Print button reaches the printer, and what the page holds in its print styles. How that
  is split into sheets of paper isn't tested. (printer.tests)
- That with forced colors, light and dark, every screen's text can be read, bars and rooms have
  outlines, and the current step, bar and entry stand out. That goes by the styles that Chromium
  works out while it emulates the setting. (test/high_contrast.py, which needs Python 3)
- That Start over leaves no names in the browser's storage, even after a damaged save, a later
  version's save, or with no room left. (app.tests)
- That the arrangement itself, and not just the count, ignores the order of entry, and which child
  of a pair was picked first. Also that choosing two who share anyway moves nobody.
- The rest of what the page shows and does, including the form's messages, the notice of a damaged
  save, the chart and the saving.

## What's checked at run time

A save is checked as it's read, and is refused if it repeats a name, has a one-sided couple, or has a
chosen pair who aren't two different people in it.

## Stet's parts

The page uses the look, icons, avatar and the dialogs. It leaves out tabs, since the steps are a
sequence with addresses, and toasts, since removing someone asks first in place of offering Undo.
It leaves out the combobox's MultiSelect, since a pair is exactly two of a few names, which two plain
selects ask for with no typing. It has no tables.
