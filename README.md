# How Many Bedrooms

This web page is for families who are applying for public housing, and want to understand their
bedroom count. A family lists who lives in the home or is going to, and answers the few questions
that apply. The page draws one arrangement as a doll's house, with the reason for each room, and a
forecast of how birthdays, moves and a baby on the way will change the count. A slider shows the
house on later days, and the answer can be printed. There's no server, and the answers are saved
only in the browser.

## Try it

The page is written in Stet, whose pages are experimental, and has been tried only in Chromium. With
Node 22.15 or later, run this and open http://127.0.0.1:8080.

    stet run --watch

1. Press **The Okafors**. Their birthdays are counted from today, so on any date the page says "You
   qualify for 3 bedrooms", with these rooms:

       Daniel (40) and Grace (38)   They share because they’re a couple.
       Amara (12) and Zuri (2)      They share because they’re children of the same gender.
       Eli (10) and Theo (10)       They share because they’re children of the same gender.

   The forecast begins with "Amara turns 13. Up from 3 to 4 bedrooms."
2. Press **Sleeping alone**, tick "Theo needs to sleep alone", and press **See your bedrooms**. The
   page now says "You qualify for 4 bedrooms".
3. Press **Start over**, **Erase** and **Add a person** to enter a family of your own.

`stet prove --thorough` checks the proofs, and `stet test --thorough --scripts` runs the tests,
which need Chromium and Python 3. `stet release` writes the site to site/dist.

## What's proved, in short

It's proved that everyone who is counted has exactly one bed, that every pair who share are allowed
to, and that no arrangement has fewer rooms. The count doesn't depend on the order in which people
were entered, and the forecast changes it on exactly the right days. The proofs hold for a household
of any size, for every call that returns, and they take today's date as given.

What the page draws, how it words a reason and how it saves are only tested. Many of those tests
read the page back for random families, and compare it with a second copy of the policy that tries
every arrangement (rules/model.tests, views/read_back.tests).

The rest of this file is the only home of the rules. Each group ends with what's proved of it, and
whatever isn't named there is only tested. Paths are in site/src.

## The policy

The Alder Vale Housing Authority is invented, and so are its rules.

1. A bedroom sleeps one or two. A household gets the fewest bedrooms that the rules allow.
2. From 18, a person shares only with their partner.
3. Any two children under 10 may share.
4. From 10, a child shares only with a child of the same gender (girl, boy or nonbinary).
5. A teenager never shares with a child under 5. So a fifth birthday can lower the count.
6. Anyone with a medical need for it sleeps alone.
7. A child with two homes is counted from 7 nights in 14. Turning 18 doesn't change that.
8. There's one more bedroom if anyone counted has an overnight caregiver at least 3 nights a week.
   Different people's nights don't add up.
9. An age counts from the birthday. For February 29, that's March 1 in other years.
10. A person lives here from the day they move in, up to the day before they move out. The rules
    apply on each day to those who live here that day, so that goes for couples and caregivers too.
11. A baby on the way is counted from the due date, which serves as the date of birth, or from a
    later move in. A child whose gender isn't known shares only by rule 3.
12. A household needs an adult who lives here full time. Someone with another home isn't full time,
    even with all 14 nights here. There's no answer without such an adult today, and no count from
    the first later day without one, even if an adult arrives the day after.

Everyone who sleeps alone gets a reason. For a child with no medical need, it names every other
child who is counted. An unknown gender is the reason only where knowing it could let two share, so
for a teenager and a baby the reason is rule 5. Anyone who isn't living here on the day shown is
named under the house, with the date.

**Proved.** Ages, who is counted, who may share and the count follow rules 1 to 11 exactly, and the
caregiver's room is counted apart from the others (rules/ages.stet, rules/people.stet,
rules/policy.stet, rules/pairing.stet, rules/house.stet). So nobody affects the count while they
don't live here, and a child who spends every night in one of two homes has enough nights in at
least one. Every reason for sharing or sleeping alone is true, and names whom it should
(rules/reasons.stet, explanations/rooms.stet). That the rooms themselves, and not just their count,
ignore the order of the people is only tested.

## The form for a person

- No two people may have the same name. Capitals, extra spaces and unseen characters don't make it
  another, except that Turkish İ and ı count as letters apart from i and I. A name can't be blank.
- A birth is from 1900 to today, and a child needs a gender. A due date is from tomorrow to 300 days
  ahead, and only a baby with one may have the gender "Not known yet".
- A move may be in the past, but not before the person's birth or over 30 years ahead (from February
  29, that's March 1). Moving out must be later than both birth and moving in, so nobody can move
  out and later back in.
- A move has a box to tick, and is cleared by unticking it. So a half-typed date is refused, and is
  never taken for no move.
- From the due date, every step asks the family to confirm the birth date and gender. Until they do,
  they can correct the baby's other details or give a new due date. An early birth is confirmed by
  editing the baby.
- A form is out of date if, since it was opened, its person's name has left the list, or their date
  of birth, due date, gender or moves have changed, or "A baby on the way" has been ticked or
  unticked for them. A change to someone else, or to an answer that isn't on the form, doesn't
  count.
- A form that's refused changes nothing, stays open and says why. A correction never adds a person.

**Proved.** A form is saved exactly when these points allow it and it isn't out of date, so it only
overwrites details that it showed. It saves what was typed, a refusal changes nothing, and a
correction adds nobody (rules/form.stet). No two names are exactly alike (rules/household.stet).
Which names count as blank or alike is only tested, and so are the request to confirm a birth and
that the form is checked against the newest save (rules/form.tests, views/person_form.tests,
views/other_tabs.tests).

## The questions

- The family is asked about those who are counted today or will be. That's all of them for
  caregivers, today's adults for couples, and anyone who could ever share for sleeping alone.
- Every child is asked about a second home. So is an adult, if an older adult who isn't their
  partner lives here full time or is going to.
- An answer that's in force stays on offer, so that it can be taken back. Someone who has left stays
  listed and keeps their answers, but of those only a couple is still offered.
- A family may skip to the answer, and a question that they haven't seen counts as a no.
- A person has one partner at a time, who says the same in return. Someone who is in a couple can't
  be chosen by anyone else until that's taken back, even if one of the two is leaving.
- An answer, or adding, correcting or removing a person, leaves everyone else's answers alone,
  except for who their partner is. That follows a new name or a new couple, and is cleared if the
  partner is removed, leaves the couple or is corrected into a child.

**Proved.** The last two points hold (rules/household.stet, rules/form.stet), and the answer is
offered exactly when rule 12 allows (rules/applicant.stet, rules/interview.stet). The first point's
questions are then offered, though for couples that's proved only of two who will be counted
together. A second home is asked about for anyone who hasn't moved out, and was still a child when a
present full-time adult, other than their partner, was 18 or over. Any couple can be taken back, and
so can the second home of anyone who hasn't moved out, and the other answers of anyone who is
counted. While there's no answer, that's proved only of an adult's second home. It's only tested
that each control records its answer for the right person, and that a question that's left out never
matters (views/questions.tests, rules/interview.tests).

## The forecast

The forecast supposes that nothing happens but birthdays and the family's plans, which are their due
dates and moves.

- A day has one entry if it has a due date or a move, or if a birthday changes the count. There's
  none after the forecast ends by rule 12.
- An entry names those who arrive or leave, and the birthdays that matter. A birthday matters if
  those who live here that day would get another count at the ages of the day before. So does an
  18th birthday that keeps the forecast from ending.
- An entry names the roommates whom the house has. An arrival's entry gives the newcomer's room, but
  not who is left alone by it.
- An entry says "can no longer share" only of two whom the house had in one room the day before. Of
  any other two whom a birthday keeps apart, it says that they can't share, and why, just once.

**Proved.** The first point holds, and the count is right on every day until the forecast ends. An
entry with no due date or move falls on the 5th, 10th, 13th or 18th birthday of someone who is
counted. If there's an answer today, the forecast ends exactly as rule 12 says, on a day when
someone moves out (rules/forecast.stet). Some birthday is picked out exactly when one matters. It
falls on that day, and really does end or begin the sharing that's allowed to two who are counted,
or else gives the home its only full-time adult (rules/causes.stet). It isn't proved that those two
were roommates, or that every pair who are affected is named. Who an entry names, and the last
point, are tested on random families, and its other sentences about a move only on a few cases
(views/read_back.tests, views/entries.tests, views/plans.tests).

## Keeping two children together

- Under the answer's house, a family may choose two different children, in either order, who are
  under 18 today and haven't moved out, including any still to come. That's offered when there are
  three such children, or a choice is saved. A double click or tap on "Keep them together" does what
  one does.
- There's one pair at a time, and it follows a new name. It stays when a child moves out, turns 18
  or is corrected into an adult. It's cleared only when either child is removed, by Start over, or
  by Take it back, which also clears any error.
- The policy comes first, so a choice changes no count and no date. The two share on every day when
  both are counted, they may share, and everyone else still fits in the fewest bedrooms. Their room
  then says that the family asked for it. Choosing two who share anyway moves nobody.
- On any other day, the rooms are those of a family with no choice, and a line under the house says
  why the two aren't together. The house beside the questions and the printout have the sentence or
  the line too.
- While the answer's house has the two together, a line gives the first later day on which it has
  them apart, with that day's reason and rule. It follows the slider and is printed, but isn't
  beside the questions. There's none if they're together until the forecast ends, or for good.
- A day has no entry just because the two come together or part. But an entry says why they aren't
  together if it gives one of them another roommate or a room alone, or parts one of them from
  another roommate while both are counted. It leaves that out if it says "can't share" of the two
  for a birthday.

**Proved.** The first point's offer and choices, the days on which the two share, and the day and
reason of their parting are exact. Whenever they're apart, the rooms are the usual ones and the
house has a true reason. No choice changes the count or weakens a proof above (rules/house.stet,
rules/pairing.stet, rules/together.stet, explanations/chosen_pair.stet). A saved pair is always two
different people who are listed, and is kept or cleared as the second point says, apart from Start
over and the error (rules/household.stet, rules/form.stet). It's only tested that the order of
picking doesn't matter, that choosing two who share moves nobody, and that a double click is safe
(rules/house.tests, views/pair_choice.tests). The line in an entry, and the roommates whom an entry
names around a pair, are tested only on a few cases (views/pair_lines.tests, rules/causes.tests).

## Saving, the date and the display

- Each answer is applied to the newest save, so an example never replaces another tab's family.
- A save is checked every time it's read. It's refused if it repeats a name, has a one-sided couple,
  or has a chosen pair who aren't two different people in it. A save that can't be read gives a
  notice and a fresh interview, and the browser keeps a copy. An older save opens with the same
  answers.
- Start over is offered whenever anything is saved. It leaves no names in the browser, even in such
  a copy, or when there's no room left to save.
- Today is the date on the family's own device, and an open page notices midnight within a minute.
- With forced colors, light or dark, all text can be read, bars and rooms have outlines, and the
  current step, bar and entry stand out.

**Proved.** Start over and Remove act only after a yes in a dialog (app.stet), and the page's
printer calls the browser's own, once each time (printer.stet). Both proofs rely on Stet's
experimental model of how pages run. The five points above are only tested (app.tests,
views/other_tabs.tests, family.tests). Forced colors are judged by the styles that Chromium works
out while it emulates them (test/high_contrast.py, at the project's top). What the printout holds is
tested, but not how it's split into sheets (printer.tests).

## Where things are

- rules/ has the policy as plain functions, with their claims. Its longer proofs are in
  rules/proofs/.
- explanations/ has the sentences that cite a rule. What an entry holds is listed in
  explanations/topics.stet.
- views/ draws the page, and each view's styles are beside it. Shared ones are in site/style.css.
- family.stet keeps the household and today's date, and app.stet is the page's frame.
- The spec functions, rules/model.tests and the wording in views/read_back.tests repeat the code on
  purpose, in order to check it. Don't merge them with it.

Of Stet's parts, the page uses the look, icons, avatar and the dialogs. It leaves out tabs, since
the steps are a sequence with addresses, and toasts, since removing someone asks first in place of
offering Undo. It leaves out the combobox's MultiSelect, since a pair is exactly two of a few names,
which two plain selects ask for with no typing. It has no tables.
