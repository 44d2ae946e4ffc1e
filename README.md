# How Many Bedrooms

A housing interview that works out how many bedrooms a household qualifies for, why, and which
birthdays will change that. List who lives in the home, and answer the few questions that apply.
You get one arrangement, drawn as a doll's house with the reason for each room, and the dates of
every future change. A slider shows the house on later days, and the answer can be printed.
There's no server, and the answers are saved only in the browser.

It's written in Stet, whose pages are experimental. It has been tried only in Chromium.

    stet run --watch    # serves the page, and needs Node 22.15 or later
    stet prove --thorough && stet test --thorough --scripts
    stet release        # writes the site to site/dist

## The policy

The Alder Vale Housing Authority is invented, and so are its rules.

1. A bedroom sleeps one or two. A household gets the fewest bedrooms that the rules allow.
2. From 18, a person shares only with their partner.
3. Any two children under 10 may share.
4. From 10, a child shares only with a child of the same gender (girl, boy or nonbinary).
5. A teenager never shares with a child under 5. So a fifth birthday can lower the count.
6. Anyone with a medical need for it sleeps alone.
7. A child with two homes is counted from 7 nights in 14. Turning 18 doesn't change that.
8. There's one more bedroom if anyone counted has an overnight caregiver at least 3 nights a week.
9. An age counts from the birthday. For February 29, that's March 1 in other years.

A household needs an adult who lives there full time, and no two people may have the same name.
A baby is added once it's born. The forecast supposes that nothing happens but birthdays.

## What's proved

These hold for a household of any size, for every call that returns. They're claims about the
rules in site/src/rules, and not about what the page draws.

- Everyone who is counted is in exactly one bedroom, and nobody else is in any. The caregivers'
  room is counted separately. (plan.stet)
- Every pair that shares is allowed by the policy, no allowed arrangement has fewer rooms, and no
  two people who sleep alone could have shared. (pairing.stet)
- Given their ages, two people may share exactly when rules 2 to 6 say so. (policy.stet)
- The count doesn't depend on the order of the people in the household. (plan.stet)
- The forecast has the right count for today and every later day. Each change is a real one, and
  falls on the 5th, 10th, 13th or 18th birthday of someone who is counted. (forecast.stet)
- Anyone who could ever be given a shared room is asked about sleeping alone. (interview.stet)
- Names are distinct, and a partner always says the same in return. (household.stet)

## What's only tested

- Working out an age from a date of birth, and who is counted from their nights at home. The
  proofs take both as given.
- That the arrangement itself, and not just the count, ignores the order of entry.
- The reason for each room, and whose birthday is named as the cause of a change.
- That questions which don't apply are left out, and that answers are recorded as they're given.
- All that the page shows and does, including its sentences, its chart and its saving.

For random families, the count is also compared with a search of every arrangement, under a second
copy of the rules.

## Stet's parts

The page uses the look, icons, avatar and the dialogs. It leaves out tabs, since the steps are a
sequence with addresses, and toasts, since removing someone asks first in place of offering Undo.
It has no tables.
