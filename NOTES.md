# Notes

## Open questions
SPEC.md is a short brief. These are the choices that the owner is likeliest to want changed.

- **Which index formula?** The usual one for consumer prices: a weighted mean of each item's price
  relative to last December, chained at every December. The December before the first year of
  weights is 100, and that base can't move once a release is published.
- **What if a price or a year's weights haven't arrived?** The service estimates nothing. It refuses
  to prepare the release and names what's missing. Analysts enter an estimate, and its later
  correction is a revision.
- **When late data and new weights interact, which gets the blame?** New weights. Late data is
  measured first, with the last release's weights and tree, and the rest is due to the new ones. So
  moving an item to another group counts as new weights.
- **Is the log of early access public?** No. Only the chief reads it.
- **Should looks be limited?** They aren't. While their access lasts, one official can add over a
  thousand entries a second to a log that never shrinks. A quota would stop that, but could refuse a
  look on release day.
- **May analysts remove prices that a published release used?** Yes, and then the item too. The archive
  keeps no prices, so the next release is refused until they enter them again. The alternative is to
  refuse the removal.
- **May an earlier chief dismiss a later one?** Yes, chiefs are equals. So replace one who can't be
  trusted while the server is out of their reach. The alternative is that only a later chief may
  dismiss an earlier one.
- **Do a dismissed chief's decisions stand?** Yes: their time of publication, their named officials and
  the people who have joined. The new chief has to go through those.

## Rules that must always hold
1. Published contributions add up exactly to the displayed headline change, with the rounding
   remainder shown. That remainder is never more than rounding can explain.
2. Changing weights alone never creates a jump when prices are unchanged.
3. Embargoed figures never affect a public average or growth rate, or anything else that's public.
4. Nothing is published before the time that the chief set, and only the chief stops it after that's
   set. What's published under an id is the figures that were held, and looked at, under that id.
5. A published release never changes and never disappears.
6. Every revision is accounted for: its late data and its new weights add up to it exactly.
7. An official sees a release early only if the chief named them for it, and every look is logged.

## Other rules
- Index levels and averages have 6 decimal places, weights 4, and rates and contributions 2. A tie is
  rounded away from zero. Rates and averages come from the published levels. Contributions come from
  the headline's move, split to within a millionth of a point in each year.
- The headline and each group have their own breakdown and remainder. Annual contributions use each
  year's own weights for its part of the twelve months.
- The account of revisions covers levels, monthly and annual rates, weights, yearly averages and their
  growth, each against the release just before. A figure that appears for the first time isn't a
  revision, and nor is a new name or a new rounding remainder.
- Contributions are given for a release's own month only. So only a correction revises them, and its
  account has them in that month's row, as `monthly_contribution` and `annual_contribution`.
- A year has no average until all twelve months are published, and a period that runs past a release
  is refused.
- An item with no weight is out of that year's basket. One that joins or returns needs a price for the
  December before. There a new category starts from 100, and one that returns from the level at which
  it left. Nothing is measured across a gap.
- If new weights leave a category out of a published year, its figures there are `withdrawn`. The
  next release still needs its prices, to measure late data.
- One release is under embargo at a time. It keeps the figures that it was prepared with. To change
  them, withdraw it and prepare another, which has no time and no officials.
- A release may repeat the last one's month, as a correction, but can't go back before it.
- A time of publication has to be in the future. A release that falls due while the server is down is
  published as it starts, and `published_at` is when that really happened.
- Early access is counted back from the time of publication, so it moves with a postponement, and
  there's none until the release is scheduled. An official can be named only after they've joined.
- Looks by analysts and the chief are logged too, but their reads of the draft aren't.
- An invitation works once, within a week. A dismissal is final, and there's no password reset, so
  someone who is locked out is invited again under a new name.
- Dismissing a chief ends every open invitation. Inviting the same name again gives a new code.
- A category's kind can't change, a group can't be moved, and neither can be removed while it has
  children, weights or prices in the draft.
- Limits: 1,000 categories in 8 levels, and 100 years between 1900 and 2199. A price or a weight is
  above 0 and at most 10^12, with 4 decimal places. A release is refused if a price, applied to its
  own index or to one above it, would take that outside 0.01 to 10^9.
