# Notes

## Open questions
None.

## Rules that must always hold
1. Published contributions add up exactly to the displayed headline change, with the rounding
   remainder shown. That remainder is never more than rounding can explain.
2. Changing weights alone never creates a jump when prices are unchanged.
3. Embargoed figures never affect a public average or growth rate, or anything else that's public.
4. Nothing is published before the time that the chief set, and only the chief stops it after that's
   set. What's published under an id is the figures that were held, and looked at, under that id.
5. A published release never changes and never disappears.
6. Every revision is accounted for: its late data and its new weights add up to it exactly.
7. An official sees a release early only if the chief named them for it, and every look is logged.
8. No request removes a price that the latest published release or the embargoed one uses.
9. No request dismisses the chief who was appointed last.
10. A log entry's number is that of the release whose figures were looked at, and never another's.

## Other rules
- The index is a weighted mean of each item's price relative to last December, chained at every
  December. Each item's term, which is the category's December level times that relative, is rounded
  to 6 places before the mean. The December before the first year of weights is 100, and that base
  can't move once a release is published.
- The service estimates nothing. If a price or a year's weights are missing, it refuses to prepare the
  release and names them. Analysts enter an estimate, and its later correction is a revision.
- Late data is measured first, with the last release's weights and tree, and the rest of a revision is
  due to new weights. So moving an item to another group counts as new weights.
- Index levels and averages have 6 decimal places, weights 4, and rates and contributions 2. A tie is
  rounded away from zero. Rates and averages come from the published levels. Contributions come from
  the headline's move, split to within a millionth of a point in each year.
- The headline and each group have their own breakdown and remainder. Annual contributions use each
  year's own weights for its part of the twelve months.
- The account of revisions covers levels, monthly and annual rates, weights, yearly averages and their
  growth, each against the release just before. A figure that appears for the first time isn't a
  revision, and nor is a new name or a new rounding remainder.
- Contributions are given for a release's own month only. So only a correction revises them, and its
  account has them in that month's row, as `monthly_contribution` and `annual_contribution`.
- A year has no average until all twelve months are published, and a period that runs past a release
  is refused.
- An item with no weight is out of that year's basket. One that joins or returns needs a price for the
  December before. There a new category starts from 100, and one that returns from the level at which
  it left. Nothing is measured across a gap.
- If new weights leave a category out of a published year, its figures there are `withdrawn`. The
  next release still needs its prices, to measure late data.
- A release uses an item's prices for each year in which its own weights have the item: from the
  December before, through that year's December or the release's month, whichever is earlier.
- Removing a price that rule 8 protects gets 409 `in_use`, even for the chief, and none of that
  request's changes is made. Its field is `prices.CODE`, for the first such code. A request that also
  names something other than an item gets `not_an_item` instead.
- Such a price can be corrected. If older data lacks one, it can be entered again, and a null for it
  does nothing, as for any absent price.
- A preparation gets 409 `overtaken` if a price that it uses is removed meanwhile, even if that price
  is then entered again.
- One release is under embargo at a time. It keeps the figures that it was prepared with. To change
  them, withdraw it and prepare another, which has no time and no officials.
- A release may repeat the last one's month, as a correction, but can't go back before it.
- A time of publication has to be in the future. A release that falls due while the server is down is
  published as it starts, and `published_at` is when that really happened.
- Early access is counted back from the time of publication, so it moves with a postponement, and
  there's none until the release is scheduled. An official can be named only after they've joined.
- Looks by analysts and the chief are logged too, but their reads of the draft aren't. Only the chief
  reads the log, and looks have no quota.
- A log entry has its release's public `number` once that's published, however old the entry is. It has
  none under embargo or after a withdrawal. No public reply has an embargo id.
- An invitation works once, within a week. A dismissal is final, and there's no password reset, so
  someone who is locked out is invited again under a new name.
- A chief may dismiss only a chief who was appointed before them. Trying a later one gets 403
  `later_chief` and changes nothing, even if that one has already been dismissed.
- A chief is appointed the first time that the server starts with their name. Those from before
  appointments were saved come first, in the order that the server's clock gave them.
- Dismissing a chief ends every open invitation. Inviting the same name again gives a new code.
- A dismissed chief's decisions stand: their time of publication, their named officials and the people
  who have joined. The new chief has to go through those.
- A category's kind can't change, a group can't be moved, and neither can be removed while it has
  children, weights or prices in the draft.
- Limits: 1,000 categories in 8 levels, and 100 years between 1900 and 2199. A price or a weight is
  above 0 and at most 10^12, with 4 decimal places. A release is refused if a price, applied to its
  own index or to one above it, would take that outside 0.01 to 10^9.
