# Notes

## Rules that must always hold
1. Published contributions add up exactly to the displayed headline change, with the rounding
   remainder shown. That remainder is never more than rounding can explain.
2. Changing weights alone never creates a jump when prices are unchanged.
3. Embargoed figures never affect a public average or growth rate, or anything else that's public.
4. Nothing is published before the time that the chief set, or during a hold, and only the chief stops a
   release once its time is set. What's published under an id is the figures that were prepared, and
   looked at, under that id.
5. A published release never changes and never disappears.
6. Every revision is accounted for: its late data and its new weights add up to it exactly. If prices are
   as they were when the last release was prepared, there's no late data, whichever version made it.
7. An official sees a release early only if the chief named them for it. Every look is logged, and an
   entry's number is that of the release whose figures were looked at, and never another's.
8. An estimate never replaces a reported price, and equals the month before's price if its donors' prices
   are unchanged, whatever the weights. It counts in its month's `estimated_weight`, for the item and
   every group above it.
9. No request removes a price that the latest published release or the embargoed one uses.
10. A replaced release is never published, and a replacement that's refused, for whatever reason, leaves
    the embargoed release just as it was.
11. A repeat of a preparation that worked changes nothing, and gets its first reply. There's one limit:
    while the server is short of memory or disk, the repeat of a preparation with a long reply may get 409
    `already_done` instead.
12. No request dismisses the chief who was appointed last.

## Other rules

### The draft
- A draft has at most 1,000 categories in 8 levels, and an index at most 100 years between 1900 and 2199.
  A price or a weight is above 0 and at most 10^12, with 4 decimal places.
- The headline can't be changed or removed. A category's kind can't change, a group can't be moved, and no
  category can be removed while it has children, weights or prices in the draft.
- A release *uses* the weights of every year from its first through its own month's. For each of those
  years that has an item, it uses that item's prices from the December before, through that year's
  December or the release's month, whichever is earlier. It doesn't use a price that it estimated.
- A used price can be corrected, or entered if older data lacks it. Removing one gets 409 `in_use`, even
  for the chief, with the first such code as `prices.CODE`, and none of that request's changes is made. A
  request that also names something other than an item gets `not_an_item` instead. If the removal comes
  during a preparation, that gets 409 `overtaken`, even if the price is entered again.

### Figures
- The index is a weighted mean of each item's price relative to last December, chained at every
  December. Each item's term, which is the category's December level times that relative, is rounded
  to 6 places before the mean. The December before the first year of weights is 100, and that base
  can't move once a release is published.
- Index levels and averages have 6 decimal places, weights 4, and rates and contributions 2. A tie is
  rounded away from zero. Rates and averages come from the published levels.
- Contributions come from the headline's move, split to within a millionth of a point in each year. The
  headline and each group have their own breakdown and remainder. Annual contributions use each year's
  own weights for its part of the twelve months.
- A year has no average until all twelve months are published, and a period that runs past a release
  is refused. No public reply has a price or an embargo id.
- An item with no weight is out of that year's basket. One that joins or returns needs a price for the
  December before. There a new category starts from 100, and one that returns from the level at which
  it left. Nothing is measured across an absence.

### Estimates
- A *reported* price is one in the draft. Estimates never enter the draft, but count in all of a release's
  figures, and in its December links.
- Estimates go month by month, with the release's tree and the weights of that month's own year. A
  *donor* has a weight that year, reported prices for that month and the one before, and a price of
  either kind for the December before that year. An item takes all the donors, at any depth, under the
  nearest group above it that has any.
- An estimate is the item's price the month before, of either kind, times the donors' sum of weight ×
  relative for this month, over their sum for the month before. A relative is a price over that
  December's, rounded to 8 places. Nothing else is rounded but the result, to 4. Ties round up.
- There's no estimate for an item with no weight that year, no price the month before, no donors, or
  estimates in all twelve months before. Nor is there if the result is outside a price's limits, or the
  donors' earlier sum is 0. Preparing then gets `missing_price`, for the earliest month's first code.
- The missing list goes by the draft's weights alone, for any month, even a published one. Within a month
  it's in the order of codes.
- `estimated_weight` is the percentage of a category's own weight, in that month's year, whose prices
  for that month were estimated. It's left out only where none was, so a tiny one is 0.0000.

### Revisions
- The account covers levels, monthly and annual rates, weights, yearly averages and their growth, each
  against the release just before. A figure that appears for the first time isn't a revision, and nor is
  a new name, a new rounding remainder or a change in `estimated_weight`.
- Contributions are given for a release's own month only. So only a correction revises them, and its
  account has them in that month's row, as `monthly_contribution` and `annual_contribution`.
- Late data is measured first, with the last release's weights, tree and formulas, so moving an item to
  another group counts as new weights. If new weights leave a category out of a published year, its
  figures there are `withdrawn`, and its prices are still needed to measure late data.
- To measure it, those of the last release's estimates that still have no reported price are made
  afresh, even if the new release asks for none. If one can't be, or older data lacks a price that the
  last release used, preparing gets `missing_price` until it's entered, whatever the missing list says.

### Preparing and publishing
- A release may repeat the last one's month, as a correction, but can't go back before it. Its note has at
  most 10,000 bytes.
- A preparation is refused if a year's weights are missing, or a price that it isn't asked to estimate,
  and the refusal names them. It's also refused if a price, applied to its own index or to one above it,
  would take that outside 0.01 to 10^9.
- One release is under embargo at a time, and it keeps the figures that it was prepared with. One that's
  prepared after a withdrawal has no time and no officials.
- A replacement has a new id, and the old one counts as withdrawn. It gets the time and officials that the
  old release has at the moment of the swap, and is due at once if that time has come. Its refusals come
  in this order: 404 `not_found` if the id isn't under embargo, 409 `different_month`, any refusal about
  the draft, 409 `overtaken` if the old release leaves meanwhile, and then for an analyst 403 `scheduled`
  if it has a time, or else `officials_named` if it has an official. A null `replaces` counts as none.
- A *repeat* is the same person's request with the same `idempotency-key` and body, within a day. That key
  with another request gets 409 `key_reused`, before any refusal about the draft or the releases. A
  refusal isn't remembered, so its key can be used again.
- A time of publication has to be in the future. A release that falls due while the server is down is
  published at the next start without a hold, and `published_at` is when that really happened.

### Early access
- Early access is from 1 to 525,600 minutes, counted back from the time of publication. So it moves with a
  postponement, and there's none until the release is scheduled. An official can be named only after
  they've joined.
- Looks by analysts and the chief are logged too, but their reads of the draft aren't. Looks have no
  quota. An entry has no `number` under embargo or after a withdrawal, and gains it on publication,
  however old the entry is.

### People
- An invitation works once, within a week, and inviting the same name again gives a new code. A dismissal
  is final, and there's no password reset, so someone who is locked out is invited under a new name.
- Signing out ends that session alone. Changing a password ends them all, and returns a new token.
- A chief is appointed the first time that the server starts with their name, and may dismiss only a chief
  who was appointed earlier. Trying a later one gets 403 `later_chief` and changes nothing, even if that
  one has already been dismissed. Chiefs from before appointments were saved come first, in the order that
  the server's clock gave them.
- Dismissing a chief ends every open invitation. Their time of publication, their named officials and the
  people who have joined all stand, so the new chief has to go through those.
