# Notes

## Open questions
SPEC.md is a short brief. These are the choices that the owner is likeliest to want changed.

- **Which index formula?** The usual one for consumer prices: a weighted mean of each item's price
  relative to last December, chained at every December. The December before the first year of
  weights is 100, and that base can't move once a release is published.
- **What if a price or a year's weights haven't arrived?** The service estimates nothing. It refuses
  to prepare the release and names what's missing. Analysts enter an estimate, and its later
  correction is a revision.
- **When late data and new weights interact, which gets the blame?** New weights. Late data is
  measured first, with the last release's weights and tree, and the rest is due to the new ones. So
  moving an item to another group counts as new weights.
- **Is the log of early access public?** No. Only the chief reads it.

## Rules that must always hold
1. Published contributions add up exactly to the displayed headline change, with the rounding
   remainder shown. That remainder is never more than rounding can explain.
2. Changing weights alone never creates a jump when prices are unchanged.
3. Embargoed figures never affect a public average or growth rate, or anything else that's public.
4. Nothing is published before the time that the chief set.
5. A published release never changes and never disappears.
6. Every revision is accounted for: its late data and its new weights add up to it exactly.
7. An official sees a release early only if the chief named them for it, and every look is logged.
