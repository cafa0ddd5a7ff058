# Reviews

## 2027-01-08, at a075be7
**No bug found.** These were tried on the built server:
- 335 drawn histories, with 3,310 releases and 1,380 replacements, against a separate model of NOTES.md
  in exact fractions. Items joined, left and moved, and prices were late, corrected and removed. Every
  category's history, contribution and account agreed, and so did each estimate and refusal.
- Strangers and each role, odd names, numbers, months and times, repeats with an idempotency key, long
  lists in pages, restarts, and data files that were cut short or missing.
- 220 replacements within 10 ms of publication, each sent three times at once with one key. None that
  was replaced was published.
- The largest index, with and without a million estimates: six replacements at once, and a dismissal, a
  kill and a publication during one. Each ended as the rules say. The six took up to 13 s and 1.6 GB,
  where README.md's figures are for one at a time.

### For the owner to decide
Each of these was seen. None is counted as a bug, since it's a stated rule or nothing promises otherwise.
1. **An analyst can't use the ticket's replacement on release morning.** Prepare January with bread at
   220, have the chief schedule it, and correct bread to 2.2. The analyst gets 403 `scheduled` for
   replacing it, and for withdrawing it. Without the chief, 5550.500000 is published for good, and not
   105.500000. The ticket says that whoever prepares releases can replace one. NOTES.md has this as its
   open question. Should an analyst be able to replace such a release, or at least hold it back?
2. **Going back to older data publishes a release that was replaced.** Schedule that release, copy the
   data folder, replace the release, and let release 1 come out at 105.500000. Start the server on the
   copy, and it at once publishes 5550.500000 as release 1, before the chief can step in. The same
   happens after a kill if the journal has lost its end, with just a log line about a torn write. (After
   a clean stop, it refuses a journal that's cut short.) A release that fell due while the server was
   down is meant to go out as it starts. Should there be a way to start with publication held?
3. **A repeated preparation can be told that it failed, though it worked.** Send `POST /embargo` with an
   `idempotency-key` and no `replaces`, and get 201. Give a weight to a new item that has no price, and
   send it again. It gets 409 `missing_price`, while its release is under embargo. With the draft
   unchanged it gets the first 201, as a replacement always does. Should it too?
4. **An empty missing list doesn't mean that a release can be prepared.** Publish February with bread
   estimated from rent, and then drop bread from the weights. Correct January's bread to 0.0002 and
   February's rent from 900 to 100, so that the old estimate would now round to 0. The list's `total` is
   0, but preparing gets `missing_price` for `prices.2026-02.bread`. NOTES.md says so, and it takes
   extreme prices. Should the list include the prices that only the last release needs?
