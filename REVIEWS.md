# Reviews

## 2027-01-08, at a075be7
**No bug found.** These were tried on the built server:
- 335 drawn histories, with 3,310 releases and 1,380 replacements, against a separate model of NOTES.md
  in exact fractions. Items joined, left and moved, and prices were late, corrected and removed. Every
  category's history, contribution and account agreed, and so did each estimate and refusal.
- Strangers and each role, odd names, numbers, months and times, repeats with an idempotency key, long
  lists in pages, restarts, and data files that were cut short or missing.
- 220 replacements within 10 ms of publication, each sent three times at once with one key. None that
  was replaced was published.
- The largest index, with and without a million estimates: six replacements at once, and a dismissal, a
  kill and a publication during one. Each ended as the rules say. The six took up to 13 s and 1.6 GB,
  where README.md's figures are for one at a time.

### For the owner to decide
Each of these was seen. None is counted as a bug, since it's a stated rule or nothing promises otherwise.
1. **An analyst can't use the ticket's replacement on release morning.** Prepare January with bread at
   220, have the chief schedule it, and correct bread to 2.2. The analyst gets 403 `scheduled` for
   replacing it, and for withdrawing it. Without the chief, 5550.500000 is published for good, and not
   105.500000. The ticket says that whoever prepares releases can replace one. NOTES.md has this as its
   open question. Should an analyst be able to replace such a release, or at least hold it back?
2. **Going back to older data publishes a release that was replaced.** Schedule that release, copy the
   data folder, replace the release, and let release 1 come out at 105.500000. Start the server on the
   copy, and it at once publishes 5550.500000 as release 1, before the chief can step in. The same
   happens after a kill if the journal has lost its end, with just a log line about a torn write. (After
   a clean stop, it refuses a journal that's cut short.) A release that fell due while the server was
   down is meant to go out as it starts. Should there be a way to start with publication held?
3. **A repeated preparation can be told that it failed, though it worked.** Send `POST /embargo` with an
   `idempotency-key` and no `replaces`, and get 201. Give a weight to a new item that has no price, and
   send it again. It gets 409 `missing_price`, while its release is under embargo. With the draft
   unchanged it gets the first 201, as a replacement always does. Should it too?
4. **An empty missing list doesn't mean that a release can be prepared.** Publish February with bread
   estimated from rent, and then drop bread from the weights. Correct January's bread to 0.0002 and
   February's rent from 900 to 100, so that the old estimate would now round to 0. The list's `total` is
   0, but preparing gets `missing_price` for `prices.2026-02.bread`. NOTES.md says so, and it takes
   extreme prices. Should the list include the prices that only the last release needs?

## 2027-01-08, a second review, at aa0bb63
**One bug found, which needs data that an early version saved.** These were tried on the built server:
- Data saved by three earlier versions (8d5b093, f96e6f7 and ab30107), each with a published release
  and a scheduled one. Apart from the bug, all that was read back was the same, and the held release
  went out.
- Accounts: names that are taken or look alike, inviting again with another role, a code used as a token,
  one idempotency key from several people, and starting with `CHIEF_NAME` as an analyst's, an invitee's
  or a dismissed person's name. Nobody gained a role.
- Keys given twice in a body, bodies cut short, times with offsets or leap seconds, and a code that's
  reused for a group and then an item.
- A second server on the same data, data reached through a link or swapped while in use, 80 flipped bits
  in the journal, and a pause across the time of publication. None gave a wrong figure.
- The largest index with the longest codes, names and levels, revised twice, and under memory limits.
  With 48 callers reading and looking at its time, it came out 0.4 s late, and all 621 looks were logged.

### Bug: after an upgrade, the account reports late data though no price changed
- **Input:** Build 8d5b093, the first finished version. Put bread and rent under `all`, with weights of
  1 each in 2024 and 2026, and rent alone in 2025. Bread costs 2 in 2023-12 and 2.2 in every month from
  then through 2026-02, and rent always costs 800. Publish 2026-01. Start today's build on that data,
  change nothing, and publish 2026-02. Read `/releases/2/categories/bread/revisions`.
- **Right answer:** No late data. NOTES.md's rule 13 says that there's none if prices are as they were,
  and the account is there to tell the public why a figure changed.
- **What it did:** It gives bread's index for 2025-12 and 2026-01 as `before` 100.000000, `late_data`
  10.000000 and `after` 110.000000. That's published for good, and the office gets no warning.
- **A smaller case:** With that old build, put bread and milk under food, and rent under `all`, with equal
  weights. All cost 800 in 2025-12, and then 808, 803 and 803. Publish 2026-01, and publish it again with
  today's build. Milk's `monthly_contribution` goes from 0.12 to 0.13, with `late_data` 0.01.
- **Its reach:** Only the first release that's prepared after such an upgrade was seen to be wrong. With
  today's build alone, neither case has a revision, and nor has the first on data from f96e6f7 or ab30107.

### For the owner to decide
Both were seen, and neither breaks a stated rule. The four questions above are still open.
1. **The weights behind a published release can be lost, though its prices can't.** Publish January with
   weights of 1 and 2. An analyst's `DELETE /draft/weights/2026` gets 204, and February then gets
   `missing_weights`. No route gives the old ones back. Entering the published shares, 33.3333 and
   66.6667, revises January's headline from 104.000000 to 103.999997. Should that removal be refused, or
   a release's weights be readable by analysts?
2. **A server that's short of memory can accept a time, and then not publish.** Hold a revision of the
   largest index, with prices in the draft for all 300 years, and restart with `STET_MEMORY=700M`.
   Scheduling gets 204, but 25 s after its time the release was still held, and the log said that the job
   kept running out of memory. With 100 years of prices, 700M was enough, and at 600M and 512M it was
   preparing that came to be refused. Should README.md name a least limit? At 1G that index never failed.
