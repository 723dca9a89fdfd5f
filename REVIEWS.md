# Reviews

## 2027-01-07, at 9b66168
All of this was tried on the built server, with Postgres.
- README.md's examples; odd times, numbers, text and queries; bad tokens, and a site on auditors'
  routes and others' rows; repeated keys; and the limit on reports.
- 150 random histories of certificates, declarations, rulings, voidings, floors and withdrawals.
  Balances, deliveries, shortfalls and certificates' impacts matched a model written for this review.
- Both sides declaring twice at once, and retries across two copies while one was killed four times.
  Nothing was lost or counted twice.
- Two million transfers, over 400 sites and also all through one factory. Reports were run during
  writes, after hang-ups, under 6,000 ended floors, and with the database's connection cut (503).
- Changing the books between two pages of a list, which found the one bug.

### Bug: a list that's read in pages can miss a delivery, or show it twice
Times are midnight UTC in January 2026. On new books, a sewing factory ships A, B, C and D to a buyer
on the 10th, 11th, 12th and 13th, each of 1,000 g and 10 garments, at 100% and with no loss.
1. An auditor's `GET /deliveries?limit=2` gives A and B, with `"next":"2"`.
2. A's shipment is voided.
3. `GET /deliveries?limit=2&after=2` gives only D, with no `next`.

**The right answer** is C and D, or a refusal that tells the reader to start again. C stood unchanged
throughout, and the ticket and rule 14 say that an auditor's list has every delivery exactly once.
**The program** answered 200 each time, and C was on no page.

A site's ordinary declarations do it too. Each of these came just after the first page.
- With A to D standing, the factory declares E, shipped on the 9th. The pages are A B, B C and D. So
  B's garments are counted twice, and the rows no longer add up to the factory's balance (rule 15).
- With A to E standing, the buyer dates D's receipt on the 8th. The pages are E A, A B and C, with no D.

With `unsupported=true`, a new certificate that supported the first row made the next page skip a
delivery that was still unsupported. A ledger, whose paging the ticket asked for, showed one shipment
twice, with two different balances. Each page is right for its own moment. But on two million
transfers a page takes 8 seconds or more, so a long list takes minutes, while sites go on declaring.

### For the owner to decide
Each of these was seen. They follow NOTES.md or README.md, or neither rules them out, but they could
hurt a user.
1. **One gram can support ten million garments.** With a certificate of 1 g, a factory shipped 1 g as
   10,000,000 garments, and `/deliveries` called all of them supported, with no receipt. Should there
   be a least weight for a garment?
2. **A factory that doesn't declare its shipment is never short.** One with no fiber declared nothing,
   and its buyer declared 1,000 certified garments from it. Neither `/shortfalls` nor `/deliveries`
   had them, and only `/transfers` would. They're also left out of `unsupported=true` if the factory
   declares 0% and the buyer 100%, since the row then has 0 claimed. Should a report flag these?
3. **A buyer's `unsupported=true` can be empty while a delivery has no support at all,** if it hasn't
   declared its receipt. That's the second open question in NOTES.md.
4. **A corrected certificate's impact names the wrong garments.** A factory has TC-9, of 100,000 g, and
   ships P and then Q, each of 100,000 g and 1,000 garments, with no loss. Only P is supported. TC-9 is
   withdrawn and recorded again to mend its date, so no garment's support has changed. But the old
   one's impact says that Q loses 1,000, since it supposes that both copies stand. Should the impact
   of a certificate that's been recorded again say so?
5. **One buyer can take another's support.** A factory with 1,000 g ships that much to one buyer on the
   10th, who confirms it, and again to another on the 20th. The second dates its receipt on the 5th.
   It then sees 10 of 10 garments supported, and the first sees 0 of 10, until an auditor rules.
   Nothing in a row of `/deliveries` says that its figures hang on a dispute.
6. **A sender's date can't be ruled on if it's no later than the receipt's.** A factory whose fiber came
   on the 20th dated its shipment on the 21st, and it was received on the 25th. It's confirmed and
   supported, and a ruling that it really left on the 10th gets 409. Dating a shipment before a floor
   starts escapes that floor in the same way. An auditor can only void it, and the factory then chooses
   whether to declare again (see 2).
7. **Voiding a shipment drops its own floor, with no sign.** A floor of 30% left 70 of 100 garments
   supported. After a voiding and the same declaration again, all 100 were, and `/loss-floors` still
   listed the floor just as it lists one that applies.
8. **A gram's difference in weight makes a delivery unsupported.** A factory with fiber to spare shipped
   200,000 g and 1,000 garments, and the buyer declared 199,999 g and all 1,000. It's listed with 999
   supported. That's rule 3, but NOTES.md warns only of a buyer who declares fewer garments.
9. **A certificate's number counts again with other spacing.** `TC 77`, `TC77`, `TC-77` and `TC 77` with
   two spaces were all recorded. Should spaces and punctuation be ignored, as case is?
10. **One site can slow everyone else by listing its transfers,** which has no limit. On two million
    transfers, a site kept 60 requests for `/transfers?status=disputed` going, and an auditor's
    `/balances` took 73 s, and not 18 s. Where nearly all of the transfers were one factory's, 20 such
    requests made others' writes wait 17 to 23 s. None of those failed.

## 2027-01-07, at ada34eb
This looked where the review above didn't, and **found no new bug**. The code is the same, so that
review's bug is still open. All of this was tried on the built server, with Postgres.
- Upgrading books that the first version (0d52d22) saved, with its tokens, keys, `next` values, a
  ruling, and text and times that are now refused. Also three copies starting at once on new books.
- Two million transfers out of time order, over 4,000 sites, each with a ruling and a tenth with their
  own floors. Reports took 10 to 12 s. Those tried on four million transfers took 15 to 18 s.
- Sixty sites declaring at once; 13,000 declarations during three large reports; and 200 races between
  a ruling, a voiding, a floor and a new declaration. No write was lost or counted twice.
- Exactly 20,000 declarations and 120 reports, and 30 sites and three auditors queuing for reports.
- Misspelled, repeated and escaped JSON fields, percentages with exponents, leap seconds, and one
  idempotency key for two bodies or two sites.
- An auditor's ordinary work on disputes, followed through to the reports. Most of the list is from that.

**Not tried:** a database with a Turkish locale, since the development role can't create one. Under a
Turkish collation, Postgres lowers `IDFL` to `ıdfl`, so `IDFL-1` and `idfl-1` might both be recorded.

### For the owner to decide
Each of these was seen, and could hurt a user, but an owner could have wanted it. The numbers go on
from the list above. Dates are midnight UTC in January 2026, and goods are 100% certified with no
loss unless it says otherwise.

11. **Ruling against a factory can clear it.** One with 100,000 g shipped 200,000 g as 1,000 garments,
    and the buyer found them only 50% certified. It was short, with 500 supported. The auditor ruled
    for the buyer: 100,000 g and 1,000 garments. The factory then left `/shortfalls`, and the delivery
    showed 1,000 of 1,000 supported, with nothing in its row to say that they can't be labeled 100%.
    A ruling of 0 g also took it off `/shortfalls` and `unsupported=true`. Should a report keep the
    claims that a ruling cut down?
12. **Goods that come in two parts can support a shipment that left between them.** A mill sent
    1,000 g. The factory received 600 g on the 11th, shipped 10 garments of 1,000 g in all on the 15th,
    and got 409 for the other 400 g on the 20th. A ruling that all 1,000 g came can't give a date
    (400), so it counts from the 11th, and all 10 garments were supported, and not 6. The auditor has
    to know to void both sides and have them declare two transfers. Should any ruling be able to give
    a later `received_at`?
13. **Rounding can accuse an honest site, and then hide a real shortfall.** At a loss of 15%,
    1,000,000 g makes exactly 850,000 g. A spinner shipped that as 250,000, 250,000 and 350,000 g, and
    was listed as 1 g short, by its own fault, since each loss is rounded up. It then shipped ten tonnes
    with no fiber, and `/shortfalls` didn't change at all. Should each row have the site's whole
    shortfall too?
14. **A sender can keep a receipt from matching.** A factory shipped 1,000 garments as `INV-7` with a
    zero-width space after it. The buyer declared 500 as `INV-7`. That made two transfers which look
    alike, neither was disputed, and all 1,000 were supported. Should references refuse characters
    that can't be seen, as certificates' numbers do?
15. **A withdrawn certificate comes back with no warning.** One was withdrawn as forged, and another
    auditor recorded the same number and got 201, so its garments were supported again. A retry of the
    first request does that too once its `idempotency-key` is a day old, and such a retry of a ruling
    replaced a later one. (The keys were aged in the database to see this.) README.md promises the
    first reply with no time limit. A repeat also gets 429 if the account has used up its declarations.
16. **Voiding a receipt can support a delivery that never came.** A buyer declared that none of 10
    garments arrived, so 0 were supported. Its receipt was voided for a wrong date, and all 10 were.
    That lasts until it declares again, but it sees only `awaiting_receipt`, and never the reason.
17. **Sites that give only dates are short after a same-day trip.** A factory received 1,000 g on the
    10th, the day that it was sent, and shipped it on the 10th. It was short by its own fault, with
    0 garments supported and 1,000 g left, and a ruling got 409. That's NOTES.md's rule for one
    instant, but README.md doesn't warn that the time of day matters.
18. **An older version ignores floors, with no warning.** The first version still starts on today's
    database. Under a floor of 50%, it answered that 10 garments were supported, while today's copy
    beside it said 5. Should going back to it be refused?
19. **A ruling can land on figures that its auditor never saw.** A receipt of 900 g was voided and
    declared again as 0 g. A ruling of 950 g that was meant for the first was accepted for the second,
    since a ruling names only the transfer.
20. **A revoked token still gets the reports that it had queued.** One showed a certificate that was
    recorded after the token was revoked. Rule 8 covers only writes.
