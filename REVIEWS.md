# Reviews

## 2027-01-07, at 9b66168
All of this was tried on the built server, with Postgres.
- README.md's examples; odd times, numbers, text and queries; bad tokens, and a site on auditors'
  routes and others' rows; repeated keys; and the limit on reports.
- 150 random histories of certificates, declarations, rulings, voidings, floors and withdrawals.
  Balances, deliveries, shortfalls and certificates' impacts matched a model written for this review.
- Both sides declaring twice at once, and retries across two copies while one was killed four times.
  Nothing was lost or counted twice.
- Two million transfers, over 400 sites and also all through one factory. Reports were run during
  writes, after hang-ups, under 6,000 ended floors, and with the database's connection cut (503).
- Changing the books between two pages of a list, which found the one bug.

### Bug: a list that's read in pages can miss a delivery, or show it twice
Times are midnight UTC in January 2026. On new books, a sewing factory ships A, B, C and D to a buyer
on the 10th, 11th, 12th and 13th, each of 1,000 g and 10 garments, at 100% and with no loss.
1. An auditor's `GET /deliveries?limit=2` gives A and B, with `"next":"2"`.
2. A's shipment is voided.
3. `GET /deliveries?limit=2&after=2` gives only D, with no `next`.

**The right answer** is C and D, or a refusal that tells the reader to start again. C stood unchanged
throughout, and the ticket and rule 14 say that an auditor's list has every delivery exactly once.
**The program** answered 200 each time, and C was on no page.

A site's ordinary declarations do it too. Each of these came just after the first page.
- With A to D standing, the factory declares E, shipped on the 9th. The pages are A B, B C and D. So
  B's garments are counted twice, and the rows no longer add up to the factory's balance (rule 15).
- With A to E standing, the buyer dates D's receipt on the 8th. The pages are E A, A B and C, with no D.

With `unsupported=true`, a new certificate that supported the first row made the next page skip a
delivery that was still unsupported. A ledger, whose paging the ticket asked for, showed one shipment
twice, with two different balances. Each page is right for its own moment. But on two million
transfers a page takes 8 seconds or more, so a long list takes minutes, while sites go on declaring.

### For the owner to decide
Each of these was seen. They follow NOTES.md or README.md, or neither rules them out, but they could
hurt a user.
1. **One gram can support ten million garments.** With a certificate of 1 g, a factory shipped 1 g as
   10,000,000 garments, and `/deliveries` called all of them supported, with no receipt. Should there
   be a least weight for a garment?
2. **A factory that doesn't declare its shipment is never short.** One with no fiber declared nothing,
   and its buyer declared 1,000 certified garments from it. Neither `/shortfalls` nor `/deliveries`
   had them, and only `/transfers` would. They're also left out of `unsupported=true` if the factory
   declares 0% and the buyer 100%, since the row then has 0 claimed. Should a report flag these?
3. **A buyer's `unsupported=true` can be empty while a delivery has no support at all,** if it hasn't
   declared its receipt. That's the second open question in NOTES.md.
4. **A corrected certificate's impact names the wrong garments.** A factory has TC-9, of 100,000 g, and
   ships P and then Q, each of 100,000 g and 1,000 garments, with no loss. Only P is supported. TC-9 is
   withdrawn and recorded again to mend its date, so no garment's support has changed. But the old
   one's impact says that Q loses 1,000, since it supposes that both copies stand. Should the impact
   of a certificate that's been recorded again say so?
5. **One buyer can take another's support.** A factory with 1,000 g ships that much to one buyer on the
   10th, who confirms it, and again to another on the 20th. The second dates its receipt on the 5th.
   It then sees 10 of 10 garments supported, and the first sees 0 of 10, until an auditor rules.
   Nothing in a row of `/deliveries` says that its figures hang on a dispute.
6. **A sender's date can't be ruled on if it's no later than the receipt's.** A factory whose fiber came
   on the 20th dated its shipment on the 21st, and it was received on the 25th. It's confirmed and
   supported, and a ruling that it really left on the 10th gets 409. Dating a shipment before a floor
   starts escapes that floor in the same way. An auditor can only void it, and the factory then chooses
   whether to declare again (see 2).
7. **Voiding a shipment drops its own floor, with no sign.** A floor of 30% left 70 of 100 garments
   supported. After a voiding and the same declaration again, all 100 were, and `/loss-floors` still
   listed the floor just as it lists one that applies.
8. **A gram's difference in weight makes a delivery unsupported.** A factory with fiber to spare shipped
   200,000 g and 1,000 garments, and the buyer declared 199,999 g and all 1,000. It's listed with 999
   supported. That's rule 3, but NOTES.md warns only of a buyer who declares fewer garments.
9. **A certificate's number counts again with other spacing.** `TC 77`, `TC77`, `TC-77` and `TC 77` with
   two spaces were all recorded. Should spaces and punctuation be ignored, as case is?
10. **One site can slow everyone else by listing its transfers,** which has no limit. On two million
    transfers, a site kept 60 requests for `/transfers?status=disputed` going, and an auditor's
    `/balances` took 73 s, and not 18 s. Where nearly all of the transfers were one factory's, 20 such
    requests made others' writes wait 17 to 23 s. None of those failed.
