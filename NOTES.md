# Notes
There are no open questions about the spec. README.md explains the words that are used here.

## Rules that must always hold
1. A shipment is never supported by fiber that arrived after it left. While a ruling with times
   applies, that goes by the ruled times, and the transfer's declared times affect no report.
2. Blending and processing never increase the grams of certified fiber, and no gram supports two
   shipments from a site.
3. When a sender and a receiver disagree, only the smaller quantity counts until an auditor decides.
4. A withdrawn certificate supports nothing, however far down the chain its fiber went.
5. A site that had enough fiber, at the losses that it's charged, is never reported as short, and one
   that didn't always is.
6. A site declares only for itself, and only auditors decide. A site sees only its own business, so
   never a floor whose target is another site, another kind or another site's shipment.
7. What was declared or decided is never rewritten, lost or counted twice.
8. A token that's been revoked or replaced changes nothing, even by a request that it had begun.
9. Nobody but the admin can add an account, or get a token for any account from the service.
10. No shipment is charged a smaller loss than its sender declared, or than the floor that applies to
    it.
11. Floors never give a shipment more support, or a site more fiber, than it would have with none.
12. Every delivery appears exactly once in an auditor's list, and a sewing factory's deliveries add up
    to the claimed and supported garments in its balance.
13. A report's pages, read to the end, are exactly the whole list as it stood at the last one. Neither
    `next` nor a 409 tells a site anything that it may not see.
14. No certificate is recorded while one with the same letters and digits stands.

## Other rules that a user would notice
### Transfers
- The sender accounts for its whole claim until a ruling, though the receiver is credited with only
  the smaller quantity.
- A shipment with no receipt is charged to its sender and credited to nobody. Its garments count by
  the sender's figures, since auditors need to see those in transit.
- `garments` is required for a delivery, and refused anywhere else. Garments at 0% aren't claimed. A
  buyer can't ship or hold a certificate, so each garment is counted once.
- Shipments that leave a site in the same instant draw in the order of their transfers' ids. A ledger
  lists what arrives in the same instant by its id, and a certificate first if those tie.

### Rulings
- A ruling sets the quantity for both sides. It may be below both declarations, but not above both.
  An auditor may rule again, and only the latest applies. It lapses if either declaration is voided.
- A ruling's `shipped_at` is no later than the sender's, and its `received_at` is no earlier than the
  receiver's, or than `shipped_at`. If a ruling has no times, the declared ones apply, even for a saved
  ruling on a receipt that's dated before its shipment.
- A ruling's 400 names the first field at fault, of `certified_grams`, `garments`, `shipped_at` and
  `received_at`. A time that's needed and left out is at fault, and times that are only out of order
  are `received_at`'s fault.

### Certificates
- A certificate's number has to be in ASCII, with a letter or a digit. Saved certificates whose
  numbers clash all count, and hold that number until all of them are withdrawn.
- A certificate's impact is measured against today's books, with other withdrawals left as they are.
  So the impacts of two certificates needn't add up to that of both.

### Floors
- A floor's kind or site can't be a buyer, though a shipment to one may have a floor. A floor's
  shipment has to be standing. If that's voided later, the floor can still be withdrawn.
- A kind's or a site's floor covers the shipments that leave from `starts_at` until just before any
  `ends_at`, whenever they were declared. A backdated receipt or a ruling can therefore move a shipment
  into a floor's period, or out of it.
- The floor that comes first applies even if it's the lowest. A shipment can be understated even if it
  claims no certified fiber, and being understated is no dispute.
- A second standing floor with the same target and start, or for the same shipment, gets 409. Any 400
  comes before that, and names `kind` if there isn't exactly one target, whatever else is wrong.

### Lists
- While a buyer has no standing receipt for a delivery, its row has only the transfer's id, the two
  sites and the reference. Such rows come last, by id, and `unsupported=true` leaves them out, since
  their place or their presence would give the figures away.
- A report's page is empty if every row after those given has gone. An impact's totals aren't rows,
  so they may change from one page to the next.
- Sites, accounts, certificates, transfers and floors are paged by id, with no 409. Each of their
  pages is right for its own moment, so a row that has been given may since have changed.

### What a site sees
- A site sees the whole of each of its own floors, including the reason.
- Rule 6 lets a site learn two things about others. A receiver may learn how much of what it was sent
  was supported, though that follows from its supplier's balance and loss. And ids are counted across
  all sites, so their gaps show roughly how busy the others are.

### Fields
- In a ruling's times and a floor's optional fields, a null is the same as leaving the field out.
- No name, number or reference may have any kind of space at either end.
- A null character gets 400. That names the field for a `reason`, but not for a site's or an account's
  `name`.
- A reference can't have a control character, a line or paragraph separator, or anything that Unicode
  lists as default-ignorable, which includes the joiners of Persian, Indic scripts and emoji. A saved
  reference that has one still counts, but neither side can declare with it again. To match such a
  shipment with its receipt, an auditor voids it, and its site declares it afresh.
- No time may be outside the years 0 to 9999 in UTC, and only a floor's may be more than five minutes
  ahead of the server's clock. A time that's finer than a microsecond gets 400, but zeros at the end
  don't make it so.
- One certificate or declaration is at most 100,000 tonnes and 10 million garments.

### Load
- Of the three reports that run at once, sites get at most two. One that has waited a minute for its
  turn gets 503.
- On each copy of the server, an account may send 20,000 declarations a day, and a site may ask for
  120 reports an hour. Past that, the reply is 429. Auditors have no such limit.
