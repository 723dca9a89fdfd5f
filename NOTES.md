# Notes

## Rules that must always hold
1. A shipment is never supported by fiber that arrived after it left, by the ruled times where it
   has them.
2. Blending and processing never increase the grams of certified fiber, and no gram supports two
   shipments from a site.
3. When a sender and a receiver disagree, only the smaller quantity counts until an auditor decides.
4. A withdrawn certificate supports nothing, however far down the chain its fiber went.
5. A site that had enough fiber, at the losses that it's charged, is never reported as short, and one
   that didn't always is.
6. A site declares only for itself, and sees only its own business. Only auditors decide.
7. What was declared or decided is never rewritten, lost or counted twice.
8. A token that's been revoked or replaced changes nothing, even by a request that it had begun.
9. While a ruling with times applies, that transfer's declared times affect no report.
10. Nobody but the admin can add an account, or get a token for any account from the service.
11. No shipment is charged a smaller loss than its sender declared, or than the floor that applies to
    it.
12. Floors never give a shipment more support, or a site more fiber, than it would have with none.
13. A site never sees a floor whose target is another site, another kind or another site's shipment.
14. In an auditor's list of deliveries, every delivery appears exactly once.
15. A sewing factory's deliveries add up to the claimed and supported garments in its balance.
16. A report's pages, read to the end, are exactly the whole list as it stood at the last one. Neither
    `next` nor a 409 tells a site anything that it may not see.
17. No certificate is recorded while one with the same letters and digits stands.

## Other rules that a user would notice
- Certified grams are weight times percentage, rounded down. A production loss is rounded up.
- The smaller quantity is the smaller certified grams, and the smaller number of garments. So 1,000 g
  sent at 50% and 500 g received at 100% count as 500 g.
- The sender accounts for its whole claim until a ruling, though the receiver is credited with only
  the smaller quantity.
- Only an auditor's certificate brings fiber in. A site has one balance, with no tracing by lot. So a
  withdrawal takes support from the shipments that then find the balance short, which may not be
  those that held that very cotton.
- A shipment that's short takes all that its sender has, and is supported as far as that goes.
  Fiber that comes later goes to later shipments.
- Fiber that arrives at the instant that a shipment leaves can support it, unless that fiber also
  left its own sender in that instant.
- Shipments that leave a site in the same instant draw in the order of their transfers' ids.
- A ledger lists what arrives in the same instant by its id, and a certificate first if those tie.
- A shipment with no receipt is charged to its sender and credited to nobody. A receipt with no
  shipment counts for nothing.
- Garments count by the sender's figures until the buyer declares, since auditors need to see those
  in transit. Nothing checks that their number suits their weight.
- Any difference in weight, percentage or garments is a dispute. There's no tolerance.
- A receipt dated before its shipment is a dispute too. Until a ruling gives the times, the goods are
  taken to have left at the earlier time and arrived at the later. That also goes for a saved ruling
  that has none, and an auditor may rule again.
- A ruling on such a dispute has to give `shipped_at` and `received_at`. Any other gives both or
  neither, and one alone gets 400 for the other. A null is the same as leaving one out.
- A ruling gives neither side a better time than it declared. `shipped_at` is no later than the
  sender's, and `received_at` is no earlier than the receiver's, or than `shipped_at`.
- The 400 for a ruling's times names `shipped_at` if both are at fault, and `received_at` if they're
  only out of order. A fault in the quantities is named before either.
- A ruling sets the quantity for both sides. It may be below both declarations, but not above both.
  The latest ruling applies, with its times or else the declared ones, and it lapses if either
  declaration is voided.
- `garments` is required from a sewing factory to a buyer, and refused anywhere else. A buyer can't
  ship or hold a certificate, so each garment is counted once.
- A garment is supported only if there's fiber for all that was claimed of it, so a shipment with
  half of its fiber has half of its garments, rounded down. Garments at 0% aren't claimed.
- A withdrawal reaches back to the start: the certificate is treated as never having had any fiber.
  An auditor may then record its number again, as to correct a mistake.
- A certificate's impact is measured against today's books, with other withdrawals left as they are.
  So the impacts of two certificates needn't add up to that of both.
- A floor has one target: a kind, a site, or a standing shipment's declaration. No kind or site may be
  a buyer, though a shipment to one may have a floor. A null is the same as leaving a field out.
- A kind's or a site's floor covers the shipments that leave from `starts_at` until just before any
  `ends_at`, whenever they were declared. A shipment leaves when the reports say that it does, so a
  backdated receipt or a ruling can move it into a floor's period, or out of it.
- A shipment's own floor comes first, then its sender's that cover it, then its sender's kind's that
  cover it. Among one target's, the latest start wins. The winner applies even if it's the lowest.
- A shipment's own floor lapses if that declaration is voided, and doesn't pass to a new one. It's
  still listed, and can still be withdrawn.
- Every report charges a shipment the larger of its declared loss and its floor. It's understated if
  its floor is the larger, even if it claims no certified fiber. That's no dispute.
- A second standing floor with the same target and start, or for the same shipment, gets 409. A
  withdrawn floor stays on record, and is treated as never having applied.
- The 400 for a floor names `kind` if there isn't exactly one target, whatever else is wrong. Any 400
  comes before a 409.
- A site sees the whole of each floor for its kind, itself or a shipment that it declared, including
  the reason.
- The floors' impact compares today's books with the same books with no floors.
- A delivery is a standing shipment from a sewing factory to a buyer, received or not. They're listed
  by when they left, and then by their transfers' ids.
- A buyer never sees a delivery's floor, which is the loss that its supplier was charged.
- While a buyer has no standing receipt for a delivery, its row has only the transfer's id, the two
  sites and the reference. Such rows come last, by id, and `unsupported=true` leaves them out, since
  their place or their presence would give the figures away.
- A delivery of which the buyer declared fewer garments than were claimed is listed as unsupported,
  even if its factory had the fiber.
- A report's page is empty if every row after those given has gone. An impact's totals aren't rows,
  so they may change from one page to the next.
- Sites, accounts, certificates, transfers and floors are paged by id, with no 409. Each of their
  pages is right for its own moment, so a row that has been given may since have changed.
- A certificate's number has to be in ASCII, with a letter or a digit. Saved certificates whose
  numbers clash all count, and hold that number until all of them are withdrawn.
- References have to match exactly. No name, number or reference may have any kind of space at either
  end.
- A null character in a site's or an account's `name` gets a 400 with no `field`.
- A reference can't have a control character, a line or paragraph separator, or anything that Unicode
  lists as default-ignorable, which includes the joiners of Persian, Indic scripts and emoji.
- A saved reference that has one still counts, but neither side can declare with it again. To match
  such a shipment with its receipt, an auditor voids it, and its site declares it afresh.
- No time may be outside the years 0 to 9999 in UTC, and only a floor's may be more than five minutes
  ahead of the server's clock. A time that's finer than a microsecond gets 400, but zeros at the end
  don't make it so.
- Everyone who's signed in sees every site's name and kind.
- A site sees the other side's figures once it has declared its own, and never a supplier's loss.
- A receiver may learn how much of its own delivery was supported, though that follows from its
  supplier's balance and loss. Ids are counted across all sites, so their gaps show roughly how busy
  the others are. Rule 6 allows both.
- One certificate or declaration is at most 100,000 tonnes and 10 million garments.
- Of the three reports that run at once, sites get at most two. One that has waited a minute for its
  turn gets 503.
- On each copy of the server, an account may send 20,000 declarations a day, and a site may ask for
  120 reports an hour. Past that, the reply is 429. Auditors have no such limit.
