# Notes

## Open questions about the spec
- **What does a disagreement cost the sender?** The spec says that only the smaller quantity counts.
  That's taken to be about what supports later claims: the receiver is credited with the smaller
  one. The sender still has to account for all that it shipped as certified until an auditor
  decides, or it could sell the disputed fiber a second time.
- **Where does certified fiber come from?** The spec doesn't say. Here an auditor records a
  certificate, which puts a number of grams at one site at one time. Sites can't do that.
- **Whose garments lose their support?** Fiber isn't traced by lot. A site has one balance, and its
  shipments draw on it in the order that they left. So a withdrawal takes support from the
  shipments that then find the balance short, which may not be those that held that very cotton.

## Rules that must always hold
1. A shipment is never supported by fiber that arrived after it left.
2. Blending and processing never increase the grams of certified fiber, and no gram supports two
   shipments from a site.
3. When a sender and a receiver disagree, only the smaller quantity counts until an auditor decides.
4. A withdrawn certificate supports nothing, however far down the chain its fiber went.
5. A site that had enough fiber is never reported as short, and one that didn't always is.
6. A site declares only for itself, and sees only its own business. Only auditors decide.
7. What was declared or decided is never rewritten, lost or counted twice.
