# Notes

## Open questions
The brief doesn't settle these. Each has the answer that the app gives today.

1. **Can the buyer change their terms after a holder has matched?** No. Otherwise one more dollar would defeat any match. A match that *arrives* after a change is refused.
2. **What if a match falls through?** The trustees call off the round and give a reason, which the holders and the buyer are shown. Choosing an offer again starts from the first holder, since a match never counts as a pass.
3. **Must the trustees agree to a change in the chosen offer before the turns restart?** No, they restart at once. Nothing is sold until a trustee finalizes it, and they can call off a round whose new terms they don't want.
4. **What if the closing date would come before the turns are over?** The offer can't be made, changed or chosen, since the last holder would be asked to match a date that had passed.
5. **May the trustees change who was promised first refusal?** Only between rounds, and taking off a holder who has an account starts a wait (rule 17). The change goes in the record. Anyone who is taken off is told, and can then no longer read the record. Nobody is told of a new order or fewer days.
6. **Does one trustee act for all?** Yes. The app records who acted, and doesn't hold a vote.
7. **May a trustee with a stake in a property still manage accounts?** Until it's sold, they can only delete an invitation that hasn't been accepted. They can't disable or invite anyone, since a refusal for some people and not for others would show who the holders are. Nor can they enable an account or change anyone's role, even to plain member, since they could then decide the sale through another account, or stall it. If every admin has a stake, whoever runs the server adds another, with a new ADMIN_EMAIL.
8. **What if a buyer is later named as a holder?** Their offer stands, and they can withdraw it. They can't change its terms or make another, since as a holder they see the chosen terms, even a rival's. It doesn't work the other way: someone who is taken off the holders, or is no longer a trustee, may offer, knowing what they saw. Should they be barred?
9. **May the listing change during a round?** Only its asking price (rule 16).
10. **Does a turn run while its holder can't be told of it?** No, its days wait for its letter (rule 15).
11. **Can a trustee offer from a second account?** Yes, since the app only knows people by their address, and anyone can join. They could then choose and finalize their own offer. Should a sale need a second trustee, or buyers need approval?
12. **Is there a limit on offers from strangers?** Only for each account. Someone who makes 600 accounts, as one network may each hour, can add about 12,000 entries to a property's record in a day, and send each trustee as many letters. That could use up the relay's allowance and delay a holder's letter. Should offers be capped, or the trustees' mail be gathered into one letter a day?

## Who may see and do what
Anyone can join, by a code that's mailed to them, and then see the listings. Each person has one part in each property.

| Part | Who | Sees | Does |
|-|-|-|-|
| Trustee | An account with the role trustee or admin | Every offer, every holder and their address, and the whole record | Lists and edits properties, chooses or declines offers, calls off a round, and finalizes a sale |
| Holder | Whoever has an email address that the trustees named | The holders' names, the chosen terms and the turns. Not who the buyer is, or any other offer | Matches or passes, in their own turn |
| Outsider | Anyone else | Their own offer. If it's chosen, how far the turns have got, without the holders' names | Makes, changes or withdraws their own offer |

A trustee who is a holder of a property, or has ever made an offer on it, is only a holder or an outsider there. Admins also give out roles.

## Rules that must always hold
A *round* is one run of turns on one set of terms.

1. An outside offer is never finalized until every holder has passed or run out of time, on the very price and closing date that are being accepted.
2. Holders take their turns one at a time, in the order that was promised.
3. Nobody can match or pass for a holder, and an answer can't be changed.
4. Nobody runs out of time before they've had all their days, and nobody answers after that.
5. Changing the chosen offer's price or closing date restarts the turns from the first holder.
6. A match or a pass that was made against old terms is refused.
7. Once a holder has matched, that round can only end in a sale to them, or be called off by the trustees.
8. The holders, their order and their days can't change during a round.
9. A property is sold only once, and nothing about it changes afterward.
10. Only a buyer sets the terms of their offer, and nobody who can set terms on that property is shown another's.
11. Only trustees list a property, choose an offer or finalize a sale.
12. The record has each step of a sale as it happened, and is only ever added to.
13. A holder can always sign in. Their account can't be disabled or left as an invitation, and nobody in that state can be named. That lasts until the property is sold, even while it's off the market.
14. A trustee with a stake in a property can't act as its trustee, learn more of it than any other holder or outsider, change anyone's role, or disable anyone who is in its sale.
15. Nobody runs out of time unless they were sent word of that turn, and have had their days since, less an hour at most. The one exception is a turn that was under way when this rule was released, which keeps its deadline.
16. What's sold is the property that the holders were asked about. Its name, kind, address and description can't change while an offer is chosen, even once that's matched or cleared.
17. No offer is chosen within 14 days of taking off a holder who has an account, unless they've been put back. Giving their place another address takes them off. A removal from before this rule was released doesn't count.

## Other rules
- A day is 24 hours. Pages show times in the reader's time zone, and letters and refusals give them in the church's.
- A turn can't run out until the relay has taken its own "It's your turn" letter, and no other letter counts. If that's within an hour of the turn's beginning, the days count from the beginning. If it's later they count from then, and the record says when.
- Until that letter goes, the holder can match or pass, and isn't reminded. After the hour, the page says that their days haven't begun. Only trustees are shown the address, and they can wait or call off the round.
- A late letter's deadline is worked out as it's handed to the relay. So if the relay is slow to take it, the real deadline is later than the letter says, and never earlier. One that goes after its turn has ended says so, and gives no deadline.
- A late letter moves no closing date, so the turns may end after it. The date that's shown for the end of the turns takes it that no more letters will be late.
- A turn that runs out while the server is down ends when it's back, and the next holder's turn begins then.
- A holder can't pass ahead of their turn.
- A property may have no holders, and its chosen offer can then be finalized at once. It has at most 50, each with their own address and 1 to 365 days.
- A trustee can't name themselves as a holder. Neither a trustee nor a holder can make an outside offer on that property.
- Prices are in whole dollars, up to a billion. The asking price is only a guide.
- A buyer has one offer on a property at a time, and can set new terms on it ten times in a day. Their message to the trustees isn't a term, so changing it restarts nothing.
- One offer is chosen at a time. The others stay open, and new ones can be made.
- Choosing is refused if the offer, the holders or their days have changed since the trustee saw them.
- Each address that's taken off a property has its own wait, and naming it again ends that wait. An address with no account at that moment starts none, and nor does a change of order, days or name. Offers can still be made, changed, withdrawn and declined.
- The form warns of a wait before it's saved. The holder's letter says when theirs ends, and the trustees' page and the refusal say when the last one does.
- Disabling a buyer's account leaves their offer open. It can still be chosen and finalized, and they can't sign in to withdraw it.
- Withdrawing the chosen offer ends its round, unless a holder has matched it.
- The earliest closing date is the day after the last turn could end. That applies whenever an offer is made, changed or chosen.
- An outside offer can be finalized until its closing date ends, in the church's time zone. A match can be finalized later too.
- Between rounds, a property can be taken off the market. Its offers are kept, and can only be withdrawn or declined.
- Between rounds, a change to a listing's name, kind, address or description goes in the record with the old and new wording, for trustees and holders to read. Nobody is mailed, and open offers stand. A new asking price isn't recorded, and a refused edit saves nothing.
- A holder is mailed when they're named or taken off, when their turn begins or runs out, and when a round restarts, is called off, is withdrawn or ends in a sale. They're reminded two days before their deadline, or halfway through a turn of under four days.
- The trustees' record gives the address beside the name of each trustee and buyer, and of each holder where they're named. Nobody else's has addresses.
- Mail never has a price or a buyer's name.
- A letter that the relay refuses or can't take is tried again for 30 days, or until the end of the turn that it tells of if that's later.
