# Notes

## Open questions
The owner has settled questions 1 to 18, and their answers are among the rules below. This one is new, and has the answer that the app gives today.

19. **Should a buyer be able to confirm while the property is off the market?** They can't, since its offers can then "only be withdrawn or declined". So if a trustee takes it off, edits it and puts it back later, the buyers are mailed at the edit, and their page says to confirm once it's back. Nobody is mailed when it is.

## Who may see and do what
Anyone can join, by a code that's mailed to them, and then see the listings. Each person has one part in each property.

| Part | Who | Sees | Does |
|-|-|-|-|
| Trustee | An account with the role trustee or admin | Every offer, every holder and their address, and the whole record | Lists and edits properties, chooses or declines offers, calls off a round, and finalizes a sale. Prints a paper holder's notice, and enters, confirms or strikes out what's on paper |
| Holder | Whoever has an email address that the trustees named | The holders' names, the chosen terms and the turns. Not who the buyer is, or any other offer | Matches or passes in their own turn, or passes ahead of it |
| Outsider | Anyone else | Their own offer. If it's chosen, how far the turns have got, without the holders' names | Makes, changes, confirms or withdraws their own offer |

A trustee who is a holder of a property, or has ever made an offer on it, is only a holder or an outsider there. Admins also give out roles.

A *paper holder* was named with a postal address in place of an email address. They don't sign in, and two trustees vouch for their notice and their answer.

## Rules that must always hold
A *round* is one run of turns on one set of terms.

1. An outside offer is never finalized until every holder has passed or run out of time, on the very price and closing date that are being accepted.
2. Holders take their turns one at a time, in the order that was promised.
3. Nobody can match or pass for a holder who was named by email, and an answer can't be changed.
4. Nobody runs out of time before they've had all their days, and nobody answers after that. A paper answer is in time if it was entered in time.
5. Changing the chosen offer's price or closing date restarts the turns from the first holder.
6. A match or a pass that was made against old terms is refused.
7. Once a holder has matched, that round can only end in a sale to them, or be called off by the trustees.
8. The holders, their order and their days can't change during a round.
9. A property is sold only once, and nothing about it changes afterward.
10. Only a buyer sets the terms of their offer, and nobody who can set terms on that property is shown another's.
11. Only trustees list a property, choose an offer or finalize a sale.
12. The record has each step of a sale as it happened, and is only ever added to.
13. A holder who was named by email always has a way to sign in. Their account can't be disabled or left as an invitation, and nobody in that state can be named. That lasts until the property is sold, even while it's off the market. README.md says what a flood of wrong passwords can do.
14. A trustee with a stake in a property can't act as its trustee, learn more of it than any other holder or outsider, change anyone's role, or disable anyone who is in its sale.
15. Nobody runs out of time unless they were sent word of that turn, and have had their days since, less an hour at most. A paper holder has to have been served, and can't run out while their answer is being checked. The one exception is a turn that was under way when this rule was released, which keeps its deadline.
16. What's sold is the property that the holders were asked about. Its name, kind, address and description can't change while an offer is chosen, even once that's matched or cleared.
17. No offer is chosen within 14 days of a holder with an account losing their place, unless they have it back, or an earlier one. They lose it by being taken off or moved to a later one. A paper holder who has been served on a property counts there as having an account. A removal or a move from before it started a wait doesn't count.
18. Nothing on paper starts a holder's days or counts as their answer until two different trustees with no stake have vouched for it, for that very turn.
19. Only the holder can pass ahead for themselves.
20. Passing ahead takes nothing from any other holder, who still has all their days and can still match.
21. No listing is given the address of another that's unsold, whatever its capitals and spacing. Listings that shared an address before this rule keep it.
22. One person's letters about a property go in the order in which they were written. One that's held up delays nobody else's, nor their own about another property.
23. An offer is only chosen while the listing's name, kind, address and description read as they did when its buyer last made it, set new terms or confirmed it. Only the buyer can confirm. An offer from before this rule counts as made on the wording that the listing had when the rule was released.

## Other rules
- One trustee acts for all, except on paper. The app records who acted, and holds no vote.
- People are known only by their address, so a stake doesn't extend to a second account. Buyers need no approval.
- Until that property is sold, a trustee with a stake can't disable, enable or invite anyone, or change a role, even to plain member. They can still delete an invitation that hasn't been accepted. If every admin has a stake, whoever runs the server adds another, with a new ADMIN_EMAIL.
- A day is 24 hours. Pages show times in the reader's time zone, and letters and refusals give them in the church's.
- For a holder who was named by email, a turn can't run out until the relay has taken its own "It's your turn" letter, and no other letter counts. If that's within an hour of the turn's beginning, the days count from the beginning. If it's later they count from then, and the record says when.
- Until that letter goes, the holder can match or pass, and isn't reminded. After the hour, the page says that their days haven't begun. Only trustees are shown the address, and they can wait or call off the round.
- A late letter's deadline is worked out as it's handed to the relay. So if the relay is slow to take it, the real deadline is later than the letter says, and never earlier. One that goes after its turn has ended says so, and gives no deadline.
- A late letter moves no closing date, so the turns may end after it. The date that's shown for the end of the turns takes it that no more letters will be late. None is shown while a paper holder has still to be served, or an answer is being checked.
- A turn that runs out while the server is down ends when it's back, and the next holder's turn begins then.
- A property may have no holders, and its chosen offer can then be finalized at once. It has at most 50, with 1 to 365 days each.
- A holder has an email address, or a postal address of up to 200 characters, and never both. A paper holder is known by name and postal address together, whatever their capitals and spacing. Nobody can be named twice.
- A trustee can't name themselves as a holder. Neither a trustee nor a holder can make an outside offer on that property.
- A change to the holders goes in the record. Nobody is mailed about fewer days or an earlier place, and someone who is taken off can no longer read the holders' record.
- A buyer who is later named as a holder keeps their offer and can withdraw it, but can't change its terms or make another. A former holder or trustee may offer.
- Prices are in whole dollars, up to a billion. The asking price is only a guide.
- A buyer has one offer on a property at a time, and can set new terms on it ten times in a day. There's no cap across accounts, and the trustees are mailed about each offer. Their message to the trustees isn't a term, so changing it restarts nothing.
- One offer is chosen at a time. The others stay open, and new ones can be made.
- New terms on the chosen offer restart the turns at once, without the trustees' agreement. Once a holder has matched, the buyer can't change them.
- If a match falls through, the trustees call off the round and give a reason, which the holders and the buyer are shown. Choosing again starts from the first holder, since a match never counts as a pass.
- Choosing is refused if the offer, the holders or their days have changed since the trustee saw them.
- Each move to a later place and each removal has its own wait, which ends early only when that holder is back in the place that they lost, or an earlier one. A wait from before moves counted ends when they're named in any place.
- A place is a number, so putting someone new ahead of a holder who keeps their number starts no wait for that holder. Undoing a removal does start one for those who had moved up.
- Giving a place another address takes its holder off, and so does changing a paper holder's name. A holder with no account at that moment starts no wait, and nor does a change of days, or of the name beside an email address. During a wait, offers can still be made, changed, withdrawn and declined.
- The form warns of a wait before it's saved. The holder's letter says when theirs ends, and the trustees' page and the refusal say when the last one does. While a paper holder's wait lasts, the trustees' page says to write to them. A wait counts from the change, and not from its letter.
- Disabling a buyer's account leaves their offer open. It can still be chosen and finalized, and they can't sign in to withdraw it.
- Withdrawing the chosen offer ends its round, unless a holder has matched it.
- The earliest closing date is the day after the last turn could end, with 3 more days for each paper holder. That applies whenever an offer is made, changed or chosen.
- An outside offer can be finalized until its closing date ends, in the church's time zone. A match can be finalized later too.
- Addresses are compared without their spaces or any character that can't be seen, so "12A" is "12 a". A listing that's off the market keeps its address, and the refusal names it.
- Between rounds, a property can be taken off the market. Its offers are kept, and can only be withdrawn or declined.
- Between rounds, a change to a listing's name, kind, address or description goes in the record with the old and new wording, for trustees, holders and those whose offers are then open to read. Those buyers are mailed at each change, even one back, under the listing's old name and without the wording. Their offers stay open. A new asking price isn't recorded, and a refused edit saves nothing.
- Confirming an offer keeps its terms, goes in the buyer's and the trustees' record, and mails nobody. It doesn't count toward the ten sets of terms, and does nothing if the offer needs none. A buyer who is now a holder can confirm too, but nobody can while the property is off the market (question 19).
- A new message to the trustees confirms nothing. If the wording is changed back, an offer that was for that wording needs no confirming.
- A confirmation, new terms or a first offer is refused if its page showed an earlier wording. If the wording changes while a buyer has the button in front of them, their next press is stopped once.
- A holder with an email address is mailed when they're named or taken off, when a move starts a wait, when their turn begins or runs out, and when a round restarts, is called off, is withdrawn or ends in a sale. They're reminded two days before their deadline, or halfway through a turn of under four days.
- The trustees' record gives the address beside the name of each trustee and buyer, and of each holder where they're named. Nobody else's has addresses.
- Mail never has a price, a buyer's name, a postal address or a notice's reference.
- A letter that the relay refuses or can't take is tried again until 30 days after it was written, or until the end of the turn that it tells of if that's later. Those behind it wait until it has gone or been given up, even "It's your turn".
- A reminder, to a holder or to the trustees, only goes while its turn is under way and still has that deadline. Otherwise it's dropped, and nothing is sent in its place.
- When one step sends someone two letters, what happened comes before what follows from it. So "The terms have changed" comes before "It's your turn".

## Passing ahead
- While an earlier holder's turn is under way, even one whose days haven't begun, a holder who was named by email can pass ahead. They're asked to confirm, and can't then match or pass again in that round. Nobody can match ahead, and a paper holder waits for their turn.
- The pass lasts for its round. New terms, a withdrawal or calling off voids it, even if the terms are then changed back, and a new message from the buyer doesn't.
- When their turn comes, it ends at once as a pass, with no "It's your turn" letter or reminder, and the next turn begins. If an earlier holder matches, it never comes.
- Until then their row says "Will pass", and the date that's shown for the end of the turns leaves out their days. The earliest closing date still counts them.
- The record has an entry when they pass ahead, and an ordinary pass when their turn comes. Passing ahead sends no mail.
- A pass ahead that arrives after their turn has begun is an ordinary pass.

## On paper
- With a paper holder, choosing an offer needs two trustees who have no stake and can sign in. Someone who is disabled or only invited doesn't count. If one leaves later, the turn waits until there's another.
- When a paper holder's turn begins the trustees are mailed, and can print its notice for as long as the turn lasts. It names no buyer or other holder, and has blank lines where a trustee writes its date and who should get the slip.
- Once that turn is over, an open page drops the notice and says that it no longer stands. If another paper turn begins, the page shows that one's notice, under a warning that isn't printed.
- Each notice has a reference, such as 7F3A-09C2, that no other turn has had. Only trustees are shown it, and it can be typed in either case, with or without its hyphen.
- One trustee enters that the notice was handed over or posted, and another confirms. The days count from the confirmation, with 3 more if it was posted. Until then the page says that they haven't begun.
- After that, and before the deadline, a trustee can enter the signed answer with the slip's reference. It becomes the holder's answer when another trustee confirms it, even past the deadline, and the next turn begins then.
- Meanwhile the turn has no deadline and nobody is reminded. Holders and the buyer see only that an answer is being checked. The buyer can still change their terms or withdraw.
- One entry awaits confirmation at a time, and the other trustees are mailed about it. Any trustee can strike it out with a reason, including the one who made it. Nobody is mailed about that.
- An entry still counts if its trustee has since lost that role. But if they've since made an offer on the property, it can only be struck out.
- Striking out an answer leaves the holder at least 3 days from then. Like a late letter, that moves no closing date.
- The reminder goes to the trustees, two days before the deadline or halfway through a turn of under four days, counting any days that were added. If the deadline moves, they're reminded again.
- New terms, a withdrawal or calling off voids the notice and any unconfirmed entry.
- The trustees' record has each entry, confirmation and striking out, and who did it. Holders and the buyer read only the confirmed steps, marked as on paper.
