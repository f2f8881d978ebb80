# Notes

The rules that must always hold come first, and then the others that neither SPEC.md nor README.md gives. README.md explains the words, and says who may see and do what.

## Rules that must always hold
**Selling**

1. An outside offer is never finalized until every holder has passed or run out of time, on the very price and closing date that are being accepted.
2. Changing the chosen offer's price or closing date restarts the turns from the first holder, and a match or a pass that was made against old terms is refused.
3. Once a holder has matched, that round can only end in a sale to them, or be called off by the trustees.
4. What's sold is the property that was described. An offer is only chosen while the listing's wording is as it was when its buyer last made it, set new terms or confirmed it, and only the buyer can confirm. The wording then can't change while that offer is chosen, even once it's matched or cleared. An offer from before buyers had to confirm counts as made on the wording that the listing had at that upgrade.
5. A property is sold only once, and nothing about it changes afterward.
6. No listing is given the address of another that's unsold, whatever its capitals and spacing. Listings that shared an address before this rule keep it.

**Turns**

7. Holders take their turns one at a time, in the order that was promised. The holders, their order and their days can't change during a round.
8. Nobody can match, pass or pass ahead for a holder who was named by email, and an answer can't be changed.
9. Nobody runs out of time unless they were told of that turn, by letter or by being served, and have had all their days since, less an hour at most. The one exception is a turn that was under way when this rule was released, which keeps its deadline.
10. Nobody answers once their days are up. A paper answer is in time if it was entered in time, and its holder can't run out while it's being checked.
11. Passing ahead takes nothing from any other holder, who still has all their days and can still match.
12. Nothing on paper starts a holder's days or counts as their answer until two different trustees with no stake have vouched for it, for that very turn.
13. No offer is chosen within 14 days of a holder with an account losing their place, by being taken off or moved to a later one. Each loss has its own wait, which only ends early when they have that place back, or an earlier one. A paper holder who has been served on a property counts there as having an account. A removal or a move that started no wait under an earlier release doesn't count, and a wait from before moves counted ends when its holder is named in any place.

**People**

14. Only a buyer sets the terms of their offer, and nobody who can set terms on that property is shown another's.
15. Only trustees list a property, choose an offer or finalize a sale.
16. A trustee with a stake in a property can't act as its trustee, or learn more of it than any other holder or outsider. Until it's sold, they can't disable, enable or invite anyone, or change any role, though they can delete an invitation that hasn't been accepted.
17. A holder who was named by email always has a way to sign in. Their account can't be disabled or left as an invitation, and nobody in that state can be named. That lasts until the property is sold, even while it's off the market. README.md says what a flood of wrong passwords can do.

**The record and the mail**

18. The record has each step of a sale as it happened, and is only ever added to.
19. One person's letters about a property go in the order in which they were written, with what happened before what follows from it. One that's held up delays nobody else's, nor their own about another property.

## Listings and holders
- One trustee acts for all, except on paper. The app holds no vote.
- A property may have no holders, and its chosen offer can then be finalized at once. It has at most 50, with 1 to 365 days each. A day is 24 hours.
- A holder has an email address, or a postal address of up to 200 characters, and never both. A paper holder is known by name and postal address together, whatever their capitals and spacing.
- Listings' addresses are compared without their spaces or any character that can't be seen, so "12A" is "12 a". A listing that's off the market keeps its address, and the refusal names it.
- Between rounds, a property can be taken off the market. Its offers can then only be withdrawn or declined, so a buyer can't confirm until it's back. Their page says so, and nobody is mailed when it is.
- An edit that's refused saves none of its changes.
- Giving a place another address takes its holder off, and so does changing a paper holder's name. New days start no wait, and nor does a new name beside an email address.
- The form warns of a wait before it's saved. The holder's letter says when theirs ends, and the trustees' page and the refusal say when the last one does. While a paper holder's wait lasts, the trustees' page says to write to them.

## Offers
- Prices are in whole dollars, up to a billion. The asking price is only a guide.
- A buyer has one offer on a property at a time, and can set new terms on it ten times in a day. Their message to the trustees isn't a term, so changing it restarts nothing and voids nothing.
- A buyer who is later named as a holder can confirm or withdraw their offer, but can't change its terms or make another.
- A disabled buyer's offer can be chosen and finalized, and they can't sign in to withdraw it.
- One offer is chosen at a time, and the others stay open. New ones can be made meanwhile.
- Choosing is refused if the offer, the holders or their days have changed since the trustee saw them.
- The earliest closing date is the day after the last turn could end, with 3 more days for each paper holder. That applies whenever an offer is made, changed or chosen.
- Confirming mails nobody, and isn't one of the ten sets of terms. It does nothing if the offer needs none, as when the wording has been changed back.
- A confirmation, new terms or a first offer is refused if its page showed an earlier wording. If the wording changes while a buyer has the button in front of them, their next press is stopped once.

## Rounds
- New terms on the chosen offer restart the turns at once, without the trustees' agreement.
- The trustees give a reason for calling off a round, which the holders and the buyer are shown. Choosing again starts from the first holder, since a match never counts as a pass.
- For a holder by email, only the turn's own "It's your turn" letter starts their days. If the relay takes it within an hour of the turn's beginning, the days count from the beginning. If it's later they count from then, and the record says when.
- Until that letter goes, the holder can match or pass, and isn't reminded. After the hour, the page says that their days haven't begun, and shows the trustees the address.
- A turn that runs out while the server is down ends when it's back, and the next holder's turn begins then.
- A late letter or a struck-out answer can take the turns past the closing date. An outside offer can only be finalized until that date ends, in the church's time zone, but a holder can match and buy later.
- The date that's shown for the end of the turns takes it that no more letters will be late, and leaves out the days of those who will pass. None is shown while a paper holder has still to be served, or an answer is being checked.

## Passing ahead
- A holder by email can pass ahead during any earlier turn, even one whose days haven't begun. They're asked to confirm, and their row then says "Will pass". A paper holder waits for their turn.
- When their turn comes, it ends at once as a pass, and the next begins. If an earlier holder matches, it never comes. They get no "It's your turn" letter or reminder, and passing ahead mails nobody.
- The record has an entry when they pass ahead, and an ordinary pass when their turn comes. A pass ahead that arrives after their turn has begun is an ordinary pass.
- New terms void the pass, even if they're then changed back.

## On paper
- With a paper holder, choosing an offer needs two trustees who have no stake and can sign in, so not one who is disabled or only invited. If one leaves later, the turn waits until there's another.
- The trustees can print a notice for as long as its turn lasts. It names no buyer or other holder, and has blank lines where a trustee writes its date and who should get the slip.
- Once that turn is over, an open page drops the notice and says that it no longer stands. If another paper turn begins, the page shows that one's notice, under a warning that isn't printed.
- Each notice has a reference, such as 7F3A-09C2. It's typed from the slip to enter an answer, in either case, and with or without its hyphen.
- The page says that a holder's days haven't begun until their notice is confirmed. While their answer awaits confirmation, the turn has no deadline and nobody is reminded. The next turn begins at the confirmation.
- Any trustee can strike out an entry with a reason, including the one who made it.
- An entry still counts if its trustee has since lost that role. But if they've since made an offer on the property, it can only be struck out.

## The record
- The trustees' record gives the address beside the name of each trustee and buyer, and of each holder where they're named. Nobody else's has addresses.
- Holders read each change to the holders or the wording, and someone who is taken off can no longer read their record. Holders and the buyer read a confirmed step as being on paper.
- Pages show times in the reader's time zone.

## Letters
- A holder by email is mailed when they're named or taken off, when a move starts a wait, when their turn begins or runs out, and when a round restarts, is called off, is withdrawn or ends in a sale. Nobody is mailed about fewer days or an earlier place.
- Each buyer with an open offer is mailed at each change of wording, even one back, without the wording itself. The letters from an edit that renames a listing have its old name.
- The trustees are mailed about each offer, and when a paper turn begins. The other trustees are mailed about each entry on paper, and nobody about a striking out.
- A reminder goes to a holder by email, or to the trustees for one on paper, counting any days that were added. If the deadline moves, they're reminded again. One whose turn has ended or has another deadline is dropped, and nothing is sent in its place.
- A letter that the relay refuses or can't take is tried again until 30 days after it was written, or until the end of the turn that it tells of if that's later.
- A late letter's deadline is worked out as it's handed to the relay, so the real one may be later than it says, and never earlier. One that goes after its turn has ended says so, and gives no deadline.
- Mail never has a price, a buyer's name, a postal address or a notice's reference.
