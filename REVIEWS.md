# Reviews

## January 9, 2027, at b220669
I found two small bugs. Apart from the gaps at the end, I found no way to sell from under a holder, answer old terms, or read another person's offer.

**What I tried.** I read the server and the page, and then ran these, none of which is committed:
- In scenes: new terms or a match while a dialog is open, two trustees editing the holders at once, typing that's left in a form or on a shared browser, a page that's open as its reader is demoted or taken off, a buyer who is also a holder, odd names and addresses, and outages of the relay and the server.
- On the built server, with Chromium: the longest listing, with 50 holders of 365 days; 530 offers and 10,000 entries on one property, whose page was drawn in about a second; 50 holders each passing twice, 25 calls at a time; `kill -9` and a restart; a mistyped TZ; and printing in dark mode.

### Bugs
**1. A reminder that goes late gives the wrong deadline, or tells a holder who has matched that they haven't.** Ann and then Bo and Cy have 14 days each, and Olga's offer is chosen on March 1 at 9:00. The relay is down on March 13 from 8:50 to 9:50.
- Input: at 9:20 Olga changes her price, so Ann has until March 27 at 9:20.
- Right answer: no reminder about the old turn, or one that says that it has ended. NOTES.md says that a late letter "that goes after its turn has ended says so, and gives no deadline", though only "It's your turn" does.
- What it did: at 9:58 Ann is sent "It's your turn", with March 27. A second later she's sent "Your turn ends soon", with "You have until Monday, March 15, 2027 at 9:00 AM". She could give up on a loan with 12 days left.
- If Ann matches at 9:20 instead, she's sent "A holder has matched the offer", and then "You haven't matched or passed yet. If you do neither, your turn will run out." If the round is called off and the relay is back on March 16, she's told that day that she has until March 15.

**2. The printed offers table has lost three of its four headings.** This is only cosmetic.
- Input: a trustee presses Print on a property that has an offer.
- Right answer: Buyer, Price, Closing and Decision, as on the screen.
- What it did: Chromium's print layout has only Decision, so nothing says that the date is the closing date.

### For the owner to decide
The rules allow each of these, and I saw each happen. The first two aren't mentioned in README.md or NOTES.md.
1. **A trustee can stop every admin from removing her.** Una, a plain trustee, lists "Shed" with both admins as its holders. Each is then refused when they demote or disable her ("You have a stake in Shed"), and neither can edit Shed, even once it's off the market. She can name them on the manse too, which hides its offers from them. It takes a new ADMIN_EMAIL, or another trustee who takes them off. Should a trustee be able to give an admin a stake?
2. **A second listing gets round a match and the 14-day wait.** Ann has matched on The Old Manse. One trustee lists it again, with the same name and address and no holders, and sells that to Olga at once. Ann gets no letter. Should a repeated address be refused, or warned of?
3. **A holder's days run while the server is down.** It was down from a minute after Ann's letter until her 14 days were up, and the record then said "Ann ran out of time."
4. **A match can be followed by a round of one day each.** One trustee calls off Ann's match, cuts the days from 7 to 1, and chooses again, with no wait. She's sent "It's your turn", and two days later the manse is Olga's.
5. **The buyer can be put ahead of a holder who matched.** Cy, who has no account, is first, and Ann matches. One trustee calls that off, gives Cy's place to Olga, and sells to her, with no wait.
6. **A match on paper can be lost without its holder hearing.** While Edith's is being checked, Olga voids it by adding $1. Or one trustee strikes it out when she has a day left, and three days later the others read only "Edith ran out of time."
7. **A wait can end before its letter goes.** Ann and Bo were taken off while the relay was down, and 14 days later the manse was sold.
8. **A stranger can lock a holder out.** After 900 wrong passwords from 25 addresses, the holder's right one was refused from a new address.
9. **A trustee can be the buyer.** One who had read Olga's offer was demoted, and outbid her by $1. An offer from what could be a trustee's second account was chosen, and was finalized even after that account had been disabled.
10. **A holder can match a closing date that has gone by.** After a letter that was ten days late, Bo matched and bought on March 19, "closing March 16".

Question 18 in NOTES.md is still open. New terms do void a pass ahead, as it says, and I think that's the safer answer.

## January 9, 2027, at 24e95ff: a second look
The code hasn't changed since the review above, so its bugs and gaps stand, and I looked elsewhere. I found three more bugs. None of them lets a sale skip a holder's turn, but the first could talk a holder out of theirs.

**What I tried.** None of this is committed, and all of it was right apart from what's listed below.
- On the built server, with a relay of my own: upgrading data from five earlier versions, with rounds at each stage, and from three of them with letters still queued; up to 50 refused addresses beside a good one; 22 odd email addresses, each of which was either refused or could join as its holder; two admins demoting each other at once, 100 times; a stranger asking for a holder's codes; invitations that meet an account; and missing or mistyped mail settings.
- In scenes and in Chromium: the order of letters after an outage, a notice that's left open, changing a holder between email and paper, reloading half-filled forms, a clock that's set back, a reader in another time zone, a phone's width, and right-to-left names.
- I couldn't try README.md's `stet deploy docker` or out/backup, since the tools for those aren't installed here.

### Bugs
**1. A letter that's held up arrives after a newer one, and tells a holder in their turn that there's nothing to answer.** Ann and then Bo have 7 days each. Olga's offer is chosen on March 1 at 9:00, and Pia has one too.
- Input: the relay is down from 9:02 to 9:13. Olga withdraws at 9:02, and Pia's offer is chosen at 9:12.
- Right answer: Ann's last letter is "It's your turn", or else the late one shows that it's about an earlier round. Her days run because she was sent word of her turn (rule 15), so the app shouldn't then tell her that it's off.
- What it did: at 9:13 she's sent "It's your turn", and at 9:19 "The offer was withdrawn", which says "There's nothing to answer for now." It's dated 9:19, and doesn't say which offer. Her days keep running, and she hears nothing more until the reminder on March 6.
- It needs no outage. On the built server, the relay answered 451 just once, to the letter about the withdrawal, and that came four minutes after "It's your turn".
- Other letters swap in the same way. "The round was called off" came after the next round's "It's your turn". Ann, who was taken off and put back, was last told "You no longer have first refusal". Cy, who was named and taken off, was last told "You have first refusal".

**2. A void notice stays on the screen, and prints as if it were good.** The holders are Ann, and then Edith on paper. Ann has passed on $380,000, and a trustee has Edith's notice open.
- Input: Olga changes her price to $300,000, so it's Ann's turn again. The trustee presses Print.
- Right answer: the notice goes, as it does on a reload. NOTES.md says that new terms void it, and that it can be printed "for as long as the turn lasts".
- What it did: the notice stayed, with $380,000, its old reference and its Print button, and was still there two hours later. A small message at the bottom says "It isn't the turn of a holder on paper", but not that the notice is void, and that message isn't printed. So Edith could be handed, and sign, a slip that can't be entered.
- The notice also stays after a withdrawal, after calling off, and once her turn has ended. It's only replaced when another paper turn begins, which is at once if she's the first holder and the terms change.

**3. A buyer's name can turn the trustees' record backward.** This is small, since it takes a buyer who means to, and only affects the entries that name them.
- Input: someone joins as "Eve" followed by U+202E, an invisible character that reverses text, and offers $100,009.
- Right answer: the name is refused, or the entry reads "Eve (e@example.com) offered $100,009, closing December 30, 2027."
- What it did: Chromium shows "Evegnisolc ,900,001$ dereffo (moc.elpmaxe@e) .7202 ,03 rebmeceD". Nobody can change that name or that entry. An ordinary Hebrew name was shown properly.

### For the owner to decide
The rules allow each of these, and I saw each happen. The first review doesn't list them. README.md or NOTES.md mentions all but the last.
1. **A buyer can be sold less than they offered for.** Olga offered $380,000 for "The Old Manse and its field", which had no holders. One trustee changed it to "The field isn't included", chose her offer and finalized it. She wasn't mailed about the change, and her record doesn't have it. Should a change to what's being sold be put to the buyers?
2. **A trustee can stop a buyer from withdrawing.** Una, a plain trustee, disabled Pia, whose withdrawal was then refused, and sold the property to her. Nothing in the record says that she was disabled.
3. **A holder with no account can be passed for.** A trustee gave Cy's place another address and kept his name, with no wait. That account passed, and the manse was sold. Ann's record says "Cy passed", and shows the same holders before and after the change. Only the trustees' record has the addresses, and Cy is only told that he was taken off.
4. **One admin can pass for a paper holder.** He made his second account a trustee, entered and confirmed Edith's notice and her pass, sold the manse, and demoted that account. Una was mailed at each entry, but it was all over in seconds. Role changes aren't in the record.
5. **The chosen buyer can set any price for the holders.** Olga cut hers to $1, and Ann matched it at once. The trustees then have to call off a match, or sell for $1.
6. **A slip in the holders' form stops a sale for 14 days.** Ann was taken off and put straight back, and no offer could then be chosen, since Bo had been first for a moment.
7. **Strangers can bury the trustees in mail.** 3,000 accounts added 60,000 entries to one record, and sent the trustee as many letters. His page then took about 5 seconds to draw. Ann could still match, and he could still finalize.
8. **Someone who was invited as a trustee, and never accepted, gets the trustees' letters.** Three days after the invitation had expired, that address was still told "An offer has changed". If it was mistyped, a stranger hears how the sales are going until the invitation is deleted.
