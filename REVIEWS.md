# Reviews

## January 9, 2027, at b220669
I found two small bugs. Apart from the gaps at the end, I found no way to sell from under a holder, answer old terms, or read another person's offer.

**What I tried.** I read the server and the page, and then ran these, none of which is committed:
- In scenes: new terms or a match while a dialog is open, two trustees editing the holders at once, typing that's left in a form or on a shared browser, a page that's open as its reader is demoted or taken off, a buyer who is also a holder, odd names and addresses, and outages of the relay and the server.
- On the built server, with Chromium: the longest listing, with 50 holders of 365 days; 530 offers and 10,000 entries on one property, whose page was drawn in about a second; 50 holders each passing twice, 25 calls at a time; `kill -9` and a restart; a mistyped TZ; and printing in dark mode.

### Bugs
**1. A reminder that goes late gives the wrong deadline, or tells a holder who has matched that they haven't.** Ann and then Bo and Cy have 14 days each, and Olga's offer is chosen on March 1 at 9:00. The relay is down on March 13 from 8:50 to 9:50.
- Input: at 9:20 Olga changes her price, so Ann has until March 27 at 9:20.
- Right answer: no reminder about the old turn, or one that says that it has ended. NOTES.md says that a late letter "that goes after its turn has ended says so, and gives no deadline", though only "It's your turn" does.
- What it did: at 9:58 Ann is sent "It's your turn", with March 27. A second later she's sent "Your turn ends soon", with "You have until Monday, March 15, 2027 at 9:00 AM". She could give up on a loan with 12 days left.
- If Ann matches at 9:20 instead, she's sent "A holder has matched the offer", and then "You haven't matched or passed yet. If you do neither, your turn will run out." If the round is called off and the relay is back on March 16, she's told that day that she has until March 15.

**2. The printed offers table has lost three of its four headings.** This is only cosmetic.
- Input: a trustee presses Print on a property that has an offer.
- Right answer: Buyer, Price, Closing and Decision, as on the screen.
- What it did: Chromium's print layout has only Decision, so nothing says that the date is the closing date.

### For the owner to decide
The rules allow each of these, and I saw each happen. The first two aren't mentioned in README.md or NOTES.md.
1. **A trustee can stop every admin from removing her.** Una, a plain trustee, lists "Shed" with both admins as its holders. Each is then refused when they demote or disable her ("You have a stake in Shed"), and neither can edit Shed, even once it's off the market. She can name them on the manse too, which hides its offers from them. It takes a new ADMIN_EMAIL, or another trustee who takes them off. Should a trustee be able to give an admin a stake?
2. **A second listing gets round a match and the 14-day wait.** Ann has matched on The Old Manse. One trustee lists it again, with the same name and address and no holders, and sells that to Olga at once. Ann gets no letter. Should a repeated address be refused, or warned of?
3. **A holder's days run while the server is down.** It was down from a minute after Ann's letter until her 14 days were up, and the record then said "Ann ran out of time."
4. **A match can be followed by a round of one day each.** One trustee calls off Ann's match, cuts the days from 7 to 1, and chooses again, with no wait. She's sent "It's your turn", and two days later the manse is Olga's.
5. **The buyer can be put ahead of a holder who matched.** Cy, who has no account, is first, and Ann matches. One trustee calls that off, gives Cy's place to Olga, and sells to her, with no wait.
6. **A match on paper can be lost without its holder hearing.** While Edith's is being checked, Olga voids it by adding $1. Or one trustee strikes it out when she has a day left, and three days later the others read only "Edith ran out of time."
7. **A wait can end before its letter goes.** Ann and Bo were taken off while the relay was down, and 14 days later the manse was sold.
8. **A stranger can lock a holder out.** After 900 wrong passwords from 25 addresses, the holder's right one was refused from a new address.
9. **A trustee can be the buyer.** One who had read Olga's offer was demoted, and outbid her by $1. An offer from what could be a trustee's second account was chosen, and was finalized even after that account had been disabled.
10. **A holder can match a closing date that has gone by.** After a letter that was ten days late, Bo matched and bought on March 19, "closing March 16".

Question 18 in NOTES.md is still open. New terms do void a pass ahead, as it says, and I think that's the safer answer.
