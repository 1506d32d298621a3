# Reviews

## 2027-01-08, at a07d01e
I found no bug.

### What I tried
- The built server against a model of my own: 40 random histories of 220 steps, among five accounts, with ten kills and restarts. They had strangers, removals, rejoining, hand-overs and every kind of change to bills, nights and payments. Every refusal, share, card, history and comparison agreed, and nobody was sent a hidden night or bill.
- Two people settling up while a share is marked as paid, two edits that are only valid apart, and a bill that changes while it's being closed.
- In the page: Back during a question or an edit, acting on a bill that a comparison led to, double clicks, slow and lost saves, and removing someone while a payment to them is typed.
- Odd amounts in three languages, odd names and months, other currencies and far time zones.
- The largest house. With 500 people and 60 closed bills, the slowest call that I timed took 0.3 s. A year's bill was drawn in 0.6 s for 31 people, and in 6 s for 500.

### For the owner to decide
Each of these follows NOTES.md, and I saw it happen. The worst is first.
1. **Someone who was removed can wipe out what they owe.** Ann records $200 from her to Bo, which is their only line, and Bo is removed. He cancels it, so their card goes. Ann is then refused recording it again, since they have no card. It's left only in her history, as canceled. Should she be able to record a payment with anyone in her history?
2. **Two people can be told opposite things about one bill.** Bo moves in on April 1, and paid January's $310. March is $124 and April is $150. On April, Ann is sent "up 25%" and Bo "down 50%", since he may not see March. Had he not paid January, he'd have no comparison, though the ticket gives him one. This is the open question in NOTES.md.
3. **A debt can be left with nobody to see it.** Di hasn't joined, and has $31 of a closed bill. Ann removes her, adds her again and closes another. Ann has two cards, "Di owes you $31.00" and "Di owes you $35.00", and neither says which was removed. Di's link is only for the second.
4. **The organizer can reach other people's payments and absences through a waiting place.** Bo records $40 to Di, who hasn't joined. The organizer uses Di's link from a second account, reads the note and cancels the payment. And if she removes Bo and adds him again, his ten nights away stop counting until he rejoins, which takes his share from $39.19 to $50.00. That share is marked.
5. **The question before closing can miss its warning.** January is open at $961, and February at $1,130. Ann presses "Close the bill" on February, and corrects January to $124 from another device. The screen behind says "up 909%", but the question has no warning, and the bill closes.
6. **A last bill gives away an empty house, and can be dear.** Bo's stay ends on February 1, and Ann is away all month. Her count of 0 nights tells him so. He pays $121.03 of the $150 if he was home that night, and $75.00 if he wasn't.
7. **One housemate can wear down another's room for payments.** Bo records 9,999 payments to Ann, and undoes each settlement that she makes. After 20, she can't record a payment or settle up in any house, for good.

Also, on a phone that's 360 pixels wide, figures such as "CHF 1,130.00" at the top of a bill run into each other and off the screen.
