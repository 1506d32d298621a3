# Reviews

## 2027-01-08, at a07d01e
I found no bug.

### What I tried
- The built server against a model of my own: 40 random histories of 220 steps, among five accounts, with ten kills and restarts. They had strangers, removals, rejoining, hand-overs and every kind of change to bills, nights and payments. Every refusal, share, card, history and comparison agreed, and nobody was sent a hidden night or bill.
- Two people settling up while a share is marked as paid, two edits that are only valid apart, and a bill that changes while it's being closed.
- In the page: Back during a question or an edit, acting on a bill that a comparison led to, double clicks, slow and lost saves, and removing someone while a payment to them is typed.
- Odd amounts in three languages, odd names and months, other currencies and far time zones.
- The largest house. With 500 people and 60 closed bills, the slowest call that I timed took 0.3 s. A year's bill was drawn in 0.6 s for 31 people, and in 6 s for 500.

### For the owner to decide
Each of these follows NOTES.md, and I saw it happen. The worst is first.
1. **Someone who was removed can wipe out what they owe.** Ann records $200 from her to Bo, which is their only line, and Bo is removed. He cancels it, so their card goes. Ann is then refused recording it again, since they have no card. It's left only in her history, as canceled. Should she be able to record a payment with anyone in her history?
2. **Two people can be told opposite things about one bill.** Bo moves in on April 1, and paid January's $310. March is $124 and April is $150. On April, Ann is sent "up 25%" and Bo "down 50%", since he may not see March. Had he not paid January, he'd have no comparison, though the ticket gives him one. This is the open question in NOTES.md.
3. **A debt can be left with nobody to see it.** Di hasn't joined, and has $31 of a closed bill. Ann removes her, adds her again and closes another. Ann has two cards, "Di owes you $31.00" and "Di owes you $35.00", and neither says which was removed. Di's link is only for the second.
4. **The organizer can reach other people's payments and absences through a waiting place.** Bo records $40 to Di, who hasn't joined. The organizer uses Di's link from a second account, reads the note and cancels the payment. And if she removes Bo and adds him again, his ten nights away stop counting until he rejoins, which takes his share from $39.19 to $50.00. That share is marked.
5. **The question before closing can miss its warning.** January is open at $961, and February at $1,130. Ann presses "Close the bill" on February, and corrects January to $124 from another device. The screen behind says "up 909%", but the question has no warning, and the bill closes.
6. **A last bill gives away an empty house, and can be dear.** Bo's stay ends on February 1, and Ann is away all month. Her count of 0 nights tells him so. He pays $121.03 of the $150 if he was home that night, and $75.00 if he wasn't.
7. **One housemate can wear down another's room for payments.** Bo records 9,999 payments to Ann, and undoes each settlement that she makes. After 20, she can't record a payment or settle up in any house, for good.

Also, on a phone that's 360 pixels wide, figures such as "CHF 1,130.00" at the top of a bill run into each other and off the screen.

## 2027-01-08, at 11d3d52
I found no bug. This review looked where the one above didn't.

### What I tried
- Accounts: joining with a taken address or another's code, old reset links and sessions, a call repeated by someone else or after a restart, calls from another site, and a mail relay that refuses or stalls.
- Data saved by the builds at 6dda018 and 88a5436, a second server on one folder, and each saved file cut short, changed or missing. A damaged log stopped the server, but one that was cut short opened without its lost changes, and only the server's log said so.
- In Chromium: 13 locales, dates that were half typed or impossible, double taps on "Mark paid", sorting and searching 70 bills, two edits of one bill, and the five main screens on a phone.
- While a form was open: a restart, 50 seconds of lost replies, the session ending, another account signing in, and the card or the payer going. Nothing was saved twice or for the wrong person.
- Eight tabs on plain HTTP. A save took under a second, or 22 s if all eight were visible at once.
- A house of 15 with 1,999 closed bills. Its first screen took 1.2 s, and didn't slow another house's saves.
- `stet release` passes. I couldn't try its verifying, `stet deploy docker` or a backup, since they need tools that this machine lacks.

### For the owner to decide
Each of these follows NOTES.md or README.md, and I saw it happen. The worst is first.
1. **Paying once can count twice.** Bo owes Ann $50 of a closed bill, and records paying her $50, so they're even. The bill still shows his share as "Unpaid", with no word of the payment. Ann presses "Mark paid" there, is asked nothing, and her card says "You owe Bo $50.00". Should that warn her of the payment?
2. **Using the wrong link moves a debt for good.** Di and Ed haven't joined, and each has $30 of a closed bill. Di uses Ed's link. Ann removes that place, adds Ed again, and each joins by the right link. Di now owes $60, and Ed owes nothing and can't see the bill. Nobody can give the share back to him.
3. **A debt can go with no record.** Cy marks his own $50 share as paid. It leaves Ann's card and her total, and isn't in her history. The bill says "Paid", but not who said so or when.
4. **One night can carry a whole bill.** Someone starts a house with March 31 as their first night, and enters $300 for January 1 to March 31. Their share is all $300, and the question before closing doesn't say that 89 of its nights have nobody living there.
5. **Someone who moved out can still put a debt on a newcomer.** Fi's last night was January 31, and Gus came in September. Fi records paying him $1,000,000, and it's on his card until he cancels it.
6. **One mailbox can make many accounts.** ann+0@example.com to ann+7@example.com all joined, and each has an account's room. README.md says that many accounts can fill the server, which I didn't go on to do.
7. **Someone who was removed by the first release can't see their old debt, even if they were invited back.** After upgrading from 6dda018, Ann has two cards for Cy, and he has none for the $45.52 from before his removal.

Also, in Auckland at 5 a.m. on January 9, a bill that ends that day is refused with "can't be closed until its last night", since the date is still January 8 in UTC.
