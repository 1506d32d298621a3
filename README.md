# Nights at Home

Housemates split utility bills by who was home. The organizer enters each bill and says who paid it, and everyone marks their nights away and their guests. The fixed charge is shared by all who live there, and the rest goes by nights slept in the house. A calendar shows each person what every night of their share came to. Each bill but an "Other" one is compared with the one before by its cost a day, and the organizer is warned before closing one that has doubled or halved. Closing a bill makes its shares final. Each two people then have one balance, which nets what they owe each other, and they can record payments or settle it all at once.

    stet run --watch    # serves it at http://127.0.0.1:8081, and prints the mail that it would send
    stet test           # needs Node 22.15 or later, and Chromium for some of the page's tests
    stet prove

Create an account, start a house, add your housemates, and send each their link. One server can hold many houses, and has no admin. [NOTES.md](NOTES.md) has the rules and any open questions.

The organizer is trusted to say who lives there. They can't edit anyone's nights, but a place that nobody has taken counts as home, and the app can't know whom it's for. So if they remove someone and add them again, that person's absences don't count until they take the new link. The bill marks each such share, but can still be closed.

The app can't know whether money really changed hands. Either of the two can dispute a payment by canceling it, and a housemate can record it again, even with someone who has been removed. Their history keeps each try, with who recorded it and who canceled it, but who is right is for them to settle. Someone who has been removed can only cancel a payment to them.

## Where to start reading
- share/split.stet divides a bill, and share/rounding.stet hands out its odd cents.
- src/state.stet has the tables and the rules that every change follows, and src/access.stet says who may see what. src/room.stet limits how much can be saved. The files that src/routes.stet lists export what the page calls.
- src/comparisons.stet compares a bill with the one before.
- src/balances.stet works out the cards, src/transfers.stet saves payments and settlements, and src/dealings.stet says who may see and change those.
- src/ledger.stet says what the saved rows mean, for the exports' claims. src/privacy.stet has the proofs about what's hidden, and src/mirror.stet the proof that two people's cards agree. None of them runs.
- site/src/app.stet lists the screens. Their tests are beside the server's, in src/.

## What's proved
What's saved:
- Entering or correcting a bill saves all that was typed. So does recording a payment, adding or editing a housemate, and starting or renaming a house.
- A bill is sent as it was saved, with its payer's name. So are each housemate's name and dates.

The shares:
- Recording an absence or guests sets that on each night that was asked for, and changes nothing else on that calendar.
- An open bill has one share for each person whose saved stay has any of its nights, and none for anyone else. Each is worked out from that person's own saved nights, and is sent with their own name and counts.
- A share of an open bill is sent marked as "hasn't joined" just when nobody has taken its place.
- The shares add up to the bill. The fixed charge goes by nights lived there, and the charge for use by nights slept there, guests included. If nobody slept there, the whole bill is split evenly. Each part is less than a cent from exact.
- Each charge's odd cents go to those who lost most by rounding down, and in a tie to the one who is listed first. An even split is rounded once, as a whole.
- If anyone was home, someone who was away throughout and had no guests pays nothing for use. Nobody pays more for use than someone with more nights slept there.
- The nightly costs on your calendar add up to your share, and none is negative. A night outside your stay costs nothing.
- Your fixed part, or your even share, is spread equally over the nights that you lived there. Your part for use is spread over the nights that you and your guests slept there. Each is exact to within a cent a night, and a night away with no guests costs nothing for use.

Closed bills:
- A bill closes only with the details, payer and amounts that the page says the organizer saw. Its calendars and "hasn't joined" marks are saved as they are at that moment. The shares are owed to its payer, or to whoever closed it if it named none.
- No mutation changes or removes a closed bill. Its screen, the list of bills and the cards all get its saved shares.
- A bill that's sent says truly which of its shares have been marked as paid or settled, and that nothing is due on the payer's own.
- If someone who has joined is removed, their old place still counts as theirs, whether or not they're invited back. Removing them hides no closed bill that they share or are owed, and changes nobody's balances or history.

Comparisons:
- A bill is compared with the one that starts latest before it, of those for that utility and house that you may see. In a tie, it's the one entered last. If there's none, or the bill is "Other", there's no comparison.
- A bill that's hidden from you plays no part, so your comparison can differ from the organizer's.
- A comparison has the earlier bill's dates and total as they're saved now. Both costs a day, the percentage and whether to warn follow the arithmetic in NOTES.md exactly. It never says "up" if the cost a day fell, nor "down" if it rose.
- Comparing saves nothing, its arithmetic can't panic, and the server doesn't use it to close a bill.

Balances, payments and settling up:
- You're sent one card for each person with whom you have an unpaid share, or a payment that's neither canceled nor settled, however many places either of you has held. It has each of those once and nothing else, and its balance is their sum.
- Anyone on your cards who has joined has you on theirs, with the opposite balance. If a place is removed before anyone takes it, its card stays with you alone.
- You can record a payment only with another housemate, someone on your cards, or someone with whom you've had a payment or a settlement. If you've been removed, they have to be on your cards. A payment marks no share as paid.
- While you're a housemate and have room, you're never refused a payment with someone with whom you've had one or a settlement, even if that was canceled or undone.
- Settling up covers every line on that card and no other, so none that's already paid, canceled or settled. It's for the card's balance, the right way round, and is refused unless that's the balance that the page says you saw. That it's refused if the lines have changed and the balance hasn't is only tested.
- Recording, canceling, settling and undoing each change that one payment or settlement, and nothing else. A line counts as settled just while a settlement that lists it hasn't been undone, so undoing one puts back only its own lines.
- Your history has your own payments and settlements, and each share that you owe or are owed and that's marked as paid. They're as they were saved, newest first, and a page of it skips and repeats none.
- A new mark has the time that it was made. Marking a share that's already marked or settled changes nothing.

Who may change what, by any mutation:
- Nobody can change anyone's saved nights but their own.
- Nobody but the organizer can change a house, its bills or its housemates, except to take a place that's waiting. No change passes a place that's taken to another account, or changes a house's currency.
- The organizer is never removed, and a house only goes to someone who has a place in it.
- Only the one who owes a share, or is owed it, can mark it as paid or unpaid. Someone who has been removed can only mark one that's owed to them.
- A mark names whoever made it, and is never edited.
- An open bill is never left with nobody to share it. Its payer has to have joined, and can't be removed.
- Only its two people can record, cancel or undo a payment or a settlement, and only in their own name. Someone who has been removed can only record or cancel a payment to them, or undo a settlement.
- A payment or a settlement is never edited or deleted, and is canceled or undone at most once. A settlement covers only lines between its two people.
- A settled share's mark can't be changed, nor a settled payment canceled.

Who may see what:
- Your list has each house in which you have a place, a closed bill or any history, and no other, and says which you've been removed from.
- A bill is sent, and listed, to the organizer and to those who share it or paid it. For someone who has been removed, that's only closed bills. Anyone else who asks for it gets the same refusal as if it didn't exist.
- Your own share is sent marked as yours, with every night of its calendar.
- Unless you're the organizer, a night outside your stay makes no difference to the month's calendars that you're sent, and is left off other people's calendars on a bill.
- Once you've been removed, other people's calendars on a bill are blank, though you still see their counts and shares. You're refused the month's calendars and the list of housemates.
- A bill that's sent depends on no saved night outside its dates, and a closed one has the counts that it closed with. The counts and shares do cover all of its nights, so they can give away many nights beyond the reader's stay. Someone who left on February 1 can tell from a count of none that the house is empty for the rest of the month.
- Your cards and your history have no payment, settlement or mark that isn't your own.
- Who marked a share as paid, and when, is only opened for its two people, even by a query that's added later. The store's own rules are the exception.
- The list of housemates has invitation links only for the organizer, and accepting a link can only take the place that it's for.
- What's written in a house's saved nights, bills, payments and settlements is only opened for someone who has a place, a closed bill or any history there. The store's own rules and indexes are the exception.

### Where the proofs stop
- They assume that Stet's store and sign-in work as they say, and they don't cover a call that panics.
- "Entered last" and "newest first" are proved of the ids that the store gives out. That those follow the order of entry is only tested. A mark from before marks had ids is given one from its time, and that's only tested too.
- The rules about who may change what cover mutations that are added later. The claims about closing and settling, and about what's saved or sent, cover only today's exports.
- A new query could tell a stranger the dates on which someone was away or had guests, or which shares are paid, and every proof would pass. Those can be read without opening a row.
- The rules would let a new mutation take a waiting place without its link, or reuse a removed place's id. They'd also let a settlement have the wrong amount, or list a line that was already paid or canceled. Today's mutations do none of that.
- Apart from recording a payment again, they don't say that a valid change is accepted, so it's the tests that show that people can do what they should.
- They don't cover the name and currency that a house's screens are sent.
- They end at the server's replies, and at the function that works out the nightly costs. They don't cover what the page draws or sends back.

## What's checked as it runs
Each change is also checked against the rules about who may change what, and that closed bills and removed places are kept. It's refused if it goes over a limit in src/room.stet, or would have two settlements cover one line. A release won't start on saved rows in which an open bill has nobody to share it.

## What's only tested
- That deleting a bill removes it, and that any change to one bill or housemate leaves the other open bills and housemates alone. Generated histories compare the server with a plain model of a house of three.
- The wording of a comparison, and that the question before closing has its warning, follows changes while it's open, and still closes the bill.
- That "Mark paid" asks first if payments already count, and the figures that it gives. It's the page that asks, from the cards as they are at the press.
- Which payer the form suggests, that the payment form leaves nobody out, the names on a card, and which buttons are offered.
- That no house or bill is listed twice, and that no calendar leaves out a person or a night that may be seen.
- That every housemate is listed, and in the order that they were added, which settles a tie for a cent.
- That no other reply or refusal gives away a hidden night, bill, link, payment, settlement or mark. src/secrets.tests compares two worlds for each.
- That houses can't see each other's housemates or payments, that a new link ends the old one, and that a bill can't be closed early.
- Accounts and password resets, and everything that the page draws.
- That no amount is cut off, overlaps another or breaks. test/amounts.py measures each one in Chromium, in every currency and at 13 widths from 360 to 1,280 pixels, with the fonts of the machine that runs it.
- Races, lost replies, crashes and restarts, in simulation. Five races each get 200 generated timings in a thorough run, and four simulations try a few orders more.
- That a house of 30 with ten years of bills fits, that one account runs out of room however it saves, that no call takes a second in a full house or on a full card, and that data from before there were payers, or before a mark said who made it, still opens. Scripts run these through the built server.

## The page's parts
It uses Stet's look, data tables, dialogs, menus, tabs, toasts, tooltips, avatars and icons. The calendars and the strips of nights are drawn by hand, since there's no part for them, and they have nothing for a data table to sort or filter. Nor are the cards and the history tables, since each has a list of its own inside it, in a fixed order. The question before closing is an AlertDialog and not `dialog.confirm`, whose words can't change once it's open. Each choice is from a few options, such as one house's people, so it's a plain select and not a combobox.

## Putting it online
Stet's pages are experimental, and `stet doc KNOWN.pages` lists their known bugs.

Anyone who can reach the server can create an account. The limits hold one account's houses to about 250 MB of memory, and its payments and settlements to about 55 MB more, but nothing limits the number of accounts, so many accounts can fill the server. No house can save anything more then.

For a hosting service, run `stet release --verify --target x86_64-linux-gnu` and then `stet deploy docker`, which adds a Dockerfile and out/backup. Ship everything in out/, and give it these settings. `stet doc DEPLOY BACKUPS` has the rest.
- HOST=0.0.0.0 serves other machines, and PORT is 8080 by default. HOSTS lists the names that people call it by, separated by commas, such as notes.example.com or a router's nas.lan or nas.fritz.box. The server refuses any other, apart from an address or a local name such as localhost.
- STET_BEHIND_PROXY=https says that a proxy in front of it handles TLS. With no proxy, as on a local network, set it to `none`. Passwords and cookies then travel unencrypted.
- DATA is the folder that it saves in, which has to be on a disk that lasts. After the first start, set DATA_THERE=1, so that it won't start empty if that disk is missing. Back it up with `out/backup --from FOLDER --to NEW_FOLDER`, and never with cp.
- SMTP is the mail relay's HOST:PORT, and SMTP_LOGIN is user:password@HOST if it needs a login. MAIL_FROM is the sender's address, and SITE_URL is where a mail's links lead. The server starts without these, but nobody can create an account until it can mail them a code. To try it on your own machine, SMTP=log prints the mail.
