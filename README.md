# Nights at Home

Housemates split utility bills by who was home. The organizer enters each bill, and everyone marks their nights away and their guests. The fixed charge is shared by all who live there, and the rest goes by nights slept in the house. A calendar shows each person what every night of their share came to. Closing a bill makes its shares final, and the app then keeps track of who has paid.

    stet run --watch    # serves it at http://127.0.0.1:8081, and prints the mail that it would send
    stet test           # needs Node 22.15 or later, and Chromium for some of the page's tests
    stet prove

Create an account, start a house, add your housemates, and send each their link. One server can hold many houses, and has no admin. [NOTES.md](NOTES.md) has the rules and any open questions.

The organizer is trusted to say who lives there. They can't edit anyone's nights, but a place that nobody has taken counts as home, and the app can't know whom it's for. So if they remove someone and add them again, that person's absences don't count until they take the new link. The bill marks each such share, but can still be closed.

## Where to start reading
- share/split.stet divides a bill, and share/rounding.stet hands out its odd cents.
- src/state.stet has the tables and the rules that every change follows, and src/access.stet says who may see what. src/room.stet limits how much can be saved. The files that src/routes.stet lists export what the page calls.
- src/ledger.stet says what the saved rows mean, for the exports' claims, and src/privacy.stet has the proofs about what's hidden. Neither runs.
- site/src/app.stet lists the screens. Their tests are beside the server's, in src/.

## What's proved
What's saved:
- Entering or correcting a bill saves all that was typed, and so does adding or editing a housemate, or starting or renaming a house. Each bill and housemate that's sent is as it was saved.

The shares:
- Recording an absence or guests sets that on each night that was asked for, and changes nothing else on that calendar.
- An open bill has one share for each person whose saved stay has any of its nights, and none for anyone else. Each is worked out from that person's own saved nights, and is sent with their own name and counts.
- A share of an open bill is sent marked as "hasn't joined" just when nobody has taken its place.
- The shares add up to the bill. A share's fixed part is less than a cent from its exact proportion by nights lived there, and its part for use from its proportion by nights slept there, guests included. If nobody slept there, each share is less than a cent from an even split.
- Each charge's odd cents go to those who lost most by rounding down, and in a tie to the one who is listed first. An even split is rounded once, as a whole.
- If anyone was home, someone who was away throughout and had no guests pays nothing for use. Nobody pays more for use than someone with more nights slept there.
- The nightly costs that are worked out for a calendar add up to their share, and none is negative. A night outside the stay costs nothing. Any other costs an equal part of the fixed charge or the even share, and a part of the charge for use for each person who slept there, each to within a cent. So a night away with no guests has no charge for use.

Closed bills:
- Closing saves the bill and the amounts that the organizer saw, provided that the page sends back the summary that came with them. The saved shares, marks and calendars are the ones that the open bill had, and are owed to whoever closed it.
- No mutation changes or removes a closed bill. The bill, the list and the debts are then sent its saved shares.
- A bill that's sent says truly which of its shares have been marked as paid.
- Someone's debts have every unpaid share that they owe or are owed, and no other, even once they've been removed.
- Removing someone records whose place it was, for good. That place counts as theirs in all that's said here, whether or not they're invited back. So it hides no closed bill that they share or are owed.

Who may change what, by any mutation:
- Nobody can change anyone's saved nights but their own.
- Nobody but the organizer can change a house, its bills or its housemates, except to take a place that's waiting. No change passes a place that's taken to another account, or changes a house's currency.
- The organizer is never removed, and a house only goes to someone who has a place in it.
- Only the one who owes a share, or is owed it, can mark it as paid or unpaid. Someone who has been removed can only mark one that's owed to them.
- An open bill is never left with nobody to pay it.

Who may see what:
- Your list has each house in which you have a place or a closed bill, and no other, and says which you've been removed from.
- A bill is sent, and listed, to the organizer and to those who share it or are owed it. For someone who has been removed, that's only closed bills. Anyone else who asks for it gets the same refusal as if it didn't exist.
- Your own share is sent marked as yours, with every night of its calendar.
- Unless you're the organizer, a night outside your stay makes no difference to the month's calendars that you're sent, and is left off other people's calendars on a bill.
- Once you've been removed, a bill has no night of anyone else's, and you're refused the month's calendars and the list of housemates.
- A bill that's sent depends on no saved night outside its dates, and a closed one has the counts that it closed with. The counts and shares do cover all of its nights, so they can give away many nights beyond the reader's stay. Someone who left on February 1 can tell from a count of none that the house is empty for the rest of the month.
- The list of housemates has invitation links only for the organizer, and accepting a link can only take the place that it's for.
- Apart from the rules, code can only look inside a house's saved nights and bills for an account that has a place or a closed bill in it.

### Where the proofs stop
- They assume that Stet's store and sign-in work as they say, and they don't cover a call that panics.
- The rules about who may change what cover mutations that are added later. The claims about closing, and about what's saved or sent, cover only today's exports.
- The rules would let a new mutation take a waiting place without its link, or reuse a removed place's id. Today's don't.
- They don't say that a valid change is accepted, so it's the tests that show that people can do what they should.
- They end at the server's replies, and at the function that works out the nightly costs. They don't cover what the page draws or sends back.

## What's checked as it runs
Each change is also checked against the rules about who may change what, and that closed bills and removed places are kept. It's refused if it goes over a limit in src/room.stet. A release won't start on saved rows in which an open bill has nobody to pay it.

## What's only tested
- That entering or editing one bill or housemate leaves the others alone. Generated histories compare the server with a plain model of a house of three.
- That no house, bill or debt is listed twice, and that no calendar leaves out a person or a night that may be seen.
- That every housemate is listed, and in the order that they were added, which settles a tie for a cent.
- That no other reply or refusal gives away a hidden night, bill or link. src/secrets.tests compares two worlds for each.
- That houses can't see each other's housemates or payments, that a new link ends the old one, and that a bill can't be closed early.
- Accounts and password resets, and everything that the page draws.
- Races, lost replies, crashes and restarts, in simulation. Four races each get 200 generated timings in a thorough run, and two simulations try a few orders more.
- That a house of 30 with ten years of bills fits, that one account runs out of room however it saves, and that no call takes a second in a full house. Scripts run these through the built server.

## The page's parts
It uses Stet's look, data tables, dialogs, menus, tabs, toasts, tooltips, avatars and icons. The calendars and the strips of nights are drawn by hand, since there's no part for them, and they have nothing for a data table to sort or filter. Each choice is from ten options or fewer, so it's a plain select and not a combobox.

## Putting it online
Stet's pages are experimental, and `stet doc KNOWN.pages` lists their known bugs.

Anyone who can reach the server can create an account. The limits hold one account's houses to about 220 MB of memory, but nothing limits the number of accounts, so many accounts can fill the server. No house can save anything more then.

For a hosting service, run `stet release --verify --target x86_64-linux-gnu` and then `stet deploy docker`, which adds a Dockerfile and out/backup. Ship everything in out/, and give it these settings. `stet doc DEPLOY BACKUPS` has the rest.
- HOST=0.0.0.0 serves other machines, and PORT is 8080 by default. HOSTS lists the names that people call it by, separated by commas, such as notes.example.com or a router's nas.lan or nas.fritz.box. The server refuses any other, apart from an address or a local name such as localhost.
- STET_BEHIND_PROXY=https says that a proxy in front of it handles TLS. With no proxy, as on a local network, set it to `none`. Passwords and cookies then travel unencrypted.
- DATA is the folder that it saves in, which has to be on a disk that lasts. After the first start, set DATA_THERE=1, so that it won't start empty if that disk is missing. Back it up with `out/backup --from FOLDER --to NEW_FOLDER`, and never with cp.
- SMTP is the mail relay's HOST:PORT, and SMTP_LOGIN is user:password@HOST if it needs a login. MAIL_FROM is the sender's address, and SITE_URL is where a mail's links lead. The server starts without these, but nobody can create an account until it can mail them a code. To try it on your own machine, SMTP=log prints the mail.
