# Nights at Home

This web app lets housemates split utility bills by who was home. Everyone who lives in the house shares a bill's fixed charge. The charge for use goes by nights slept there, and a guest's nights count against their host. If nobody was home, the whole bill is split evenly. One server can hold many houses.

- The **organizer** starts the house, says who lives there, and enters the bills.
- A **place** is one housemate's name and dates in a house. The organizer adds it, and the housemate takes it by opening its invitation link. Until then it's **waiting**, and counts as home every night.
- A bill's **payer** is the housemate who paid the supplier. The shares follow everyone's nights until the organizer **closes** the bill. Then they're final, and are owed to the payer.
- A **card** shows what you and one other person owe each other, line by line, and adds that up to one balance. On it you can **mark** one share as paid, record a **payment** of any amount, or **settle up**, which clears every line. The money itself moves outside the app.

## Split your first bill
Start the server from this folder, and wait until it says to open http://127.0.0.1:8081. It saves its data in data/.

    stet run --watch

1. Open that address, and press **Create an account**. Enter ann@example.com, the name Ann and the password a-long-password, and press **Join**.
2. The server prints its mail instead of sending it. In the terminal, find the line that ends with "Your code to join". The code is on the next line, and looks like `zkgy-847p-itrc`. Enter yours, and press **Join** again.
3. Call the house Elm Street, give November 1, 2026 as your first night, and press **Start the house**.
4. Press **Add a housemate**, enter Bo with the same first night, and press **Add**. Press **Invite** beside his name, then **Copy link** and **Done**.
5. Open the link in a private window. Create an account for bo@example.com in the same way, and press **Join as Bo**.
6. As Bo, go to **Nights**. Enter November 11 and November 20, 2026 as the first and last nights, and press **I'm away**.
7. As Ann, go to **Bills** and press **Add a bill**. It starts as an electricity bill that she paid. Enter November 1 to November 30, 2026, with a fixed charge of 30 and a charge for use of 100, and press **Add**.
8. Open the bill from the list, and press **Close the bill** and then **Close it**. The two slept there for 50 nights in all, so each night's use cost $2. A calendar shows what every night came to, and these shares are below it:

   | Housemate | Nights home | Nights away | Fixed | For use | Share |
   |-|-|-|-|-|-|
   | Ann | 30 | 0 | $15.00 | $60.00 | $75.00 |
   | Bo | 20 | 10 | $15.00 | $40.00 | $55.00 |

9. As Bo, go to **Bills**, where his card says "You owe Ann $55.00". Press **Settle up**, and again to confirm. The card goes, and **History** lists the settlement, which either of them can undo.

The next electricity bill will be compared with this one, and Ann will be warned before closing it if the cost a day has doubled or halved. [NOTES.md](NOTES.md) has the rules in full.

## Its limits
The app can't know whom a place is meant for, or whether money really changed hands. Either person can dispute a payment by canceling it, and their history keeps each try, but who is right is for them to agree.
- Someone who joins by another's link keeps that place's closed shares for good.
- A share of a place that's removed before it's taken is owed by nobody, and its card doesn't say so. The same goes for anyone who was removed by the first release.
- The organizer can take a waiting place from a second account, and so read or cancel payments made to it.
- If the organizer removes someone and adds them again, their absences don't count until they take the new link.
- Any housemate, even one who moved out, can put a payment on another's card until it's canceled. Thousands of them can use up the other's room for settlements.
- Recording a payment for a share that's already marked as paid counts it twice, and nothing asks first.

## What's proved
`stet prove` shows that these hold for every input.

**Shares.** What's typed for a house, a housemate, a night, a bill or a payment is what's saved. An open bill has one share for each person who lived there during it, worked out from their own saved nights, and says whose place is waiting. The shares add up to the bill, and each part of one is less than a cent from exact. Odd cents go to those who lost most by rounding down. The nightly costs on a calendar add up to its share, and none is negative. They spread the fixed part evenly over the nights lived there, and the part for use over the nights slept there, to within a cent.

**Closing and comparing.** A bill closes only with the details, payer and amounts that the page says the organizer saw. No change can alter or remove it afterward. A bill is compared with the one before, of those that the reader may see, and the figures follow the arithmetic in NOTES.md.

**Cards and history.** You have one card for each person with whom you have an unpaid share, or a payment that's neither canceled nor settled. It has each of those once, and its balance is their sum. If that person has joined, their card has the opposite balance. Settling up covers just that card's lines, for the balance that the page says you saw, and undoing it puts back only those. Your history has your own payments, settlements and marks as they were saved, and its pages skip and repeat none. Removing someone who has joined changes nobody's balances or history.

**Who may change what.** Nobody can change anyone's nights but their own. Only the organizer can change a house, its bills or its housemates, except that someone may take a waiting place, which then never passes to another account. An open bill always has someone to share it. Only the two people concerned can mark a share, record or cancel a payment, or make or undo a settlement, and only in their own name. Apart from that, none of those is ever edited. Someone who has been removed can only say whether they've been paid, or undo a settlement.

**Who may see what.** A bill is sent to the organizer and to those who share it or paid it, and anyone else is refused as if it didn't exist. Unless you're the organizer, other people's calendars leave out the nights beyond your stay, and the list of housemates has no invitation links. Someone who has been removed is sent their own closed bills, but no other bill, no list of housemates and no night of anyone else's. Who marked a share, and when, is only opened for its two people. A house's saved nights, bills, payments and settlements are only opened for someone who has a place, a closed bill or any history there.

### Where the proofs stop
- They assume that Stet's store and sign-in work as they say, and they don't cover a call that panics. The store's own rules and indexes can open any row.
- They end at the server's replies, and at the function that works out the nightly costs. They don't cover what the page draws or sends back, or the house's name and currency that its screens are sent.
- A bill's counts and shares cover all of its nights, so they can give away nights beyond the reader's stay. Someone who left on February 1 can tell from a count of none that the house is empty for the rest of the month.
- "Entered last" and "newest first" are proved of the ids that the store gives out. That those follow the order of entry is only tested, as is the id that an early release's mark is given.
- The rules about who may change what cover mutations that are added later. The claims about closing and settling, and about what's saved or sent, cover only today's exports.
- A new query could tell a stranger the dates on which someone was away or had guests, or which shares are paid, and every proof would pass. Those can be read without opening a row.
- The rules would let a new mutation take a waiting place without its link, or reuse a removed place's id. They'd also let a settlement have the wrong amount, or list a line that was already paid or canceled. Today's mutations do none of that.
- They say that a housemate who has room can always record a payment with someone with whom they've had one. Otherwise they don't say that a valid change is accepted, so it's the tests that show that people can do what they should.

The limits on how much can be saved are checked on each change as the server runs, and so is the rule that two settlements can't cover one line. A release won't start on saved data in which an open bill has nobody to share it.

## What's only tested
`stet test --scripts` runs the tests, which need Node 22.15 or later, Python and Chromium.
- Accounts, password resets and everything that the page draws are only tested. That includes the example above, the questions before closing and marking, the suggested payer, the names on cards, and that no amount is cut off on a screen of 360 to 1,280 pixels.
- Generated steps compare the server with a plain model of a house of three. That's what shows that deleting a bill removes it, that a change leaves other bills and housemates alone, and that no list or calendar repeats something or leaves it out.
- Tests show that a new link ends the old one, that a bill can't be closed early, and that settling up is refused if the lines have changed but the balance hasn't.
- Other tests look for any other reply or refusal that gives away something hidden, or lets one house see another's.
- Races, lost replies, crashes and restarts are tried in simulation.
- Scripts run the built server with the largest houses, and with data that earlier releases saved.

## Where things are
The server is in src/, the page is in site/, and the sums that both use are in share/. [AGENTS.md](AGENTS.md) says where to start reading.

The page uses Stet's look, data tables, dialogs, menus, tabs, toasts, tooltips, avatars and icons. The calendars are drawn by hand, since there's no part for them. The cards and the history aren't data tables, since each entry has a list of its own inside it. The question before closing is an AlertDialog, since the words of `dialog.confirm` can't change once it's open. Each choice has only a few options, so it's a plain select and not a combobox.

## Putting it online
Stet's pages are experimental, and `stet doc KNOWN.pages` lists their known bugs.

Anyone who can reach the server can create an account. The limits hold one account's houses to about 250 MB of memory, and its payments and settlements to about 55 MB more, but nothing limits the number of accounts, so many accounts can fill the server. No house can save anything more then.

For a hosting service, run `stet release --verify --target x86_64-linux-gnu` and then `stet deploy docker`, which adds a Dockerfile and out/backup. Ship everything in out/, and give it these settings. `stet doc DEPLOY BACKUPS` has the rest.
- HOST=0.0.0.0 serves other machines, and PORT is 8080 by default. HOSTS lists the names that people call it by, separated by commas, such as notes.example.com or a router's nas.lan or nas.fritz.box. The server refuses any other, apart from an address or a local name such as localhost.
- STET_BEHIND_PROXY=https says that a proxy in front of it handles TLS. With no proxy, as on a local network, set it to `none`. Passwords and cookies then travel unencrypted.
- DATA is the folder that it saves in, which has to be on a disk that lasts. After the first start, set DATA_THERE=1, so that it won't start empty if that disk is missing. Back it up with `out/backup --from FOLDER --to NEW_FOLDER`, and never with cp.
- SMTP is the mail relay's HOST:PORT, and SMTP_LOGIN is user:password@HOST if it needs a login. MAIL_FROM is the sender's address, and SITE_URL is where a mail's links lead. The server starts without these, but nobody can create an account until it can mail them a code. To try it on your own machine, SMTP=log prints the mail.
