# Nights at Home

Housemates split utility bills by who was home. The organizer enters each bill, and everyone marks their nights away and their guests. The fixed charge is shared by all who live there, and the rest goes by nights slept in the house. A calendar shows each person what every night of their share came to. Closing a bill makes its shares final, and the app then keeps track of who has paid.

    stet run --watch    # serves it at http://127.0.0.1:8081, and prints the mail that it would send
    stet test           # needs Node 22.15 or later, and Chromium for some of the page's tests
    stet prove

Create an account, start a house, add your housemates, and send each their link. One server can hold many houses, and has no admin. [NOTES.md](NOTES.md) has the rules and the open questions.

## Where to start reading
- share/split.stet divides a bill.
- src/state.stet has the tables and the rules that every change follows, and src/access.stet says who may see what. The files that src/routes.stet lists export what the page calls.
- site/src/app.stet lists the screens. Their tests are beside the server's, in src/.

## What's proved
- Given everyone's counts of nights, each gets one share, and the shares add up to the bill. A share's fixed part is less than a cent from its exact proportion by nights lived there, and its part for use from its proportion by nights slept there, guests included. If nobody slept there, each share is less than a cent from an even split.
- If anyone was home, someone who was away throughout and had no guests pays nothing for use.
- The shares that the server sends for a bill add up to that bill, and the nightly costs that are worked out for a calendar add up to their share.
- No mutation changes or removes a closed bill's saved shares, or changes anyone's saved nights but the caller's.
- No mutation lets anyone but the organizer change a house, its bills or its housemates, except to take a place that's waiting. A place that's taken never passes to another account, and a house's currency never changes.
- Apart from the rules, code can only look inside a house's saved nights and bills for an account that has a place in it.

These proofs assume that Stet's store works as it says. They're about calls that succeed, so it's the tests that show that people can do what they should.

## What's checked on every change, and tested
- An open bill always has someone to pay it.
- Only those who owe or are owed a share can mark it as paid.

## What's only tested
- Finding who lived there on a bill's dates, and counting their nights.
- That closing saves the shares that the organizer saw, and that those are the ones shown afterward.
- That taking a place needs its link, that houses can't see each other's housemates or payments, and which bills and nights each housemate sees.
- Who owes whom, and everything that the page draws.
- Races, lost replies, crashes and restarts, in simulation. A script runs a house of 20 with ten years of bills through the built server.

## The page's parts
It uses Stet's look, data tables, dialogs, menus, tabs, toasts, tooltips, avatars and icons. The calendars and the strips of nights are drawn by hand, since there's no part for them, and they have nothing for a data table to sort or filter. Each choice is from ten options or fewer, so it's a plain select and not a combobox.

## Putting it online
Stet's pages are experimental, and `stet doc KNOWN.pages` lists their known bugs.

For a hosting service, run `stet release --verify --target x86_64-linux-gnu` and then `stet deploy docker`, which adds a Dockerfile and out/backup. Ship everything in out/, and give it these settings. `stet doc DEPLOY BACKUPS` has the rest.
- HOST=0.0.0.0 serves other machines, and PORT is 8080 by default. HOSTS lists the names that people call it by, separated by commas, such as notes.example.com or a router's nas.lan or nas.fritz.box. The server refuses any other, apart from an address or a local name such as localhost.
- STET_BEHIND_PROXY=https says that a proxy in front of it handles TLS. With no proxy, as on a local network, set it to `none`. Passwords and cookies then travel unencrypted.
- DATA is the folder that it saves in, which has to be on a disk that lasts. After the first start, set DATA_THERE=1, so that it won't start empty if that disk is missing. Back it up with `out/backup --from FOLDER --to NEW_FOLDER`, and never with cp.
- SMTP is the mail relay's HOST:PORT, and SMTP_LOGIN is user:password@HOST if it needs a login. MAIL_FROM is the sender's address, and SITE_URL is where a mail's links lead. The server starts without these, but nobody can create an account until it can mail them a code. To try it on your own machine, SMTP=log prints the mail.
