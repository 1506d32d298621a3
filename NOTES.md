# Notes

## Open questions
None.

## Rules that always hold
Who may see and do what:
- Anyone can create an account and start a house, which makes them its organizer. Nobody runs the site as a whole.
- A stranger sees nothing of a house, and changes nothing in it. Someone who holds an invitation sees only who and what it's for.
- A housemate sees who lives in the house, and the bills that they share or are owed, with everyone's share, counts of nights, and whether they've paid. They see nothing of any other bill.
- On other people's calendars, a housemate is shown only the nights within their own stay. But the counts and shares of a bill that they see cover all of its nights, even where that gives away nights beyond their stay.
- Only the organizer is shown invitation links.
- The organizer sees every bill and every night of the house.
- Only the organizer can enter, change, delete or close a bill, say who lives there and when, or rename or hand over the house.
- Nobody can change someone else's nights away or guests, not even the organizer.
- Once someone has taken their place in a house, it never passes to another account.
- A house always has an organizer, who has a place in it.
- Only the person who owes a share, or the one it's owed to, can say whether it's paid.
- Removing someone never hides a closed bill that they share or are owed, or whether it's paid.
- Someone who has been removed sees no other bill, no list of housemates and no night of anyone else's. They change nothing but whether they've been paid, and so can't mark a share that they owe.

The money:
- A bill's shares add up to the bill, to the cent, and no share is negative.
- The fixed charge is divided by the nights that each person lived there, whether or not they were home.
- The charge for use is divided by nights slept in the house. Each guest's night counts against their host.
- If nobody was home, the whole bill is split evenly, however short someone's stay. A guest alone counts as somebody home.
- Nobody pays for a bill from before they moved in or after they moved out.
- Every bill has someone to pay it.
- A closed bill keeps its shares, and the calendars that explain them. It's never reopened or deleted.
- A bill says who was counted as home because they hadn't joined, unless it was closed by a release that kept no record of that.
- A house's currency never changes.

## Other rules
- A night goes by the date of its evening. A bill, a stay and an absence each include their first and last nights.
- Everyone counts as home until they say otherwise, including a housemate who hasn't joined yet.
- On an open bill, a share whose place nobody has taken is marked "Hasn't joined, so counted as home", and the question before closing names those people. That changes no amount, and doesn't stop the bill being closed.
- A closed bill keeps the marks that it had on closing, as "Hadn't joined, so counted as home". Someone who joins while the organizer is deciding has no mark, and only stops the closing if a share changes.
- Each charge is rounded by itself. A cent that's left over goes to the share that lost most by rounding down. In a tie, it goes to whoever was added to the house first.
- An invitation is a link for one housemate's place, and works once. Making a new link, or handing over the house, ends the old one.
- Someone can be in several houses, with one place in each.
- A housemate has one stay, so they can't move out and back in.
- Nights can be recorded ahead of time or afterward, but only within one's stay, and with up to 9 guests.
- Nights that a closed bill covers can still be changed, since an open bill may cover them too.
- A bill, or one change to a calendar, covers at most 366 nights. Dates are in the years 2000 to 2099.
- Each of a bill's two charges is from 0 to 1,000,000, and they can't both be 0. There are no credits.
- An account can organize 10 houses, and record 20,000 nights away or with guests. A house can't be deleted, so one that's started by mistake still counts.
- A house has room for 500 housemates, past and present, 2,000 bills and 30,000 shares. A share counts once for each 31 nights of its bill, or part of that. A house that's full can still close, settle and delete its bills.
- Two bills for one utility may cover the same night, but the organizer is warned.
- A bill can't be closed before the date of its last night, in UTC, or if it has changed since the organizer looked.
- Shares are owed to the organizer who closed the bill, whose own share counts as paid.
- Removing a housemate takes them off the open bills, but their shares of closed bills are still owed. The organizer can't be removed.
- If they share or are owed a closed bill, paid or not, the house stays in their list, marked and after their other houses. They see its name, their debts, and those bills with everyone's share and counts and their own calendar. Otherwise they're a stranger, as is anyone removed by a release that kept no record of it.
- A closed bill's share goes with its place. If that was waiting, the share belongs to whoever takes it, or to nobody if it's removed first.
- A removed housemate's nights are kept but not shown, and count again if they rejoin. The house is then listed once, with no mark, and they can again mark what they owe as paid.
