# Notes

## Open questions
None.

## Rules that always hold
Who may see and do what:
- Anyone can create an account and start a house, which makes them its organizer. A house always has an organizer, who has a place in it. Nobody runs the site as a whole.
- A stranger sees nothing of a house, and changes nothing in it. Someone who holds an invitation sees only who and what it's for.
- Once someone has taken a place, it never passes to another account.
- The organizer sees every bill and every night, and is the only one who is shown invitation links. Only they can enter, change, delete or close a bill, say who paid it, say who lives there and when, or rename or hand over the house.
- Any other housemate sees who lives in the house, and the bills that they share or paid, with everyone's share, counts of nights, and whether it's paid. They see nothing of any other bill.
- On other people's calendars, they're shown only the nights within their own stay. But a bill's counts and shares cover all of its nights, even where that gives away others.
- Nobody can change someone else's nights away or guests, not even the organizer.
- Only the two people concerned can see or change a mark, a payment or a settlement. Everyone else, even the organizer, sees just that a share is "Paid", and can't tell a mark from a settlement.
- Someone who has been removed keeps their cards, their history, and the closed bills that they share or are owed, paid or not. They see no other bill, no list of housemates and no night of anyone else's.
- They can change nothing but whether they've been paid. So they can mark or unmark a share that's owed to them, record a payment to them from someone on their cards, cancel a payment to them, and undo a settlement.

The money:
- A bill's shares add up to the bill, to the cent, and none is negative.
- The fixed charge is divided by the nights that each person lived there, home or not. The charge for use is divided by nights slept in the house, and each guest's night counts against their host.
- If nobody was home, the whole bill is split evenly, however short someone's stay. A guest alone counts as somebody home.
- Every bill has someone to share it, and nobody pays for one from outside their stay.
- A bill's shares are owed to its payer, whoever organizes the house, and the payer's own isn't due. An open bill's payer is a housemate who has joined, and can't be removed.
- A bill says who was counted as home because they hadn't joined, unless it was closed by a release that kept no record of that.
- A closed bill keeps its shares, its payer and the calendars that explain them. It's never reopened or deleted.
- Two people have one balance in a house, however many places they've held, and each one's mirrors the other's. It's exactly their unpaid shares and their payments that are neither canceled nor settled.
- Settling up covers every line on the card and no other, and undoing it puts back just those. Until then, a settled share can't be marked as unpaid, nor a settled payment canceled.
- A payment or a settlement is never edited or deleted. One that's canceled or undone stays, with who did that and when.
- While a share is marked as paid, both of its people's histories list it, with who marked it and when. A mark from a release that didn't record who gives only when.
- A house's currency never changes.
- A comparison is between two saved bills for one utility that the reader may see, so it can differ from the organizer's. It follows the arithmetic below exactly, changes nothing, and never stops a bill being closed.

## Other rules
Places and nights:
- Someone can be in several houses, with one place and one stay in each, so they can't move out and back in.
- An invitation link works once. Making a new one, or handing over the house, ends the old one.
- A night goes by the date of its evening. A bill, a stay and an absence each include their first and last nights.
- Everyone counts as home until they say otherwise. Nights can be recorded ahead of time or afterward, even those of a closed bill, but only within one's stay, and with up to 9 guests.
- A closed bill's share goes with its place, and so does a payment or a settlement, even if the place was waiting. If one person comes to hold both of its places, nothing is due on it.
- Removing a housemate takes them off the open bills, but their closed shares are still owed. If they have a closed bill or any history, the house stays at the end of their list, and says that they've been removed. Otherwise they're a stranger, as is anyone removed by the first release. If they rejoin, the house is listed once, their nights count again, and they can do all that a housemate can.

Bills:
- Each charge is rounded by itself. A cent that's left over goes to the share that lost most by rounding down, and in a tie to whoever was added to the house first.
- Two bills for one utility may cover the same night, but the organizer is warned.
- Any housemate who has joined can be the payer, whatever their stay. For a new bill, the form suggests the payer of that utility's last entered bill if they're a housemate now, or else the organizer, until a payer is picked by hand. A bill that names no payer, as those of early releases do, goes to whoever closes it.
- A bill can't be closed before the date of its last night, in UTC, or if its details or amounts have changed since the organizer looked.
- The share of a waiting place says "Hasn't joined, so counted as home", and the question before closing names those people. A closed bill says "Hadn't joined" of those who were waiting at the moment that it closed.
- A bill is compared with the one that starts latest before its first night, open or closed, and in a tie with the one entered last. "Other" bills aren't compared. The comparison goes by the bills as they are now, and gives the earlier one's dates as a link, its total, and what each cost a day.
- A cost a day is a bill's total divided by its nights, to the nearest cent. "Up 25%" or "down 10%" comes from the unrounded costs, to the nearest whole percent, and 0 is "about the same". In both, a half rounds away from zero.
- If the unrounded cost a day has at least doubled or halved, the question before closing gives both costs in a warning of its own. All of that question follows the bills while it's open.

Cards, marks and payments:
- A card stays while it has any lines, even at zero. "You owe" and "Owed to you" add up the cards' balances.
- A card has the other person's present name, or the name on its last line if either of the two has been removed. The history keeps names as they were, so a mark has those on its bill.
- A history is newest first. A mark in it gives the share's amount and links to its bill, and marking the share as unpaid takes it off and leaves no record.
- "Mark paid" asks first, whoever presses it, if the one who owes the share has made payments to its payer that are neither canceled nor settled. It gives their total and the balance after marking, and asks again if those have changed when it's accepted.
- A housemate can record a payment, in either direction, with another housemate, joined or not, with anyone on their cards, or with anyone with whom they've had a payment or a settlement in that house, even one that was canceled or undone. The form says who has been removed. A payment marks no share as paid.
- Settling up is refused if the card's lines have changed since it was shown, even if the balance hasn't.
- Canceling or undoing something a second time changes nothing, and nor does marking a share that's already marked or settled.

Sizes:
- A bill, or one change to a calendar, covers at most 366 nights. Dates are in the years 2000 to 2099.
- Each of a bill's two charges is from 0 to 1,000,000, and they can't both be 0. A payment is from 0.01 to 1,000,000, with a note of up to 200 characters.
- An account can organize 10 houses, and record 20,000 nights away or with guests. A house can't be deleted, so one that's started by mistake still counts.
- An account can record 10,000 payments and settlements in all its houses, including those that are canceled or undone. A settlement counts once for each 20 lines, or part of that. Reaching the limit stops nobody else, and no canceling or undoing.
- A house has room for 500 housemates, past and present, 2,000 bills and 30,000 shares. A share counts once for each 31 nights of its bill, or part of that. A house that's full can still close, settle and delete its bills.
- From 360 pixels up, no amount is cut off, overlaps another or breaks within its number, except that a night that costs 1,000 or more may wrap. A calendar leaves out the currency's sign, and names the currency below. Under 1,200 pixels, a bill's shares are stacked, and not in a table.
