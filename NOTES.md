# Notes

## Open questions
None.

## Rules that always hold
Who may see and do what:
- Anyone can create an account and start a house, which makes them its organizer. Nobody runs the site as a whole.
- A stranger sees nothing of a house, and changes nothing in it. Someone who holds an invitation sees only who and what it's for.
- A housemate sees who lives in the house, and the bills that they share or paid, with everyone's share, counts of nights, and whether they've paid. They see nothing of any other bill, even in a comparison.
- On other people's calendars, a housemate is shown only the nights within their own stay. But the counts and shares of a bill that they see cover all of its nights, even where that gives away nights beyond their stay.
- Only the organizer is shown invitation links.
- The organizer sees every bill and every night of the house.
- Only the organizer can enter, change, delete or close a bill, say who paid it, say who lives there and when, or rename or hand over the house.
- Nobody can change someone else's nights away or guests, not even the organizer.
- Once someone has taken their place in a house, it never passes to another account.
- A house always has an organizer, who has a place in it.
- Only the person who owes a share, or the one it's owed to, can say whether it's paid.
- Only a share's two people can learn who marked it as paid, and when. Everyone else, even the organizer, sees just "Paid", and can't tell a mark from a settlement.
- Only the two people concerned can see or change a payment or a settlement. The organizer has no more say than anyone else, and others see a settled share only as paid.
- Removing someone never hides a closed bill that they share or are owed, whether it's paid, their cards or their history.
- Someone who has been removed sees no other bill, no list of housemates and no night of anyone else's. They change nothing but whether they've been paid. So they can mark a share that's owed to them, record a payment to them from someone with whom they have a card, cancel a payment to them, and undo a settlement of theirs. They can't mark a share that they owe, settle up, or record or cancel a payment from them.

The money:
- A bill's shares add up to the bill, to the cent, and no share is negative.
- The fixed charge is divided by the nights that each person lived there, whether or not they were home.
- The charge for use is divided by nights slept in the house. Each guest's night counts against their host.
- If nobody was home, the whole bill is split evenly, however short someone's stay. A guest alone counts as somebody home.
- Nobody pays for a bill from before they moved in or after they moved out.
- Every bill has someone to share it.
- A bill's shares are owed to its payer, whose own isn't due. An open bill's payer is a housemate who has joined, and can't be removed.
- A closed bill keeps its shares, whom they're owed to, and the calendars that explain them. It's never reopened or deleted.
- Two people have one balance in a house, however many places they've held, and each one's mirrors the other's. It's exactly their unpaid shares and their payments that are neither canceled nor settled.
- Settling up covers every line on the card and no other, and undoing it puts back just those. Neither loses a line or counts one twice.
- While a share is marked as paid, both of its people's histories list it, with who marked it and when. A mark from a release that didn't record who gives only when.
- A settled share can't be marked as unpaid alone, nor a settled payment canceled.
- A payment or a settlement is never edited or deleted. One that's canceled or undone stays, with who did that and when.
- A bill says who was counted as home because they hadn't joined, unless it was closed by a release that kept no record of that.
- A house's currency never changes.
- A comparison is only ever with a bill that the reader may see, so it can differ from the organizer's.
- A comparison's figures are those of two saved bills for one utility, and follow the arithmetic below exactly.
- Comparing changes no bill, share or balance, and never stops a bill being closed.

## Other rules
- A night goes by the date of its evening. A bill, a stay and an absence each include their first and last nights.
- Everyone counts as home until they say otherwise, including a housemate who hasn't joined yet.
- On an open bill, a share whose place nobody has taken is marked "Hasn't joined, so counted as home", and the question before closing names those people. That changes no amount, and doesn't stop the bill being closed.
- A closed bill keeps the marks that it had on closing, as "Hadn't joined, so counted as home". Someone who joins while the organizer is deciding has no mark, and only stops the closing if a share changes.
- From 360 pixels up, no amount is cut off, overlaps another or breaks within its number, except that a night that costs 1,000 or more may wrap. A calendar leaves out the currency's sign, and names the currency below. In a window under 1,200 pixels wide, a bill's shares are cards and not a table.
- Each charge is rounded by itself. A cent that's left over goes to the share that lost most by rounding down. In a tie, it goes to whoever was added to the house first.
- An invitation is a link for one housemate's place, and works once. Making a new link, or handing over the house, ends the old one.
- Someone can be in several houses, with one place in each.
- A housemate has one stay, so they can't move out and back in.
- Nights can be recorded ahead of time or afterward, but only within one's stay, and with up to 9 guests.
- Nights that a closed bill covers can still be changed, since an open bill may cover them too.
- A bill, or one change to a calendar, covers at most 366 nights. Dates are in the years 2000 to 2099.
- Each of a bill's two charges is from 0 to 1,000,000, and they can't both be 0. There are no credits.
- An account can organize 10 houses, and record 20,000 nights away or with guests. A house can't be deleted, so one that's started by mistake still counts.
- A house has room for 500 housemates, past and present, 2,000 bills and 30,000 shares. A share counts once for each 31 nights of its bill, or part of that. A house that's full can still close, settle and delete its bills.
- Two bills for one utility may cover the same night, but the organizer is warned.
- A bill's screen compares it with the one before. Of the house's bills for that utility that the reader may see, open or closed, that's the one that starts latest before its first night. In a tie, it's the one entered last. "Other" bills aren't compared, and with no bill to compare with, nothing is shown.
- A comparison goes by the bills as they are now, even on a closed bill. It gives the earlier bill's dates as a link, its total, and what each of the two cost a day.
- A bill's cost a day is its total divided by the nights that it covers, whoever was home, to the nearest cent. Half a cent rounds up.
- "Up 25%" or "down 10%" comes from the unrounded costs a day, to the nearest whole percent, and a half rounds away from zero. If that makes 0, it's "about the same".
- If the unrounded cost a day is at least twice the earlier one, or at most half, the question before closing gives both costs and asks the organizer to check the amounts. That warning stands apart from the usual words. It comes, goes and changes with the comparison while the question is open, and the usual words follow the bill too.
- A bill can't be closed before the date of its last night, in UTC, or if it has changed since the organizer looked.
- A bill's payer can be any housemate who has joined, whatever their stay. Handing over the house changes no payer.
- The form suggests the payer of that utility's last entered bill, open or closed, if they're a housemate now, or else the organizer. The suggestion follows the utility until a payer is picked by hand, and never changes a bill that's being edited.
- An open bill that was entered before there were payers goes to whoever closes it, unless a payer is chosen first. So does one that's sent without a payer, as by a page from that release that's still open.
- A card stays while it has any lines, even at zero. "You owe" and "Owed to you" add up the cards' balances.
- A card has the other person's present name. If either of the two has been removed, it has the name on its last line. The history keeps the names as they were.
- Nobody has a card with themselves. If one person comes to hold both places of a share or a payment, nothing is due on it.
- A payment is with another housemate, joined or not, or with anyone on one's cards, in either direction. A housemate can also record one with anyone with whom they've had a payment or a settlement in that house, even one that was canceled or undone, and the form marks those who have been removed. It's from 0.01 to 1,000,000, with a note of up to 200 characters, and marks no share as paid.
- "Mark paid" asks first, whichever of the two presses it, if the one who owes the share has made payments to its payer that are neither canceled nor settled. The question gives their total and the balance after marking, and is put again if those have changed by the time that it's accepted. They can always go ahead.
- Settling up is refused if the card's lines have changed since it was shown, even if the balance hasn't.
- Canceling or undoing something a second time changes nothing, and nor does marking a share as paid that's already marked or settled.
- A history has marks among its payments and settlements, newest first. A mark gives the share's amount and a link to its bill, and has the names that are on that bill. Marking the share as unpaid takes it off, and leaves no record.
- An account can record 10,000 payments and settlements, in all its houses together. A settlement counts once for each 20 lines, or part of that, and canceled and undone ones still count. Reaching that stops nobody else, and no canceling or undoing.
- Removing a housemate takes them off the open bills, but their shares of closed bills are still owed. The organizer can't be removed.
- If they share or are owed a closed bill, paid or not, or have any payment or settlement, the house stays in their list, marked and after their other houses. They see its name, their cards, their history, and those bills with everyone's share and counts and their own calendar. Otherwise they're a stranger, as is anyone removed by a release that kept no record of it.
- A closed bill's share goes with its place, and so does a payment or a settlement. If the place was waiting, they belong to whoever takes it, or to nobody if it's removed first.
- A removed housemate's nights are kept but not shown, and count again if they rejoin. The house is then listed once, with no mark, and they can again mark what they owe as paid, and settle up.
