# Reviews

## 8 January 2027, after rechecks were added

I ran scenes from src/company.tests with lost taps and replies, takeovers, an ended session, archiving and 1,000 hours of waiting. I ran the built server with Chromium and a mail relay, for phone screens, printing, 12 MB photos, odd names, a refused mailbox among good ones, a stranger, racing rechecks and withdrawals, a kill, 30 sites of 150 visits, and a checklist of 1,500 items. I found no fault in the server's labels, deadlines or access. Most of the bugs are in the page.

### Bugs, worst first
Each starts from `Company.with_two_faults()`, unless it says otherwise.

1. **A failed repair is lost when the tap that reports it isn't saved.**
   - Input: Ivy starts a visit and taps "Fire door: Failed". Mo claims a fix for the door, and her line asks her to mark it again if she checks that. She loses her signal and taps Failed again. A minute later the signal is back, and she finishes. A recheck does the same, and so does a reload before she finishes.
   - Right: her line says that the tap wasn't saved, and she can't finish until she marks it again. NOTES.md promises that for any last tap that isn't what's saved.
   - Seen: the bar says "Saved", and the visit finishes. The only signs are the line's earlier request and a general "The server can't be reached", which a reload clears. The door isn't a failed repair, the Depot has no setback, and Mo's fix is still waiting. Past its deadline it's Check due and not Late, so Mo isn't chased.
2. **A fix is announced as recorded, and isn't saved.**
   - Input: Mo records "Done" for the door while every reply is lost for a minute (`:lost_reply(test_server.every_time)`). With the network back, he sees the fix and withdraws it. An hour later, without reloading, he records "Done" again.
   - Right: the fix is waiting, or he's told that it isn't.
   - Seen: "Recorded. The next visit will start with it", and "That was the same as your earlier try, so it's been saved only once". No fix is waiting, and the card still offers "Record a fix". After a reload, the same steps work.
3. **A photo that meets a takeover can never be sent.**
   - Input: Ivy fails the door, loses her signal and adds a photo. Five seconds later Ian takes over, and her signal returns. The page says "Take it over to carry on", and she does.
   - Right: she can send the photo. README.md says that an unsent one waits to be tried again, and a camera may have no other copy. A note gets "Try again" after the same steps.
   - Seen: the photo's only button is Remove. Finishing says "Wait for it, or remove it", and five minutes of waiting sends nothing.
4. **Searching the table of faults for "failed repair" finds none.**
   - Input: Mo claims a fix for the door, and Ivy fails it. She types "Failed repair" in the search on /faults.
   - Right: the door, whose row shows those words. A search for "lingering", "critical", "check due" or "fix claimed" finds its rows.
   - Seen: no rows, and Download CSV gives only the headings.
5. **A printed report hides its Critical ratings.**
   - Input: in Chromium, print a report that has a Critical failure, with background graphics off.
   - Right: Critical is at least as easy to read as Major.
   - Seen: "Critical" is pale gray on white, with no icon or outline, and is the faintest word on the page. Major is black and boxed.
6. **Sites that tie aren't always in the order of their names.**
   - Input: add sites called "Zürich", "École", "Ålesund" and " Yard", which has a stray space in front. Visit none, and open the list of sites.
   - Right: École comes before Zürich, and Yard after Mill. NOTES.md puts ties in the order of their names.
   - Seen: Yard, Depot, Mill, Zürich, Ålesund, École.

### For the owner to decide
README.md or NOTES.md allows each of these. I saw each, and each could hurt someone.
- **Another device can close a fault on a pass that was taken back.** Ivy passes the door, and taps Failed with no signal. The visit is finished from another device, and the fault closes. Her first screen then says only that the visit is over and that the server couldn't be reached, and never that her mark was lost.
- **A visit that's left open hides that its site is overdue.** After 41 days, the Depot's status is still "ivy has started a recheck", with no date, though its full visit was due two weeks earlier. A failure that's marked in an unfinished visit isn't shown to the manager in all that time.
- **A recheck also lists faults that have no claimed fix,** and can close them. The ticket names only the claimed ones. This is the open question in NOTES.md.
- **Twelve rechecks in a row push the routine items off the History tab.** The fridge's row is gone after twelve rechecks of the door.
- **A reload drops an unsent photo,** and the visit then finishes without it.
- **An unsaved failure goes without a warning if its area is then skipped.** Ivy fails an item with no signal, and writes a note. The admin skips its area before she marks it again. She can finish, and the report has neither the item nor the note.
