# Reviews

These are as they were written. Since then, bugs 1 to 3 of the first review have been fixed, with its gap about an overdue site, and so have bugs 1 and 3 of the second, with the status in its bug 5. The owner has settled that a recheck lists every open fault. The rest are open.

## 8 January 2027, after rechecks were added

I ran scenes from src/company.tests with lost taps and replies, takeovers, an ended session, archiving and 1,000 hours of waiting. I ran the built server with Chromium and a mail relay, for phone screens, printing, 12 MB photos, odd names, a refused mailbox among good ones, a stranger, racing rechecks and withdrawals, a kill, 30 sites of 150 visits, and a checklist of 1,500 items. I found no fault in the server's labels, deadlines or access. Most of the bugs are in the page.

### Bugs, worst first
Each starts from `Company.with_two_faults()`, unless it says otherwise.

1. **A failed repair is lost when the tap that reports it isn't saved.**
   - Input: Ivy starts a visit and taps "Fire door: Failed". Mo claims a fix for the door, and her line asks her to mark it again if she checks that. She loses her signal and taps Failed again. A minute later the signal is back, and she finishes. A recheck does the same, and so does a reload before she finishes.
   - Right: her line says that the tap wasn't saved, and she can't finish until she marks it again. NOTES.md promises that for any last tap that isn't what's saved.
   - Seen: the bar says "Saved", and the visit finishes. The only signs are the line's earlier request and a general "The server can't be reached", which a reload clears. The door isn't a failed repair, the Depot has no setback, and Mo's fix is still waiting. Past its deadline it's Check due and not Late, so Mo isn't chased.
2. **A fix is announced as recorded, and isn't saved.**
   - Input: Mo records "Done" for the door while every reply is lost for a minute (`:lost_reply(test_server.every_time)`). With the network back, he sees the fix and withdraws it. An hour later, without reloading, he records "Done" again.
   - Right: the fix is waiting, or he's told that it isn't.
   - Seen: "Recorded. The next visit will start with it", and "That was the same as your earlier try, so it's been saved only once". No fix is waiting, and the card still offers "Record a fix". After a reload, the same steps work.
3. **A photo that meets a takeover can never be sent.**
   - Input: Ivy fails the door, loses her signal and adds a photo. Five seconds later Ian takes over, and her signal returns. The page says "Take it over to carry on", and she does.
   - Right: she can send the photo. README.md says that an unsent one waits to be tried again, and a camera may have no other copy. A note gets "Try again" after the same steps.
   - Seen: the photo's only button is Remove. Finishing says "Wait for it, or remove it", and five minutes of waiting sends nothing.
4. **Searching the table of faults for "failed repair" finds none.**
   - Input: Mo claims a fix for the door, and Ivy fails it. She types "Failed repair" in the search on /faults.
   - Right: the door, whose row shows those words. A search for "lingering", "critical", "check due" or "fix claimed" finds its rows.
   - Seen: no rows, and Download CSV gives only the headings.
5. **A printed report hides its Critical ratings.**
   - Input: in Chromium, print a report that has a Critical failure, with background graphics off.
   - Right: Critical is at least as easy to read as Major.
   - Seen: "Critical" is pale gray on white, with no icon or outline, and is the faintest word on the page. Major is black and boxed.
6. **Sites that tie aren't always in the order of their names.**
   - Input: add sites called "Zürich", "École", "Ålesund" and " Yard", which has a stray space in front. Visit none, and open the list of sites.
   - Right: École comes before Zürich, and Yard after Mill. NOTES.md puts ties in the order of their names.
   - Seen: Yard, Depot, Mill, Zürich, Ålesund, École.

### For the owner to decide
README.md or NOTES.md allows each of these. I saw each, and each could hurt someone.
- **Another device can close a fault on a pass that was taken back.** Ivy passes the door, and taps Failed with no signal. The visit is finished from another device, and the fault closes. Her first screen then says only that the visit is over and that the server couldn't be reached, and never that her mark was lost.
- **A visit that's left open hides that its site is overdue.** After 41 days, the Depot's status is still "ivy has started a recheck", with no date, though its full visit was due two weeks earlier. A failure that's marked in an unfinished visit isn't shown to the manager in all that time.
- **A recheck also lists faults that have no claimed fix,** and can close them. The ticket names only the claimed ones. This is the open question in NOTES.md.
- **Twelve rechecks in a row push the routine items off the History tab.** The fridge's row is gone after twelve rechecks of the door.
- **A reload drops an unsent photo,** and the visit then finishes without it.
- **An unsaved failure goes without a warning if its area is then skipped.** Ivy fails an item with no signal, and writes a note. The admin skips its area before she marks it again. She can finish, and the report has neither the item nor the note.

## 8 January 2027, a second look

This one went where the first hadn't. In scenes I tried the admins' screens, two people on one form or note, invitations, admins who disable each other, and the table's sorts and CSV. With the built server and Chromium I tried uploads that are cut off, typing while a screen changes, twelve screens at 320 to 1,100 pixels, dark mode, nine tabs, forged requests from another origin, wrong or missing settings, two servers on one folder, and 400 sites with 16,000 faults. Again I found no fault in the server's labels, deadlines or access. I couldn't try a backup, since `stet deploy docker` needs a tool that this copy of Stet lacks.

### Bugs, worst first
Each starts from `Company.with_two_faults()`, unless it says otherwise. None is in the list above.

1. **A photo can never be sent after a weak signal or a short outage of the server.**
   - Input: from `Company()`, Ivy starts a visit, fails the door and adds a photo while her requests are lost for two minutes (`:lost_request(test_server.every_time)`). In Chromium, it's enough to cut the connection for a minute in mid-upload, or to stop the server for 45 seconds.
   - Right: once the server can be reached, she can send it. README.md says that an unsent photo waits to be tried again, and a camera may have no other copy. She does get "Try again" if the browser knew that it was offline.
   - Seen: "This may or may not have been saved. Please check." The server has no photo, and the only button is Remove. Finishing says "Wait for it, or remove it", and five minutes of waiting sends nothing. Unlike the first review's bug 3, this takes no second person.
2. **An admin can undo a change of managers without being shown it.**
   - Input: Ann, a second admin, opens the Depot's settings and adds Max as a manager. Meanwhile the first admin replaces Mo with Meg. Ann saves, chooses "Keep mine", and saves again.
   - Right: before she chooses, she sees that Mo was taken off and Meg put on, since that decides who may read the site. A clash over a note quotes the other text.
   - Seen: all that she's told of it is "Manager ids: This changed while you were editing". The form still shows Mo and Max, and never names Meg. Afterward Mo has the Depot again, and Meg has no site. A clash over the skipped areas doesn't show the other choice either.
3. **A doubled space gets a twin item onto the checklist, and a returned fault is then called new.**
   - Input: Ivy passes the door, and the admin retires it. The admin then adds `Fire  door` to the Hall, with two spaces between the words, and Ivy fails that. A no-break space, as from pasted text, is accepted too.
   - Right: "That item was retired. Restore it to keep its history", which is what `fire door ` gets. NOTES.md says that no two items in one area share a name, and these read the same on the page.
   - Seen: the checklist has "Fire door" twice. The fault is New, and Repeats says "Nothing has come back so far".
4. **Searching People for a site or an account's state finds nobody.**
   - Input: the admin disables Ivy, and types "Depot" and then "Disabled" in the search on /people.
   - Right: Mo and then Ivy, whose rows show those words. A search for "manager" finds Mo.
   - Seen: no rows for either, and neither column has a filter.
5. **A phone cuts off a site's status, and whether a repeat is still open.**
   - Input: an inspector called Alexandra Papadopoulos-Smith starts a recheck, and Mo opens the list of sites at 390 pixels. Or, with the standard checklist, open Repeats at 360 pixels for an item in Outside that has 4 returns and 5 failed repairs.
   - Right: both lines wrap. The ticket has the status say that it's a recheck.
   - Seen: the status runs out of its card and off the screen, ending "has started a reche", and the page scrolls sideways. On Repeats, "open now" is cut to "ope…".

### For the owner to decide
README.md or NOTES.md allows each of these. I saw each, and each could hurt someone.
- **A full visit with one mark still restarts the count.** At an overdue Depot, Ivy taps "Start a visit", passes the door and finishes. Nothing else was seen, and the site is no longer overdue. That's what the ticket set out to stop, and that button is still the main one.
- **A Critical failure can go unmailed until after its deadline.** With Mo disabled, the Depot still says "Managed by mo", and a site's settings offer him with no warning. A Critical failure on 1 March at 09:00 was first mailed to anyone on the 3rd at 07:00, 22 hours after its deadline.
- **Any inspector can erase a colleague's findings without a trace in the app.** Ian takes over Ivy's visit, which has a Critical failure and a photo, and discards it. Nobody is mailed, and her screen only says "finished or discarded". His dialog doesn't mention photos.
- **A claimed fix can put another item's Passed under the inspector's finger.** When Mo claimed a fix for the line that Ivy was looking at, it went to the top, and the next fault's buttons took the same spot. Nothing there said so.
- **Archiving a site silences its Critical, Late faults without asking.** They leave the table and every mail, and the form only mentions the totals.
- **A recheck can't record that the room was locked.** If its only fix is marked not seen, with a note, it can only be discarded. So the manager never learns why the fix is still waiting.
