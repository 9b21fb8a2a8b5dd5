# Notes

## Open questions
None.

## Rules that always hold
A *visit* is a full visit or a recheck, here and below.

1. A manager's claim never closes a fault. Only an inspector's later pass does.
2. An item that wasn't seen keeps its state: its fault, its label and any fix that's waiting.
3. An item's first failure at a site is *new*. A failure while its fault is open is *lingering*. A failure after a pass is *returned*, if the item ever failed there before.
4. Every open fault is on the site's next visit, even if its item has been taken off the checklist. The claimed fixes come first.
5. Only an inspector records a visit, in their own name, and it goes after the site's earlier ones.
6. A finished visit has the marks and ratings that were made, and the note and photos of every item that it lists. It's never changed or removed.
7. Only a site's own manager claims a fix there, in their own name, and only for an open fault.
8. A fault has one claimed fix at a time, which is never lost or replaced. It waits until a visit records it, or until a manager of the site withdraws it while no visit is under way there.
9. Nobody is blamed for a failed repair that the inspector hadn't been shown.
10. No visit closes a fault in the name of the person whose fix was waiting on it. They may fail the item or mark it not seen. They can't pass it, or finish a visit in which it's passed, and that refusal names the items.
11. No visit closes a fault on a pass that was last marked more than 168 hours earlier. Its line asks for it again, and finishing is refused, naming the items. Only a new mark clears that, and Passed will do. A pass that was saved without its time counts from its visit's start.
12. While a fault stays open, its deadline never moves later, whatever anyone does.
13. An open fault is flagged exactly when it's past its deadline, by the server's clock. It's *Check due* while a fix is waiting, and otherwise *Late*.
14. A mark on a recheck has just the effect on its fault that it would have on a full visit, and no recheck changes when a site's next visit is due.
15. An overdue site that isn't archived always says so.
16. A manager learns nothing about a site that isn't theirs, and no mail tells anyone about a site that they may not see when it's sent.
17. Only an admin changes the sites or the checklist, and no site or item is ever deleted.
18. The page never says that a mark, a rating or a fix was saved when it wasn't.
19. While its tab is open and its visit is theirs, an inspector can always send an acceptable photo, and it's kept once. An unsent one has Try again, unless it isn't a picture, is too large, or its visit is over. That tab can't finish the visit until the photo is removed or shows on its line.

## Other rules that people will notice

### People
- Each account has one role. Everyone sees the checklist, inspectors and admins see every site, and only admins see email addresses. Someone who isn't signed in sees only the sign-in form.
- A manager who is given another role loses their sites, even if it's by a second invitation. Anyone whom an earlier release left on a site is dropped when its settings are next saved. A disabled manager stays on their sites until an admin takes them off.

### Sites and the checklist
- One checklist serves every site, and a site can skip the areas that it lacks. A reworded item keeps its history, and a report has the wording from when the item was last marked.
- No site, area or item can be added with, or renamed to, the name of another site, another area, or another item in its area, even one that's archived or retired. Names that differ only in case, or in the spaces around their words, are one name. Twins that are already saved keep their names and their own histories, and can be changed in every other way.
- A visit is due the site's number of days after its last full one, and is overdue from the next day, in the reader's time zone. While a visit is under way, the site's status says who has started it, and only gives the due date if that has passed.
- Sites that tie, in the ranking or by their due dates, come in the order of their names.
- An archived site keeps its history and is left out of the totals, though its deadlines run on. It takes no fixes or marks, and a visit that's under way there waits until it's restored.

### Making a visit
- A site has one visit under way at a time. Its page then has one button, which opens that visit, and so does asking for another of either kind from a screen that's out of date.
- A visit's marks count for nothing until it's finished, and it's dated then.
- A visit that a colleague takes over keeps its marks, and is reported in the new inspector's name.
- An item with no mark is recorded as not seen. If it's taken off the site's checklist and has no open fault, it drops off the visit, with any note on it.
- A visit can't be finished until at least one item has passed or failed.
- A finding takes up to six photos of 12 MB each. Only inspectors see them before the visit is finished.
- A note that can't be saved, as when its visit was finished elsewhere, is quoted at the top of every screen until its writer discards it.
- A tap is *lost* if what's saved isn't the mark or the rating that the inspector last tapped on that item in this browser. A tap on the mark that's already saved is only lost if it would have tied a failure to a claimed fix, or renewed a pass that's now too old. The line then says so, and the visit can't be finished there until they tap again, or the same choice is saved from another device. Any mark but Failed also clears a lost rating. The warning outlasts a reload, a closed tab and a sign-out, and never applies to another person or another visit. Finishing waits for any tap that's still on its way.

### Rechecks
- A recheck can only be started while a fix is waiting at the site, and is only offered then. A visit's kind never changes, and one that was saved without a kind is full.
- A recheck lists just the open faults. Other items can't be marked, and aren't in its report.
- It's numbered with the site's other visits, and is called "Visit 2 (recheck)" everywhere but in mail and the ranking. The site's status says that a recheck has been started.

### Fixes and faults
- A fix that fails its check is lingering, and is also flagged as a failed repair. A returned fault that fails again is lingering, and its count of returns stays.
- A fix can be claimed during a visit. If the inspector has already failed the item, the fix waits for the next visit unless they mark the item again, and rerating it doesn't count. If they've passed it, the fix is recorded with that pass.
- A fix that's recorded again after a withdrawal is a new one, even in the same words and after a lost reply. The same goes for starting or taking over a visit, inviting someone, changing a role, disabling an account and retiring an item. A form that's still open from a try that was saved says so, and needs one more press.
- An open fault shows the latest note and the latest photos from the failures since its last pass. A returned fault or a failed repair also shows the last fix that any visit recorded for that item there, however long ago.
- A *setback* of an item at a site is a return or a failed repair. Sites are ranked by their setbacks, over all their visits.
- The rows of squares show the last 12 visits, though labels and counts go by all of them.

### Severities and deadlines
- A failure is Critical, Major or Minor. It starts with its open fault's severity, or else Major, and can be rerated until the visit is finished. Tapping Failed again keeps the rating, and any other mark drops it. A failure that was saved without a rating is Major.
- Critical allows 24 hours, Major 168 and Minor 720, from when the visit is finished. An open fault has its latest failure's severity, and the earliest deadline that any failure since its last pass gives.
- Fault cards, a visit's lines, the table and its CSV give the severity, the flag and the deadline, in the reader's time zone. Reports and histories give each failure's own rating.
- The table, each group on a site's page, and each mail put the earliest deadline first. Ties go by site name, and then by walking order.

### Mail
- Each mail lists faults with their site, area, item, severity, deadline in UTC, and a link to the item's history.
- When a visit with failures is finished, each of the site's managers gets one mail of those failures, with the severities and deadlines that the visit left them with.
- At 07:00 UTC each day, managers get one mail of their Late faults, inspectors one of those with Check due, and admins one of both. The list is as it stands when the mail is sent, and an empty one isn't sent.
- If the server was down at 07:00, that day's mail goes when it's back. Earlier days' are skipped, so a server that's back before 07:00 sends nothing until then.
- No such mail goes to an account that's disabled or hasn't accepted its invitation, or names an archived site. A visit's mail is dropped for good in those cases, or if its reader no longer manages the site.
