# Notes

## Open questions
None.

## Who may see and do what
Nobody joins without an invitation, and a visitor sees only the sign-in form.

| Person | Sees | Does |
|-|-|-|
| Site manager | The checklist, and the faults and finished visits of their own sites | Records a fix for an open fault, and withdraws one between visits |
| Inspector | The checklist, and every site | Starts a visit or a recheck, marks its items, rates its failures, and finishes or discards it. Takes over a colleague's |
| Admin | The checklist, every site, and people's email addresses | Keeps the sites, the checklist and the accounts, and says who manages each site |

## Rules that always hold
1. A manager's claim never closes a fault. Only an inspector's later pass does.
2. An item that wasn't seen keeps its state: its fault, its label and any fix that's waiting.
3. An item's first failure at a site is *new*. A failure while its fault is open is *lingering*. A failure after a pass is *returned*, if the item ever failed there before.
4. Every open fault is on the site's next visit, even if that's a recheck, or its item has been taken off the checklist.
5. A visit opens with the claimed fixes at the top.
6. Only an inspector records a visit, in their own name, and it goes after the site's earlier ones.
7. A finished visit has the marks and ratings that were made, and is never changed or removed.
8. Only a site's own manager claims a fix there, in their own name, and only for an open fault.
9. Nobody is blamed for a failed repair that the inspector hadn't been shown.
10. A claimed fix is never lost or replaced. It waits until a visit records it, or a manager of the site withdraws it while no visit is under way there. So one that's waiting at any time during a visit is still there when that ends, waiting or recorded.
11. A manager learns nothing about a site that isn't theirs.
12. Only an admin changes the sites or the checklist, and no site or item is ever deleted.
13. No visit closes a fault in the name of the person whose fix was waiting on it.
14. No visit closes a fault on a pass that's more than seven days old.
15. Finishing a visit loses no note or photo of an item that it lists, whatever its mark.
16. While a fault stays open, its deadline never moves later, whatever anyone does.
17. An open fault is flagged exactly when it's past its deadline. No claim or withdrawal leaves it unflagged.
18. No mail tells anyone about a site that they may not see when it's sent.
19. No recheck changes when a site's next visit is due.
20. A mark on a recheck has just the effect on its fault that it would have on a full visit.
21. The page never says that a mark or a fix was saved when it wasn't.
22. While its tab is open and its visit is theirs, an inspector can always send an acceptable photo, and it's kept once.
23. An overdue site that isn't archived always says so.

## Other rules that people will notice
- A fix that fails its check is lingering, and is also flagged as a *failed repair*. A returned fault that fails again is lingering, and its count of returns stays.
- A *setback* of an item at a site is a return or a failed repair. Sites are ranked by their setbacks, over all their visits.
- Each account has one role, and admins don't inspect.
- A disabled manager stays on their sites until an admin takes them off.
- A site has one visit under way at a time. Its marks count for nothing until it's finished.
- An item with no mark is recorded as not seen. A visit can't be finished until at least one item has passed or failed.
- An item with no mark drops off a visit if it's taken off the site's checklist and has no open fault. Any note on it goes too.
- If what's saved isn't the inspector's last tap on an item in this browser, its line says so, and the visit can't be finished there until they mark it again. That outlasts a reload, a closed tab and a sign-out, and never applies to another person or another visit. The same mark from another device clears the warning, and a different one doesn't.
- That includes a lost tap on the mark that's already saved, if it would have tied a failure to a claimed fix, or renewed a pass that's now too old. A lost tap that would have changed nothing gets no warning. Finishing waits for any tap that's still on its way.
- A rating that isn't saved is treated in the same way. Any new rating in that browser clears its warning, and so does any mark but Failed.
- A visit can't be finished from a tab that has one of its photos unsent. Such a photo has Try again, unless it isn't a picture, is too large, or its visit is over. So a seventh can be sent once another is removed. One that arrived without a reply counts as sent as soon as its line shows it.
- A note that can't be saved, as when its visit was finished elsewhere, is quoted at the top of every screen until its writer discards it.
- A visit is dated when it's finished. One that's taken over keeps its marks, and is reported in the new inspector's name.
- A fault has one claimed fix at a time. It can be claimed during a visit, but can't be withdrawn until that's finished or discarded.
- A fix that's recorded again after a withdrawal is a new one, even in the same words and after a lost reply. The same goes for starting or taking over a visit, inviting someone, changing a role, disabling an account and retiring an item. A form that's still open from a try that was saved says so, and needs one more press.
- An inspector whose own fix is waiting may fail the item or mark it not seen, but can't pass it. Nor can they finish a visit in which it's passed, and that refusal names the items.
- A pass on an open fault is good for 168 hours from when it was last marked. After that its line asks for it again, and finishing is refused, naming the items. Any new mark clears that, even Passed, but a takeover, a note or a photo doesn't. No other mark goes stale. A pass that was saved without its time counts from its visit's start.
- A fix that's claimed after the inspector has failed the item waits for the next visit, unless they mark the item again. If they've passed it, the fix is recorded with that pass.
- An open fault shows the latest note and the latest photos from the failures since its last pass.
- A finding takes up to six photos of 12 MB each. Only inspectors see them before the visit is finished. They keep their location, as evidence.
- One checklist serves every site, and a site can skip the areas that it lacks. A reworded item keeps its history, and a report has the wording from when the item was last marked.
- No site, area or item can be added with, or renamed to, the name of another site, another area, or another item in its area. Names that differ only in case, or in the number or kind of spaces around their words, are one name. Twins that an earlier release saved keep their names and their own histories, and can be changed in every other way.
- A visit is due the site's number of days after its last full one, and is overdue from the next day, in the reader's time zone. While a visit is under way, the site's status says who has started it, and only gives the due date if that has passed.
- Sites that tie, in the ranking or by their due dates, come in the order of their names.
- The rows of squares show the last 12 visits, though labels and counts go by all of them.
- An archived site keeps its history and is left out of the totals. It takes no fixes or marks, and a visit that's under way there waits until it's restored.
- A manager who is given another role loses their sites, even if it's by a second invitation. Anyone whom an earlier release left on a site is dropped when its settings are next saved.

## Rechecks
- A visit is either *full* or a *recheck*, and its kind never changes. One that was saved without a kind is full, even if it's still under way. Whatever these notes say of a visit goes for both.
- A recheck lists the claimed fixes and then the other open faults. One that isn't marked is reported as not seen. It skips every other item, which can't be marked and isn't in its report.
- It can only be started while a fix is waiting at the site, and is only offered then.
- While either kind is under way, a site's page has one button, which opens it. Asking for either kind from a screen that's out of date opens it too.
- It's numbered with the site's other visits, as in "Visit 2 (recheck)". That's its name on its own screen, in its report, in the list of visits, in an item's history and on its squares. The site's status says that a recheck has been started. Mail and the ranking just call it a visit.

## Severities and deadlines
- A failure is Critical, Major or Minor. It starts with its open fault's severity, or else Major, and can be rerated until the visit is finished. Tapping Failed again keeps the rating, and any other mark drops it. A failure that was saved without a rating is Major.
- Rerating isn't marking again, so it never makes a failed repair of a fix that was claimed meanwhile.
- Critical allows 24 hours, Major 168 and Minor 720, from when the visit is finished. An open fault has its latest failure's severity, and the earliest deadline that any failure since its last pass gives.
- After its deadline, by the server's clock, an open fault is *Late*, or *Check due* while a fix is waiting. It isn't flagged at the deadline itself. An archived site's deadlines run on.
- Fault cards, a visit's lines, the table and its CSV give the severity, the flag and the deadline, in the reader's time zone. Reports and histories give each failure's own rating.
- The table, each group on a site's page, and each mail put the earliest deadline first. Ties go by site name, and then by walking order.
- The card of a returned fault or a failed repair shows the last fix that any visit recorded for that item there, however long ago.

## Mail
- Each mail lists faults with their site, area, item, severity, deadline in UTC, and a link to the item's history.
- When a visit with failures is finished, each of the site's managers gets one mail of those failures, with the severities and deadlines that the visit left them with. One who is no longer its manager when that's sent gets nothing.
- A visit's mail isn't held for someone who can't have it yet. If its site is archived, or its manager is disabled or hasn't accepted their invitation, it's dropped for good.
- At 07:00 UTC each day, managers get one mail of their Late faults, inspectors one of those with Check due, and admins one of both. The list is as it stands when the mail is sent, and an empty one isn't sent.
- If the server was down at 07:00, that day's mail goes when it's back. Earlier days' are skipped, so a server that's back before 07:00 sends nothing until then.
- An account that's disabled, or hasn't accepted its invitation, gets none of these mails, and an archived site is in none.
