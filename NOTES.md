# Notes

## Open questions
The brief is silent on these. Each says what the app does until the owner decides otherwise.

**These can do harm, so they should be decided before a release.**
- **May a manager who has become an inspector check their own earlier fix?** Yes, so one person can claim a fix and then close the fault. The report names them for both. The alternative is that they can only mark that item as not seen.
- **May a fix be withdrawn while a visit is under way?** Yes, until the inspector's mark is saved. So a manager who sees the check going badly, or whose inspector has no signal, can keep a failed repair off the record, and the claim leaves no trace. The alternatives are to refuse once a visit has started, or to keep withdrawn fixes in the history.
- **Should a pass go stale?** It doesn't. One that was marked weeks ago, perhaps by a colleague, closes its fault in the name of whoever finishes the visit, and on that day. The report shows it beside any fix that was claimed since. The alternative is to have old marks made again.
- **Should a photo's location be removed?** It isn't, so everyone who may see a photo can read where it was taken.

**These are matters of meaning.**
- **Is a claimed fix that fails its check "lingering" or "returned"?** It's lingering, since a claim never closes a fault and no pass came between. It's also flagged as a *failed repair*.
- **Does a returned fault stay "returned" if it fails again?** No, it's then lingering. Its count of returns stays.
- **What counts as "mending the same thing"?** Each *setback* of one item at one site, which is a return or a failed repair. Sites are ranked by their setbacks, over all their visits.
- **May an admin inspect?** No. Each account has one role, so an admin who also inspects needs a second account.
- **Does a disabled manager still count as a site's manager?** Yes. They can't sign in, but the site names them until an admin takes them off.

## Who may see and do what
Nobody joins without an invitation, and a visitor sees only the sign-in form.

| Person | Sees | Does |
|-|-|-|
| Site manager | The checklist, and the faults and finished visits of their own sites | Records a fix for an open fault, and withdraws one that hasn't been checked |
| Inspector | The checklist, and every site | Starts a visit, marks its items, and finishes or discards it. Takes over a colleague's |
| Admin | The checklist, every site, and people's email addresses | Keeps the sites, the checklist and the accounts, and says who manages each site |

## Rules that always hold
1. A manager's claim never closes a fault. Only an inspector's later pass does.
2. An item that wasn't seen keeps its state: its fault, its label and any fix that's waiting.
3. An item's first failure at a site is *new*. A failure while its fault is open is *lingering*. A failure after a pass is *returned*, if the item ever failed there before.
4. Every open fault is on the site's next visit, even if its item has been taken off the checklist.
5. A visit opens with the claimed fixes at the top.
6. Only an inspector records a visit, in their own name, and it goes after the site's earlier ones.
7. A finished visit has the marks that were made, and is never changed or removed.
8. Only a site's own manager claims a fix there, in their own name, and only for an open fault.
9. Nobody is blamed for a failed repair that the inspector hadn't been shown.
10. A claimed fix is never lost or replaced. It waits until a visit records it, or a manager of the site withdraws it before it's checked.
11. A manager learns nothing about a site that isn't theirs.
12. Only an admin changes the sites or the checklist, and no site or item is ever deleted.

## Other rules that people will notice
- A site has one visit under way at a time. Its marks count for nothing until it's finished.
- An item with no mark is recorded as not seen. A visit can't be finished until at least one item has passed or failed.
- An item with no mark drops off a visit if it's taken off the site's checklist and has no open fault. Any note on it goes too.
- If what's saved isn't the inspector's last tap on an item, its line says so, and the visit can't be finished from that tab until they mark it again. Nor can it while one of its photos is unsent.
- A note that can't be saved, as when its visit was finished elsewhere, is quoted at the top of every screen until its writer discards it.
- A visit is dated when it's finished. One that's taken over keeps its marks, and is reported in the new inspector's name.
- A fault has one claimed fix at a time. It can't be withdrawn once the inspector has marked the item with that fix on their screen.
- A fix that's claimed after the inspector has failed the item waits for the next visit, unless they mark the item again. If they've passed it, the fix is recorded with that pass.
- An open fault shows the latest note and the latest photos from the failures since its last pass.
- A finding takes up to six photos of 12 MB each. Only inspectors see them before the visit is finished.
- One checklist serves every site, and a site can skip the areas that it lacks. A reworded item keeps its history, and a report has the wording from when the item was last marked.
- No two sites, no two areas, and no two items in one area share a name.
- A visit is due the site's number of days after the last one, and is overdue from the next day, in the reader's time zone.
- Sites that tie, in the ranking or by their due dates, come in the order of their names.
- The rows of squares show the last 12 visits, though labels and counts go by all of them.
- An archived site keeps its history and is left out of the totals. It takes no fixes or marks, and a visit that's under way there waits until it's restored.
- A manager who is given another role loses their sites, even if it's by a second invitation. Anyone whom an earlier release left on a site is dropped when its settings are next saved.
