# Notes

## Open questions
The brief is silent on these. Each says what the app does until the owner decides otherwise.

- **Is a claimed fix that fails its check "lingering" or "returned"?** It's lingering, since a claim never closes a fault and no pass came between. It's also flagged as a *failed repair*.
- **Does a returned fault stay "returned" if it fails again?** No, it's then lingering. Its count of returns stays.
- **What counts as "mending the same thing"?** Each *setback* of one item at one site, which is a return or a failed repair. Sites are ranked by their setbacks, over all their visits.
- **May an admin inspect?** No. Each account has one role, so an admin who also inspects needs a second account.

## Who may see and do what
Nobody joins without an invitation, and a visitor sees only the sign-in form.

| Person | Sees | Does |
|-|-|-|
| Site manager | The checklist, and the faults and finished visits of their own sites | Records a fix for an open fault, and withdraws one that hasn't been checked |
| Inspector | The checklist, and every site | Starts a visit, marks its items, and finishes or discards it. Takes over a colleague's |
| Admin | The checklist, every site, and people's email addresses | Keeps the sites, the checklist and the accounts, and says who manages each site |

## Rules that always hold
1. A manager's claim never closes a fault. Only an inspector's later pass does.
2. An item that wasn't seen keeps its state: its fault, its label and any fix that's waiting.
3. An item's first failure at a site is *new*. A failure while its fault is open is *lingering*. A failure after a pass is *returned*, if the item ever failed there before.
4. Every open fault is on the site's next visit, even if its item has been taken off the checklist.
5. A visit opens with the claimed fixes at the top.
6. Only an inspector records a visit, in their own name, and it goes after the site's earlier ones.
7. A finished visit is never changed or removed.
8. Only a site's own manager claims a fix there, in their own name, and only for an open fault.
9. Nobody is blamed for a failed repair that the inspector hadn't been shown.
10. A claimed fix is never lost. It waits until a visit records it, or a manager of the site withdraws it.
11. A manager learns nothing about a site that isn't theirs.
12. Only an admin changes the sites or the checklist, and no site or item is ever deleted.

## Other rules that people will notice
- A site has one visit under way at a time. Its marks count for nothing until it's finished.
