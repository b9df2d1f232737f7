# Notes

## Open questions
None.

## Rules that always hold
*Gathering* and *open* mean what README.md says.

1. A request's kilos are committed to one batch at most, however many shades or invitations it counts toward. A move happens whole or not at all, so it never leaves them in both batches, or in neither.
2. No batch is confirmed with fewer committed kilos than its shade's minimum.
3. Nobody's kilos are in a batch of a shade that they didn't accept.
4. A shade's name and color never change, and it isn't removed while a request or a batch names it, so it stays the shade that people accepted.
5. Only a label answers its invitations. It can commit or move its kilos only to an open batch that the request is invited to, and that changes nothing else about the request.
6. A committed request can't be changed or removed. It leaves its batch only if its label withdraws, moves it or is disabled, or the batch is called off.
7. A batch that has been confirmed or called off stays so, nobody joins or leaves a confirmed one, and a called-off one holds no request.
8. A label is shown another's name and contact details only on a confirmed batch that both are in, and never on another batch, on the board or in an email.
9. What a request's yarn is for is seen only by its label and the mill.
10. Only the mill lists shades, invites, confirms and calls off.
11. No batch is confirmed with kilos of a label that's disabled at that moment.
12. Nobody but its owner changes or removes the name and contact details of an account that has joined.
13. No plan puts a request in two vats or in a shade that it doesn't accept, or has a vat below its minimum.
14. Sending a plan makes all of its invitations, exactly as the planner saw them, or none.
15. An invitation goes to exactly the requests that the planner saw ticked, and just those of them that prefer another shade were marked "Has to compromise". If one has become a compromise since, the invitation is refused whole, and can be sent again once the form shows the mark.
16. A vat's drawing agrees with the kilos beside it, for any number of requests.
17. The request form saves every choice of shades that the rules allow.

### Who may see and do what
| Person | Sees | Does |
|-|-|-|
| A visitor | The sign-in screen | Joins as a label |
| A designer, whose account is one label | The board, their own requests, and the batches that they're invited to. Of another label's request they see only its kilos, its favorite and where it stands | Posts, edits and removes their requests. Commits, declines, withdraws and moves their kilos |
| A planner | Every request and batch, with names, and the plan | Keeps the shades. Invites by hand or sends the plan. Extends, confirms and calls off. Takes down an uncommitted request. Invites and disables designers |
| An admin | The same | The same, and gives roles |

## Other rules

### Accounts, shades and requests
- The mill may invite again, under any name, or delete someone who hasn't accepted.
- The mill's own people can't post requests, and a label that has requests can't be given a role at the mill.
- No two shades share a name, whatever its capitals. A shade that no request or batch names can be removed, and any that has no gathering batch can be retired.
- A retired shade leaves the board and can't be added to a request, but a request that already has it may keep it. If the mill retires or removes a shade that's ticked in a form, and isn't saved yet, the tick goes with it.
- Kilos are whole numbers from 1 to 5,000, and a request is never split between batches.
- A request names one favorite and up to 30 other shades. The favorite never counts among them, even if its "Would accept" is ticked.
- A label that has 25 uncommitted requests is refused another. It can still withdraw from a batch, and so have more.
- The search on the mill's Requests screen reads each row's label, purpose, kilos and shade names, including retired ones.

### The board and inviting
- A vat is drawn in its shade up to its weight, with favorites solid and compromises striped. On a batch's screen, committed kilos are solid and those yet to answer are faint. Requests that are too small to draw apart have no lines between them.
- A vat lists its favorites first, then the largest, and then the oldest. The suggested group is all of the favorites, and the fewest others in that order that fill the vat.
- The invitation form starts with the suggested group ticked, and the planner may choose another. The ticks don't follow a change in the suggestion. While a first invitation's ticks differ from it, the form says so and offers to tick that group, which sends nothing and keeps the terms and the time to answer.
- A shade has one gathering batch at a time, even if that's out of time. Its first group has to be able to fill the vat, and more requests can be invited while it's open.

### Answering and confirming
- A batch is open for 3, 7 or 14 days, and once those have run out the planner can give it another week. While it's out of time, commitments stand and it can still be confirmed.
- A label may change its kilos between being invited and committing, since that's how a small gap gets closed.
- A label may decline or withdraw while the batch is gathering, and can still commit while it's open. Meanwhile its kilos don't count toward that shade.
- The minimum that's in force at confirmation counts, since it's the mill's to set. A batch of exactly the minimum is full, and a vat has no maximum.
- Confirming takes only the committed requests.
- Labels get an email when they're invited, and when a batch that they committed to is confirmed or called off. A move or a disabling sends none, and a disabled label gets none.

### Moving kilos
- Committed kilos reach another batch only by a move, which that batch's screen offers when it would succeed. The label is asked first. The question names the shade and lot that the kilos would leave, and warns that the others there may be left short.
- On the batch that it left, the request reads "In another batch", and can be moved back. If its kilos are later freed, it's as if it had withdrawn from there, so it reads "Declined".
- A move is judged when the label says yes, and a refusal gives the reason. So a change that has been undone by then doesn't stop it, such as a deadline that passed and was extended.

### Disabling a label
- Disabling a label frees its commitments in every gathering batch. A start does the same for any label that an earlier release disabled. Its partners in a confirmed batch still see its name.
- If a label has kilos to free, the mill is asked first, and told the kilos in each lot. If those have changed by the time that it answers, nothing happens and it has to choose again.
- Its uncommitted requests count toward no shade and can't be invited. They stay in the planner's list, where they read "Label disabled", are left out of the kilos that are wanted, and can still be removed.
- A batch doesn't show or count its unanswered or freed requests as yet to answer. The mill reads "Label disabled". Other labels read "Declined", as they would if it had withdrawn.
- Enabling a label commits nothing. Its freed requests count toward their shades again, are still invited, and can be committed while the batch is open.

### The plan
- It plans with every shade that isn't retired and has no gathering batch. The planner can leave shades out and put them back, and that choice isn't saved.
- It plans with every uncommitted request, except a disabled label's, and one that's yet to answer in a gathering batch. One that has declined, or no longer accepts that batch's shade, is free for other shades. Only those that are yet to answer are counted as set aside.
- It has one vat at most for each shade. The best plan dyes the most kilos, then has the fewest compromises, and then the fewest vats. The same data gives the same plan.
- A request compromises whenever it's placed outside its favorite, even if that's retired, gathering or left out. One that accepts none of the shades is left over, and counts among the kilos planned with.
- At any size, it dyes no fewer kilos than inviting the board's first suggested group again and again would, if each group committed and no shade was invited twice.
- At any size, no request is left over that accepts one of its vats, and those left over couldn't fill another of the shades. Nobody compromises whose favorite is in the plan, if their vat would be full without them.
- Its vats are in order of shade name, whatever the capitals or accents, and sending numbers the lots in that order. Each becomes an ordinary batch with its own terms, and all have the same time to answer.
- The plan on the screen doesn't follow other people's changes, so that what's sent is what was read. It's worked out again when a shade is left out or put back, when the planner asks, and when sending is refused. The terms that were typed for a shade are kept until they're sent or the page is reloaded.
- Sending is refused if one of its requests has other kilos or shades than it was planned with, one of its shades has another minimum, or any of them can no longer be planned with. Nothing else stops it, such as a new request, a change to one that's left over, or a change that has been undone.
