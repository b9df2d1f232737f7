# Notes

## Open questions
None.

## Rules that always hold
1. A request's kilos are committed to one batch at most, however many shades or invitations it counts toward.
2. No batch is confirmed with fewer committed kilos than its shade's minimum.
3. Nobody's kilos are in a batch of a shade that they didn't accept.
4. A shade's name and color never change, and it isn't removed while a request or a batch names it, so it stays the shade that people accepted.
5. Only a label answers its invitations, and it can commit its kilos only while one is open. Committing changes nothing else about the request.
6. A committed request can't be changed or removed. It leaves its batch only if its label withdraws, moves it or is disabled, or the batch is called off.
7. A batch that has been confirmed or called off stays so, nobody joins or leaves a confirmed one, and a called-off one holds no request.
8. A label is shown another's name and contact details only on a confirmed batch that both are in, and never on another batch or on the board.
9. What a request's yarn is for is seen only by its label and the mill.
10. Only the mill lists shades, invites, confirms and calls off.
11. No batch is confirmed with kilos of a label that's disabled at that moment.
12. Nobody but its owner changes or removes the name and contact details of an account that has joined.
13. No plan puts a request in two vats or in a shade that it doesn't accept, or has a vat below its minimum.
14. Sending a plan makes all of its invitations, exactly as the planner saw them, or none.
15. A move happens whole or not at all. It never leaves the kilos in both batches, or in neither.
16. Only a label moves its own kilos, and only to a batch that the request is invited to, in a shade that it accepts.
17. An invitation goes to exactly the requests that the planner saw ticked, and each of those that has to compromise was marked so.
18. A vat's drawing agrees with the kilos beside it, for any number of requests.
19. The request form saves every choice of shades that the rules allow.

### Who may see and do what
| Person | Sees | Does |
|-|-|-|
| A visitor | The sign-in screen | Joins as a label |
| A designer, whose account is one label | The board without names, their own requests, and the batches that they're invited to | Posts, edits and removes their requests. Commits, declines, withdraws and moves its kilos |
| A planner | Every request and batch, with names, and the plan | Keeps the shades. Invites by hand or sends the plan. Extends, confirms and calls off. Takes down an uncommitted request. Invites and disables designers |
| An admin | The same | The same, and gives roles |

## Other rules
- Anyone may join as a label, under any name.
- The mill may invite again, under any name, or delete someone who hasn't accepted.
- Kilos are whole numbers from 1 to 5,000, and a request is never split between batches.
- A request names one favorite and up to 30 other shades. The favorite never counts among them, even if its "Would accept" is ticked. A label can have 25 uncommitted requests before it's refused another.
- The mill's own people can't post requests, and a label that has requests can't be given a role at the mill.
- No two shades share a name, whatever its capitals. A shade that no request or batch names can be removed. Any other can be retired, unless it has an open invitation.
- A retired shade leaves the board and can't be added to a request, but a request that already has it may keep it. If the mill retires or removes a shade that's ticked in an open form, and isn't saved yet, the tick goes with it.
- The search on the mill's Requests screen reads each row's label, purpose, kilos and shade names, including retired ones.
- A vat is drawn in its shade up to its weight, with favorites solid and compromises striped. On a batch's screen, committed kilos are solid and those yet to answer are faint. Requests that are too small to draw apart have no lines between them.
- Every label sees each request's kilos and favorite, beside "Another label", and that's all it sees of who has to compromise.
- The suggested group is everyone whose favorite the shade is, and then the fewest other requests that fill the vat, largest first and then oldest. The planner may choose another group.
- The invitation form starts with the suggested group ticked, and its ticks stay as they are when the suggestion changes. Of the requests that can be ticked, just those that are ticked and prefer another shade read "Has to compromise", also when inviting more. The heading above the form is about the suggested group.
- While a first invitation's ticks aren't the group that's suggested now, the form says so and offers to tick that group. That sends nothing, and keeps the terms and the time to answer.
- An invitation is refused whole if, by the time that it arrives, one of its requests has to compromise and wasn't marked so. The form then shows the mark, and can be sent again.
- A shade has one open invitation at a time, and its first group has to be able to fill the vat. More requests can be invited later.
- An invitation is open for 3, 7 or 14 days. After that nobody can commit, unless the planner gives another week, but commitments stand and the batch can still be confirmed.
- Every invited label reads the terms. Keeping names out of them is up to the planner.
- A label may change its kilos between being invited and committing, since that's how a small gap gets closed.
- A label may withdraw until the batch is confirmed.
- A label that has declined or withdrawn can still commit while the invitation is open. Meanwhile its kilos don't count toward that shade.
- The minimum that's in force at confirmation counts, since it's the mill's to set. A batch of exactly the minimum is full, and a vat has no maximum.
- Confirming takes only the committed requests. Calling off frees them all.
- Labels get an email when they're invited, and when a batch that they committed to is confirmed or called off. No email names a label.
- Disabling a label frees its commitments in every batch that's neither confirmed nor called off, even if the time to answer has run out. It stays in its confirmed batches, where its partners still see its name. Nobody is emailed. A start does the same for any label that an earlier release disabled.
- If a label has kilos to free, the mill is asked before disabling it, and told the kilos in each lot. If those have changed by the time that it answers, nothing happens and it has to choose again.
- A disabled label gets no emails. Its uncommitted requests count toward no shade and can't be invited. They stay in the planner's list, where they read "Label disabled", are left out of the kilos that are wanted, and can still be removed.
- While a label is disabled, a batch doesn't show or count its unanswered or freed requests as yet to answer. The mill reads "Label disabled". Other labels read "Declined", as they would if it had withdrawn.
- Enabling a label commits nothing. Its freed requests count toward their shades again, are still invited, and can be committed while the invitation is open.

### Moving kilos
- An open invitation offers to move a request's kilos to it from another batch, unless that batch is confirmed or the request no longer accepts this shade. Plain committing refuses such kilos. Kilos never move out of a confirmed batch.
- The label is asked first. The question names the shade and lot that the kilos would leave, and warns that the others there may be left short.
- A move changes nothing else about the request, and nobody is emailed. The batch that it leaves may fall below its minimum, and may have run out of time.
- On the batch that it left, the request reads "In another batch", and can be moved back while that invitation is open. If its kilos are later freed, it's as if it had withdrawn from there, so it reads "Declined".
- A move is refused, with the reason, if by the time of the yes this invitation has closed, the kilos have changed or left the batch that the question named, or that batch has been confirmed. Other labels' answers don't stop it, and nor does a change that has been undone, such as a deadline that passed and was extended.

### The plan
- It plans with every shade that isn't retired and has no batch gathering. The planner can leave shades out and put them back, and that choice isn't saved.
- It plans with every uncommitted request, except a disabled label's, and one that's yet to answer in a gathering batch, even an overdue one. One that has declined, or no longer accepts that batch's shade, is free for other shades. Only those that are yet to answer are counted as set aside.
- It has one vat at most for each shade. The best plan dyes the most kilos, then has the fewest compromises, and then the fewest vats. The same data gives the same plan.
- A request compromises whenever it's placed outside its favorite, even if that's retired, gathering or left out. One that accepts none of the shades is left over, and counts among the kilos planned with.
- With up to 8 shades and 14 requests, the plan is the best. A larger one says that it may not be, unless it's known to be.
- At any size, it dyes no fewer kilos than inviting the board's first suggested group again and again would, if each group committed and no shade was invited twice.
- At any size, no request is left over that accepts one of its vats, and those left over couldn't fill another of the shades. Nobody compromises whose favorite is in the plan, if their vat would be full without them.
- Its vats are in order of shade name, whatever the capitals or accents, and sending numbers the lots in that order. Each becomes an ordinary batch with its own terms and the usual emails, and all have the same time to answer.
- The plan on the screen doesn't follow other people's changes, so that what's sent is what was read. It's worked out again when a shade is left out or put back, when the planner asks, and when sending is refused. The terms that were typed for a shade are kept until they're sent or the page is reloaded.
- Sending is refused if one of its requests has other kilos or shades than it was planned with, one of its shades has another minimum, or any of them can no longer be planned with. Nothing else stops it, such as a new request, a change to one that's left over, or a change that has been undone.
