# Reviews

## 2027-01-08, of 1a76454
One small bug was found. Nothing broke the three rules of SPEC.md.

### Bug: the request form refuses a favorite with exactly 30 other shades
- **Input.** The mill lists 31 shades. On "Post a request", a label ticks "Would accept" on all 31, picks Shade 1 as its favorite, and posts. Or it edits a request that has Shade 1 as its favorite and the other 30 ticked: it picks Shade 2 as the favorite, ticks Shade 1, and saves.
- **Right answer.** It's saved. That's one favorite and 30 other shades, which NOTES.md allows.
- **What happened.** Both times the form said "Choose up to 30 other shades." and saved nothing. The favorite's own "Would accept" box was still ticked, and was disabled, so the label couldn't clear it. Seen in Chromium, on the built server.

### For the owner to decide
Each of these was seen, and could hurt someone. The first four follow from choices in README.md and NOTES.md, and the last is in neither.
- **A rival can learn a batch's names for 1 kg, under another label's name.** Eve was invited for 12 kg, changed to 1 kg, renamed herself "ann" and committed. The planner's screen listed "ann" twice. Once it was confirmed, Eve had Ann's and Bo's names, and Bo's phone number.
- **One label can fill a vat with kilos that it wasn't invited for.** Invited for 12 kg, Eve changed to 5,000 and committed, and the lot was ready to confirm.
- **A name in the terms gets out before confirmation.** Every invited label could read "With ann and bo", and terms can't be corrected.
- **A label can tell that another was disabled.** Bo read "Declined" both after withdrawing and after being disabled, but only then did his 13 kg leave his other shade on the board.
- **A partner can take back its name after confirmation.** Bo renamed himself "?" and cleared his contact details, and that's all that Ann then saw on their confirmed batch. Should a batch keep the details that it was confirmed with?

### What was tried, and held
All but the last were on the built server, with a mail relay of the reviewer's own.
- **Plans.** 800 drawn seasons kept the rules for any size. The 565 of them that were compared with an exhaustive search were all the best, including 300 with 15 to 17 requests. Lopsided seasons of 2,000 requests took 0.1 s at most.
- **Races and crashes.** Six labels and two planner loops committed, withdrew, moved, confirmed and called off at once, with each answer sent twice and five kills of the server. All 124 lots weighed what was committed to them, and none was confirmed short.
- **The page, in Chromium.** Moving with two requests in the same lots, and with Escape, Back, a restart or an ended session during the question. Confirming as a label withdraws. Editing a request in two tabs, and odd kilos. The plan's terms through leaving shades out, a refusal and a restart.
- **Size, in Chromium.** With 2,000 requests and 30 or 300 shades, the board, a shade, the plan and a batch each loaded within 4 s, and a plan of 284 vats was sent.
- **Accounts and mail.** Strangers and labels calling the mill's queries, a planner inviting again or deleting an invited admin, and a disabled invitee. Shade names with accents, emoji, markup and line breaks, addresses that aren't ASCII, and a relay that defers one recipient.
- **A deadline** that passes while its batch is on the screen, in a scene.

A plan that's too large to send, and a start on an earlier release's data, weren't tried.
