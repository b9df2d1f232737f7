# Reviews

## 2027-01-08, of 1a76454
One small bug was found. Nothing broke the three rules of SPEC.md.

*Since then, the bug has been fixed, and the owner has let all five questions stand as built.*

### Bug: the request form refuses a favorite with exactly 30 other shades
- **Input.** The mill lists 31 shades. On "Post a request", a label ticks "Would accept" on all 31, picks Shade 1 as its favorite, and posts. Or it edits a request that has Shade 1 as its favorite and the other 30 ticked: it picks Shade 2 as the favorite, ticks Shade 1, and saves.
- **Right answer.** It's saved. That's one favorite and 30 other shades, which NOTES.md allows.
- **What happened.** Both times the form said "Choose up to 30 other shades." and saved nothing. The favorite's own "Would accept" box was still ticked, and was disabled, so the label couldn't clear it. Seen in Chromium, on the built server.

### For the owner to decide
Each of these was seen, and could hurt someone. The first four follow from choices in README.md and NOTES.md, and the last is in neither.
- **A rival can learn a batch's names for 1 kg, under another label's name.** Eve was invited for 12 kg, changed to 1 kg, renamed herself "ann" and committed. The planner's screen listed "ann" twice. Once it was confirmed, Eve had Ann's and Bo's names, and Bo's phone number.
- **One label can fill a vat with kilos that it wasn't invited for.** Invited for 12 kg, Eve changed to 5,000 and committed, and the lot was ready to confirm.
- **A name in the terms gets out before confirmation.** Every invited label could read "With ann and bo", and terms can't be corrected.
- **A label can tell that another was disabled.** Bo read "Declined" both after withdrawing and after being disabled, but only then did his 13 kg leave his other shade on the board.
- **A partner can take back its name after confirmation.** Bo renamed himself "?" and cleared his contact details, and that's all that Ann then saw on their confirmed batch. Should a batch keep the details that it was confirmed with?

### What was tried, and held
All but the last were on the built server, with a mail relay of the reviewer's own.
- **Plans.** 800 drawn seasons kept the rules for any size. The 565 of them that were compared with an exhaustive search were all the best, including 300 with 15 to 17 requests. Lopsided seasons of 2,000 requests took 0.1 s at most.
- **Races and crashes.** Six labels and two planner loops committed, withdrew, moved, confirmed and called off at once, with each answer sent twice and five kills of the server. All 124 lots weighed what was committed to them, and none was confirmed short.
- **The page, in Chromium.** Moving with two requests in the same lots, and with Escape, Back, a restart or an ended session during the question. Confirming as a label withdraws. Editing a request in two tabs, and odd kilos. The plan's terms through leaving shades out, a refusal and a restart.
- **Size, in Chromium.** With 2,000 requests and 30 or 300 shades, the board, a shade, the plan and a batch each loaded within 4 s, and a plan of 284 vats was sent.
- **Accounts and mail.** Strangers and labels calling the mill's queries, a planner inviting again or deleting an invited admin, and a disabled invitee. Shade names with accents, emoji, markup and line breaks, addresses that aren't ASCII, and a relay that defers one recipient.
- **A deadline** that passes while its batch is on the screen, in a scene.

A plan that's too large to send, and a start on an earlier release's data, weren't tried.

## 2027-01-08, a second review, of 082c72c
The code is the same as at 1a76454, so the bug above stands. Two more small bugs were found, both on the page and both seen in Chromium on the built server. Nothing broke the three rules of SPEC.md.

*Since then, both bugs have been fixed, and the owner has answered both questions, as NOTES.md says.*

### Bug 1: searching the mill's requests for a shade doesn't find them
- **Input.** Ann, Bo and Cy have Oat as their favorite, and Ed would accept it. Di has Moss, and Flo wants Moss for "Coats". The planner opens Requests, and types "Oat" in Search, and then "Moss".
- **Right answer.** The rows that show that shade are listed. The box says only "Search", and it finds what's in each of the other columns.
- **What happened.** "Oat" listed only Flo's coats, as "1–1 of 1", and none of the four requests for Oat. "Moss" gave "No results". Nothing says that shades aren't searched, so the planner may take it that nobody wants one.

### Bug 2: a full vat with many requests is drawn as if it were empty
- **Input.** A navy shade (#1f2a44) needs 400 kg, and is the favorite of 80 requests of 5 kg. Open the board in a window that's 1,280 pixels wide.
- **Right answer.** The vat is navy up to its line, as it is for 10 requests of 40 kg. README.md allows for 2,000 requests in 30 shades, where a vat with 80 is ordinary.
- **What happened.** There was no navy in it. It was pale gray, almost the same as the empty part above the line, and so was one with 100 requests. With 40 it was thin stripes. The words beside it were right.

### For the owner to decide
- **Should the invitation form follow the suggested group while nobody has touched its ticks?** Moss needed 25 kg, with Di (10 kg) and Ann (20 kg, prefers Oat) ticked. While the planner typed the terms, Flo posted 15 kg with Moss as her favorite. The heading changed to "nobody has to compromise" and Ann lost her "Has to compromise" badge, but the ticks stayed. So sending invited Ann, and left Flo out.
- **Should the mill's Requests screen mark a disabled label's requests?** With Flo disabled, her 9 kg looked like any other row, and counted in "75 kg is wanted". The Plan screen had 66 kg.

### What was tried, and held
All of it was on the built server.
- **An earlier release's data.** A start on what 9357621 had saved kept every lot and the partners' names, and freed a disabled label's kilos. Moving, enabling and confirming then worked, and an old tab that tried to disable a label was told to reload.
- **Damaged data.** A log that was empty, missing or overwritten in the middle stopped the start, and so did a second server on the same folder, and DATA_THERE with no data. A log that was cut short started with what was left, and the store said so in its output.
- **A plan that's too large.** One of 60,000 requests was refused whole, with "the request is too large", and was then sent in two parts as README.md says.
- **Size, in Chromium.** The invitation form, Requests and People each loaded within 1.5 s, and a tick took 0.6 s at most. That was with 20,000 requests, and with 2,000 that accept all 30 shades.
- **Accounts.** Of two admins who disabled or demoted each other at once, just one succeeded, 60 times out of 60. Also tried: ADMIN_EMAIL set to a label, an invitee or a disabled admin, joining with a wrong code or an invited address, and a planner demoted with the plan open.
- **Names in the page itself.** The HTML of eight screens named a label only to its partner after confirmation, when fetched as a visitor and as three labels. Markup in a purpose stayed text. A half-typed request didn't reach the next label to sign in on that browser.
- **Changes under an open question or form.** Confirming, calling off and withdrawing as the batch or its minimum changed, removing a request or a shade as the rows shifted, and a favorite retired before posting. Terms never came back under the wrong shade after a reload or Back.
- **Odd input.** Minimums such as "1,200" and "12,5" in British and German browsers, malformed colors, and some of the mill's screens at a phone's width.

`stet release`, the Docker image, restoring a backup and a mail outage of several days weren't tried.
