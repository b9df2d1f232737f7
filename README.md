# Dye Lot Partners

A cashmere mill only dyes yarn in batches above a minimum weight, which is more than most small knitwear labels need. This web app brings together labels whose colors overlap, so that they can fill a dye vat between them.

The mill's planner lists shades and their minimums. Each label posts a request with its kilos, its favorite shade and others that it would accept. The board shows which shades could fill a vat, and who would have to compromise. The planner invites a group to one shade, or has the Plan screen work out the vats for all of them and invites those in one go. Labels commit, decline, or move their kilos to another invitation. Once a vat is full the planner confirms its batch, and its labels learn each other's names.

A batch is *gathering* until it's confirmed or called off. It's *open* while it's gathering and its time to answer hasn't run out. SPEC.md is the owner's brief, and NOTES.md has the rest of the rules.

## A first batch
You need Stet, and Node 22.15 or later. This command starts the app on an empty data folder, with one admin, who can do all that a planner does.

    DATA=$(mktemp -d) ADMIN_EMAIL=mill@example.com ADMIN_PASSWORD=a-long-password stet run

**No mail is sent, so the codes to join are printed in that terminal,** on the line after "Your code to join". Open http://127.0.0.1:8080, and press **Sign out** whenever it's someone else's turn.

1. Sign in as mill@example.com, with a-long-password. On **Shades**, add Oat with a minimum of 30 kg, and Moss with 40.
2. Press **Create an account**. Enter ann@example.com, the name Ann and the password anns-long-password, and press **Join**. Copy the code from the terminal, and press **Join** again. Press **Post a request**, and ask for 18 kg for Scarves, with Oat as the favorite.
3. Join in the same way as bo@example.com, with the name Bo and the password bos-long-password. Ask for 12 kg for Hats, with Moss as the favorite, and tick **Would accept** under Oat.
4. As the mill, open Oat on the board. Both requests are ticked, and Bo's reads "Has to compromise". Press **Send invitations**.
5. As Ann, press **Open lot 1** and **Commit 18 kg**. Do the same as Bo, for 12 kg. Each sees the other only as "Another label".
6. As the mill, press **Open lot 1**, **Confirm batch** and **Confirm**.
7. As Ann, open Oat on **Batches**. Its partners are now "You" and "Bo", and Bo sees "Ann" there.

On the People screen, an admin can invite planners, and demote or disable another admin. Any planner can disable a label there.

## Limits
- **Anyone may join, under any name.** A rival can take another label's name, or commit 1 kg to learn who is in a batch once it's confirmed. A stranger with many addresses can slow the board until each account is disabled. share/joining.stet can make joining by invitation only.
- **Kilos and favorites are shown to every label.** So someone who has met a partner, or knows what a rival wants, may recognize its request elsewhere. They may also guess that a label which reads "Declined" was disabled, since its kilos leave every other shade too.
- **Keeping names out of the terms is up to the planner.** Every invited label reads the terms, and they can't be changed, so a name that's typed there gets out before confirmation.
- **A confirmed batch shows a partner's name and contact details as they are now,** so a partner can change or clear them afterwards.
- **A plan is always the best with up to 8 shades and 14 requests,** not counting shades that couldn't be filled even by themselves, or requests for only those. A larger plan may come from a search with a fixed number of steps. The screen then says that it may not be the best, unless it's known to be.
- **A plan takes two seconds at most for 30 shades and 2,000 requests.** Larger ones aren't refused, and 20,000 requests that each accept 30 shades took the server 0.7 s. A plan with over some 55,000 requests in its vats is too large to send, so leave out some shades and send it in parts.
- **The board sends each request once for each shade that it accepts.** So 4,250 requests that each accept 31 shades make a reply of 19 MB, which takes 0.4 s.

## What's proved
SPEC.md's own rules are proved of the server:
- **A request's kilos are committed to only one batch,** and a batch's weight changes by just the kilos that join or leave it.
- **No batch is confirmed below its minimum, or with a shade that someone didn't accept.**
- **Labels learn each other's names only after confirmation.** Nothing that a label saves, or is told about shades, the board, requests, batches or its own profile, depends on another's name or contact details, except on a confirmed batch that both are in. The compiler checks that no email or sign-in can read a name, and that only three files can look up an account's email address.

The proofs take Stet's store and sign-in on trust, including that a crash or a refusal never saves half of a change. They say nothing of the page, of a call that panics, of how long a reply takes, or of what the limits above give away. src/privacy.stet has the proof about names for each of those calls, and a new call has none until someone adds it.

### Saved data
The rules in src/state.stet are proved for every change that the server can make, and are checked again as each is saved. They say what can't happen. Beyond SPEC.md's, they are these:
- Only its label answers for a request. It commits or moves it only to an open batch that it's invited to, with its kilos, shades and purpose as they were. A request that has declined a batch isn't in it, and a move declines the one that it leaves.
- A committed request can't be edited or removed. It leaves only a gathering batch, and only if its label withdraws, moves it or is disabled, or the batch is called off.
- A batch's lot, shade and terms never change, and its time to answer is never cut short. One that has ended stays as it is, and a called-off one holds no request.
- A shade's name and color never change, and it isn't removed while a request or a batch names it.
- Only the mill changes shades, invites, confirms, calls off, or sets someone else's name. Once an account has joined, only its owner changes or removes its name and contact details, which for the mill's inviting and deleting is checked on every call.
- A label that's put on the app's list of disabled labels is left with no kilos in a gathering batch, and commits none while it's there. *Disabled* below means on that list. That disabling an account lists it, and that a start frees what an earlier release left in, are only tested. So the list, and each confirmation, are also checked against the accounts themselves.

Data from an earlier release is checked at a start, but only for its weights, its accepted and listed shades, that committed requests are invited, that called-off batches are empty, and who owns each private row.

### Calls
| Job | What's proved | What's only tested |
|-|-|-|
| Private details | What a request's yarn is for is opened only for its label and the mill. A partner's details are those of a request's label in that confirmed batch. | That they're sent beside the right kilos, and that no label is sent another's email address or ids, or can tell in another way what its yarn is for. |
| A move | It succeeds exactly when the caller isn't disabled, its request still has the named kilos in the named gathering batch, and the request is invited to the other, which is open and in a shade that it accepts. Just those kilos move, whatever either batch weighs. A refusal changes nothing. | The reason for a refusal, that nobody is emailed, and the request's answers to any third invitation. |
| A disabled label's place | It never reads "No answer yet", and only the mill is given "Label disabled". | That other labels see the same there as for a withdrawal. |
| What counts toward a shade | Only requests in its gathering batch count, and uncommitted ones that accept it and whose label isn't disabled. All of the latter do, unless they've declined that batch. | That the committed ones all count, that declined ones don't, and that none counts twice. |
| The suggested group | Given a shade's requests, there's a group exactly when they reach its minimum. It's made of them, with none twice, has every favorite, and fills the vat with the fewest compromises. | That the board passes in the right requests, and how ties are broken. |
| Making a plan | It finds exactly the uncommitted requests that aren't a disabled label's or yet to answer in a gathering batch. Given requests with different ids, it puts none in two vats, and makes nothing up. A short vat or an unaccepted shade is checked for on every call. | Choosing the shades, passing the requests on, and turning the vats into what's shown and sent. Also how good a plan is, since an empty one would meet these proofs. |
| Sending a plan | If it succeeds, each vat has a new batch with its shade and terms, and exactly its requests are invited. | That a stale or made-up plan is refused, the lots' order and the time to answer. |

## What's only tested
Everything else is only tested. That includes all that the page shows or sends, the emails, who may change accounts and roles, how long things take, and that allowed actions succeed, apart from a move. The tests cover stale screens, races, lost replies, crashes and passed deadlines.
- src/model.tests compares generated seasons with a plain model, and src/access.tests plays scenes twice with a different secret.
- src/allotting.tests compares plans with trying every plan, and with the board's own groups.
- src/invite_form.tests and src/request_form.tests play generated clicks on those forms.
- src/layout.tests looks for text that's cut off, and test/vat_drawings.mjs reads a vat's pixels. Both need Chromium.
- src/flood.tests gives a label's screens 20,000 requests, and test/largest_plan.mjs plans and sends 2,000 on the built server.
- src/readme.tests follows the first batch above.

This runs all of the proofs and the tests, which can take half an hour.

    stet prove --thorough && stet test --thorough --scripts

## The code
- src/ is the server. Start with rows.stet for the data, rules.stet for its rules, and access.stet for who may see it.
- board.stet builds the vats, and matching.stet suggests their groups. planning.stet has what the mill does with a batch, answers.stet what a label does, and disabling.stet what becomes of a disabled label's kilos. All three move kilos through committing.stet.
- plan.stet serves the plan. plannable.stet chooses its requests, and allotting.stet shares them out, by exact.stet if there are few and searching.stet if there are many. proposals.stet and sending.stet check it and send it.
- src/helpers has all that the tests share.
- site/ is the page, which starts in site/src/app.stet. `stet run --watch` serves it at http://127.0.0.1:8081, and follows each edit.
- The page uses Stet's look, data table, dialogs, menus, toasts and icons. It leaves out MultiSelect, since people have to see the colors side by side to choose among them. The question before a move is an AlertDialog and not `dialog.confirm`, which would drop it without the reason if a change took its button away. The requests in a vat or a batch are a plain list and not a data table, since their order is that of the layers in the drawing.

## Putting it online
Stet's web pages are experimental, and have known bugs.

For a hosting service, run `stet release --verify --target x86_64-linux-gnu` and then `stet deploy docker`, which adds a Dockerfile and out/backup, and says what to do with them. Ship everything in out/, and give it these settings.
- HOST=0.0.0.0 serves other machines, and PORT is 8080 by default. HOSTS lists the names that people call it by, such as dye.example.com, separated by commas. The server refuses any other, apart from an address or a local name such as localhost.
- STET_BEHIND_PROXY=https says that a proxy in front of it handles TLS. With no proxy, as on a local network, set it to `none`. Passwords and cookies then travel unencrypted.
- DATA is the folder that it saves in, which has to be on a disk that lasts. After the first start, set DATA_THERE=1, so that it won't start empty if that disk is missing. Back it up with `out/backup --from FOLDER --to NEW_FOLDER`, and never with cp.
- ADMIN_EMAIL and ADMIN_PASSWORD add an admin. Use an address that's yours, since its mail can reset the password. If no admin can sign in, a new address adds another.
- SMTP is the mail relay's HOST:PORT, and SMTP_LOGIN is user:password@HOST if it needs a login. MAIL_FROM is the sender's address, and SITE_URL is where a mail's links lead. With those set, the codes to join arrive by email.
