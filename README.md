# Dye Lot Partners

A cashmere mill's board that brings together small knitwear labels whose colors overlap, so that they can fill a dye vat between them.

1. The mill's planner lists shades and their minimums.
2. Each label posts the kilos that it wants, its favorite shade, and others that it would accept. The form shows which vats those kilos would fill.
3. The board draws a vat for each shade, and says who would have to compromise. The planner invites a group, and is warned if that would leave another shade short.
4. Or the planner opens the Plan screen, which says which vats to run across all the shades and who goes in each, and invites them in one go.
5. Labels commit or decline, and can move their kilos to another invitation until their batch is confirmed. Once the vat is full the planner confirms it, and its labels meet.

NOTES.md has the rules, and what was decided where SPEC.md is silent.

## Starting it
This needs Node 22.15 or later.

    ADMIN_EMAIL=you@example.com ADMIN_PASSWORD=… stet run --watch    # http://127.0.0.1:8081
    stet prove --thorough && stet test --thorough --scripts

The admin can do all that a planner does, and invites planners on the People screen. Admins can demote or disable each other. Anyone can join as a label, with a code that's mailed to them. `stet run` prints the mail. Disabling a label on that screen takes its kilos out of the batches that haven't been confirmed.

## Limits
- **Anyone may join, under any name.** A rival can take another label's name, or commit 1 kg to learn who is in a batch once it's confirmed. A stranger with many addresses can slow the board until each account is disabled. share/joining.stet can make joining by invitation only.
- **Kilos and favorites are shown to every label.** So someone who has met a partner, or knows what a rival wants, may recognize its request under another shade or on another batch. Someone who watches the board may also guess that a label which reads "Declined" was disabled, since its kilos leave every other shade too.
- **Keeping names out of the terms is up to the planner,** who gets only a hint under the field. Every invited label reads the terms, and they can't be changed, so a name that's typed there gets out before confirmation.
- **A confirmed batch shows a partner's name and contact details as they are now,** so a partner can change or clear them afterwards.
- **A plan is always the best with up to 8 shades and 14 requests.** Shades that couldn't be filled even by themselves don't count toward that, nor do requests for only those. Beyond it the plan comes from a search with a fixed number of steps, and the screen says that it may not be the best. It doesn't say so if every plan could still be tried, or if this one dyes all that could be dyed, gives everyone whose favorite could be filled that favorite, and has no other vat.
- **A plan takes two seconds at most for 30 shades and 2,000 requests.** The server took about 0.1 s for that, and Chromium had drawn it in 1 s. Larger ones aren't refused, and 20,000 requests that each accept 30 shades took the server 0.7 s. A plan with over some 55,000 requests in its vats is too large to send, so leave out some shades and send it in parts.

## What's proved
The proofs are about the server, so all that the page shows or sends is only tested. They take Stet's store and sign-in on trust, including that a crash or a refusal never saves half of a change. They say nothing of a call that panics.

Here a batch is *gathering* until it's confirmed or called off, and *open* while it's gathering and its time to answer hasn't run out. *Disabled* means on the app's own list of disabled labels. It's checked on every change that nobody is put on that list or taken off it wrongly. That disabling an account puts it there is only tested.

### Saved data
These are proved for every change that the server can make, and are also checked as each one is saved. They say what can't happen. That allowed actions succeed is only tested, except for a move.
- A request is committed to one batch at most. Only its label can commit or move it, and only to an open batch that it's invited to, in a shade that it accepts. Its kilos, shades and purpose stay as they were.
- A committed request can't be edited or removed, and never leaves a confirmed batch. It leaves any other only if its label withdraws, moves it or is disabled, or if the batch is called off.
- Only its label can decline a request's invitation, and a request that has declined isn't in that batch. A move declines the batch that it leaves.
- A batch's weight changes by just the kilos that join or leave it, and it isn't confirmed below its shade's minimum.
- A batch's lot, shade and terms never change, and its time to answer is never cut short. One that's confirmed or called off stays as it is, and a called-off one holds no request.
- A label that becomes disabled is left with no kilos in a gathering batch, and commits none until it's enabled.
- A shade's name and color never change, and it isn't removed while a request or a batch names it.
- Only the mill changes shades, invites, confirms, calls off, or sets someone else's name.
- Once an account has joined, nobody but its owner changes or removes its name and contact details. When the mill invites or deletes someone, that's because it's checked on every call. The compiler checks that the app's own code never removes such an account or clears its password.
- A name and contact details are saved as private to their own account, and what the yarn is for as private to the request's label.

It's also proved that no batch is confirmed with a disabled label's kilos, provided that the server freed any that an earlier release left in. That it does so when it starts is only tested, so each confirmation is checked against the accounts themselves as well.

When the server starts, it checks what an earlier release saved: the batches' weights, that shades are accepted and listed, that committed requests are invited, that called-off batches are empty, and whom each private row belongs to. The other rules are only about changes.

### Names
- Nothing that a label is told about shades, the board, requests, batches or its own profile depends on another label's name or contact details, and nor does anything that it saves. The one exception is the screen of a confirmed batch that both labels are in. src/privacy.stet has a proof for each such call, and a new call has none until someone adds it.
- A partner's name and contact details are looked up only for a request that's in that confirmed batch, and they're those of the request's label. That they're sent beside the right kilos is only tested.
- What a request's yarn is for is opened only for its label and the mill.
- The compiler checks that only the calls listed in src/main.stet can read a label's name, so no email or sign-in can. It also checks that only the three files listed in package.stet can look up an account, which has an email address.

These don't cover how long a reply takes, or what the limits above give away, such as a name that's typed in the terms.

### A disabled label's place in a batch
A disabled label's request never has the answer "No answer yet", and only the mill is given the answer "Label disabled". Adding up the kilos that are yet to answer is only tested, and so is that other labels see the same there as for a withdrawal.

### Moving kilos
A move succeeds exactly when all of these hold, whatever either batch weighs:
- The request is the caller's own, and the caller isn't disabled.
- It still has the kilos that the move names, in the batch that the move names, and that batch is gathering.
- It's invited to the new batch, which is open, and it accepts that shade.

The request is then in the new batch, which has gained just the kilos that the old one lost. No other request or batch changes, and a refused move changes nothing. The proof doesn't cover the request's answers to any third invitation.

These are only tested: that the button is offered where it should be, that the question names the right shade and lot and sends what it showed, that a refusal gives the right reason, and that nobody is emailed.

### The suggested group
A request counts toward a shade only if it's committed to that shade's gathering batch, or it's uncommitted, accepts the shade, and its label isn't disabled. Every such uncommitted request counts, unless it has declined that batch. It's only tested that the committed ones all count, that declined ones don't, and that none counts twice.

Given a shade's requests, a group is suggested exactly when they reach its minimum. The group reaches the minimum too, is made of those requests with none twice, and has every one whose favorite the shade is. No other group of them fills the vat with fewer compromises. It's only tested that the board passes in the right requests and favorites, and how it chooses between equally good groups.

### The plan
- **Finding the requests.** It finds exactly those that are uncommitted, whose label isn't disabled, and that aren't yet to answer in a gathering batch, with their saved kilos and shades.
- **Sharing them out.** Given requests with different ids, none is put in two vats, and no request or shade is made up. None is put in a shade that it doesn't accept, and no vat is below its minimum, because those two rules are checked on every call.
- **Sending.** If it succeeds, each vat that was sent has a new batch of its own, with its shade and the terms that were sent for it. Exactly those vats' requests are invited.

These are only tested:
- What joins those three steps: choosing the shades, passing on the requests, and turning the vats into the plan that's shown and sent.
- That sending refuses a plan that's out of date, or has a short vat, a request twice, or one in a shade that it doesn't accept.
- The count of requests set aside, the lots' order and the time to answer.

Nothing is proved about how good a plan is, and an empty one would meet all of the above. It's only tested that a small plan is the best, that one which is called the best is, and that a plan of any size keeps the promises that NOTES.md makes for it. src/allotting.tests compares plans with trying every plan, and with the board's own groups.

## What's only tested
Everything else, including these:
- That allowed actions succeed, and what the board, the batches and the reminders show. src/model.tests compares generated seasons with a plain model.
- That no label is sent another's email address, account id or request ids, or can tell what its yarn is for in some other way. The model test searches replies for them, and src/access.tests plays scenes twice with a different secret.
- That an invitation goes to just the ticked requests, and is refused if it has a compromise that wasn't marked. src/invite_form.tests compares generated ticks and changes with a model.
- That the request form saves every choice of shades that's allowed, and that the mill's Requests screen finds the right rows and leaves disabled labels out of its total.
- That a vat's drawing agrees with its kilos. test/vat_drawings.mjs reads the pixels in Chromium, for vats of 1 to 400 requests.
- That the mill is asked before kilos are freed, and is told the right lots and kilos.
- That the mill's people have no requests, and who may change accounts and roles.
- How long a plan takes. test/largest_plan.mjs plans and sends 2,000 requests on the built server.
- The emails, and all that the page shows. src/layout.tests needs Chromium, in which it looks for text that's cut off.
- That a label's screens keep up with 20,000 requests. The board sends each request once for each shade that it accepts, so 4,250 requests that each accept 31 shades make a reply of 19 MB, which takes 0.4 s.

The tests cover stale screens, races, lost replies, crashes and passed deadlines.

## The code
- src/ is the server. Start with rows.stet for the data, rules.stet for its rules, and access.stet for who may see it. matching.stet chooses a group, and privacy.stet proves that names stay hidden.
- src/plan.stet makes and sends the plan. allotting.stet shares out its requests, by exact.stet if there are few and searching.stet if there are many.
- site/ is the page, which starts in site/src/app.stet.
- The page uses Stet's look, data table, dialogs, menus, toasts and icons. It leaves out MultiSelect, since a designer has to see the colors side by side to choose among them, and so does a planner to leave some out. The question before a move is an AlertDialog and not `dialog.confirm`, which would drop it without the reason if a change took its button away. The requests in a vat or a batch are a plain list and not a data table, since their order is that of the layers in the drawing.

## Putting it online
Stet's pages are experimental, and `stet doc KNOWN.pages` lists their known bugs.

For a hosting service, run `stet release --verify --target x86_64-linux-gnu` and then `stet deploy docker`, which adds a Dockerfile and out/backup. Ship everything in out/, and give it these settings. `stet doc DEPLOY BACKUPS` has the rest.
- HOST=0.0.0.0 serves other machines, and PORT is 8080 by default. HOSTS lists the names that people call it by, separated by commas, such as notes.example.com or a router's nas.lan or nas.fritz.box. The server refuses any other, apart from an address or a local name such as localhost.
- STET_BEHIND_PROXY=https says that a proxy in front of it handles TLS. With no proxy, as on a local network, set it to `none`. Passwords and cookies then travel unencrypted.
- DATA is the folder that it saves in, which has to be on a disk that lasts. After the first start, set DATA_THERE=1, so that it won't start empty if that disk is missing. Back it up with `out/backup --from FOLDER --to NEW_FOLDER`, and never with cp.
- ADMIN_EMAIL and ADMIN_PASSWORD add an admin. Use an address that's yours, since its mail can reset the password. If no admin can sign in, a new address adds another.
- SMTP is the mail relay's HOST:PORT, and SMTP_LOGIN is user:password@HOST if it needs a login. MAIL_FROM is the sender's address, and SITE_URL is where a mail's links lead.
