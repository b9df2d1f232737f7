# Dye Lot Partners

A cashmere mill's board that brings together small knitwear labels whose colors overlap, so that they can fill a dye vat between them.

1. The mill's planner lists shades and their minimums.
2. Each label posts the kilos that it wants, its favorite shade, and others that it would accept. The form shows which vats those kilos would fill.
3. The board draws a vat for each shade, and says who would have to compromise. The planner invites a group, and is warned if that would leave another shade short.
4. Or the planner opens the Plan screen, which says which vats to run across all the shades and who goes in each, and invites them in one go.
5. Labels commit or decline, and can move their kilos to another invitation until their batch is confirmed. Once the vat is full the planner confirms it, and its labels meet.

NOTES.md has the rules, and what was decided where SPEC.md is silent.

## Starting it
This needs Node 22.15 or later.

    ADMIN_EMAIL=you@example.com ADMIN_PASSWORD=… stet run --watch    # http://127.0.0.1:8081
    stet prove --thorough && stet test --thorough --scripts

The admin can do all that a planner does, and invites planners on the People screen. Admins can demote or disable each other. Anyone can join as a label, with a code that's mailed to them. `stet run` prints the mail. Disabling a label on that screen takes its kilos out of the batches that haven't been confirmed.

## Limits
- **Anyone may join, under any name.** A rival can take another label's name, or commit 1 kg to learn who is in a batch once it's confirmed. A stranger with many addresses can slow the board until each account is disabled. share/joining.stet can make joining by invitation only.
- **Kilos and favorites are shown to every label.** So someone who has met a partner, or knows what a rival wants, may recognize its request under another shade or on another batch. Someone who watches the board may also guess that a label which reads "Declined" was disabled, since its kilos leave every other shade too.
- **Keeping names out of the terms is up to the planner,** who gets only a hint under the field. Every invited label reads the terms, and they can't be changed, so a name that's typed there gets out before confirmation.
- **A plan is always the best with up to 8 shades and 14 requests.** Shades that couldn't be filled even by themselves don't count toward that, nor do requests for only those. Beyond it the plan comes from a search with a fixed number of steps, and the screen says that it may not be the best. It doesn't say so if every plan could still be tried, or if this one dyes all that could be dyed, gives everyone whose favorite could be filled that favorite, and has no other vat.
- **A plan takes two seconds at most for 30 shades and 2,000 requests.** The server took about 0.1 s for that, and Chromium had drawn it in 1 s. Larger ones aren't refused, and 20,000 requests that each accept 30 shades took the server 0.7 s. A plan with over some 55,000 requests in its vats is too large to send, so leave out some shades and send it in parts.

## What's proved
The proofs take Stet's store and sign-in on trust, and say nothing of a call that panics.

### Saved data
These are proved for every change that the server can make, and are also checked as each one is saved. A server that refused everything would keep them too, so that allowed actions succeed is tested.
- Committed kilos can't be edited or removed, and never leave a confirmed batch. They can only be freed by their label, while it's listed as disabled, or by calling off the batch. Only their label can move them to another batch, and the request has then declined the one that it left.
- A label that gets listed as disabled is left with no kilos in a batch that's gathering, and commits none while it's listed.
- A batch's weight moves by just the kilos that join or leave it, and it isn't confirmed below its shade's minimum.
- A request is only committed or moved to a shade that it accepts, by its own label, on an invitation that's still open. Neither changes anything else about it. Only that label can decline the invitation, and a request that has declined isn't in the batch.
- A called-off batch holds no request.
- A shade's name and color never change, and it isn't removed while a request or a batch names it.
- A batch's lot, shade and terms never change, its time to answer is never cut short, and a batch that has ended stays as it is.
- Only the mill changes shades, invites, confirms, calls off, or sets someone else's name.
- Nobody but its owner changes or removes the name and contact details of an account that has joined. For inviting and deleting, that's because each checks it on every call. The compiler checks that no code of ours removes such an account or clears its password.
- The private row for a name belongs to that account, and the one for what the yarn is for belongs to the request's label.

It's also proved that no batch is confirmed with kilos of a label that's listed as disabled, once a start has freed those that an earlier release left in. That a start does so, and that disabling an account lists it, are only tested. So each confirmation is checked against the accounts themselves as well.

Rows that an earlier release saved are checked at a start for weights, accepted and listed shades, committed requests' invitations, called-off batches and owners. It's proved that rows which pass have the right owners. The other rules are only about changes.

### Names
- Whatever another label's name and contact details are, a label gets the same reply or refusal from each query and mutation on shades, the board, requests, batches and its own profile, and the same rows are saved. The one exception is the screen of a confirmed batch that both labels are in. src/privacy.stet has a proof for each of those exports.
- A partner's profile is found only for a request that's in that batch, and it's the one that's saved for the request's label. That the screen puts it beside the right kilos is only tested.
- What a request's yarn is for is opened only for its label and the mill.
- The compiler checks that only the exports listed in src/main.stet can open a name, so no email, job or sign-in route does. It also checks that only the three files listed in package.stet can look up an account, which has an email address. A new export isn't in src/privacy.stet until someone adds it.

These don't cover how long a reply takes, or the limits above.

### A disabled label's place in a batch
A request whose label is listed as disabled never has the answer "No answer yet", and only the mill is given the answer "Label disabled". Adding up the kilos that are yet to answer is only tested, and so is that other labels see the same as for a withdrawal.

### Moving kilos
- A move succeeds exactly when all of these hold, whatever either batch weighs. The request is the caller's, who isn't listed as disabled. It has the kilos that were sent, and is in the batch that was named, which is neither confirmed nor called off. It's invited to this other batch, which is open, and it accepts the shade.
- The request is then in the new batch, which has gained just the kilos that the old one lost. Nothing else about it or them changes, and nor does any other request or batch. A refused move changes nothing. That a crash can't save half of one rests on Stet's store.

It's only tested that the button is offered where it should be, that the question names the right shade and lot and sends what it showed, that a refusal gives the right reason, and that nobody is emailed.

### The suggested group
A request counts toward a shade only if it's committed to that shade's open batch, or is uncommitted, accepts the shade, and its label isn't listed as disabled. Every such uncommitted request counts, unless it has declined that batch. That committed ones all count, declined ones don't and none counts twice is only tested, and so is keeping the list of disabled labels.

Given a shade's requests, a group is suggested exactly when they reach its minimum. It reaches the minimum too, has every request whose favorite the shade is, has none that wasn't given, and repeats none. No other group of them fills the vat with fewer compromises. Passing it those requests, choosing between equally good groups and showing the result are only tested.

### The plan
- The requests that are found for it are exactly those that are uncommitted, whose label isn't listed as disabled, and that aren't yet to answer in a gathering batch, with the kilos and shades that are saved. Passing them on, choosing the shades and counting the requests set aside are only tested.
- Given requests with different ids, no plan has one in two vats, or has a request or a shade that wasn't given.
- No plan has a request in a shade that it doesn't accept, or a vat below its minimum. That's because each plan is checked for these before it's given out.
- When sending succeeds, each vat that was sent has a new batch of its own, with its shade and the terms that were sent for it. The invitations that are added are exactly those vats' requests. That a refusal saves nothing rests on Stet's store.

An empty plan would keep those too. So these are only tested: that a small plan is the best, the three rules for any size, and that a plan which is called the best is. src/allotting.tests compares them with trying every plan, and with the board's own groups. It's also only tested that the screen shows the plan that it sends, that one which is out of date is refused, the lots' order and the time to answer.

## What's only tested
Everything else, including these:
- That allowed actions succeed, and what the board, the batches and the reminders show. src/model.tests compares generated seasons with a plain model.
- That no label is sent another's email address, account id or request ids, or can tell what its yarn is for in some other way. The model test searches replies for them, and src/access.tests plays scenes twice with a different secret.
- That the mill is asked before kilos are freed, and is told the right lots and kilos.
- That the mill's people have no requests, and who may change accounts and roles.
- How long a plan takes. test/largest_plan.mjs plans and sends 2,000 requests on the built server.
- The emails, and all that the page shows. src/layout.tests needs Chromium, in which it looks for text that's cut off.
- That a label's screens keep up with 20,000 requests. The board sends each request once for each shade that it accepts, so 4,250 requests that each accept 31 shades make a reply of 19 MB, which takes 0.4 s.

The tests cover stale screens, races, lost replies, crashes and passed deadlines.

## The code
- src/ is the server. Start with rows.stet for the data, rules.stet for its rules, and access.stet for who may see it. matching.stet chooses a group, and privacy.stet proves that names stay hidden.
- src/plan.stet makes and sends the plan. allotting.stet shares out its requests, by exact.stet if there are few and searching.stet if there are many.
- site/ is the page, which starts in site/src/app.stet.
- The page uses Stet's look, data table, dialogs, menus, toasts and icons. It leaves out MultiSelect, since a designer has to see the colors side by side to choose among them, and so does a planner to leave some out. The question before a move is an AlertDialog and not `dialog.confirm`, which would drop it without the reason if a change took its button away. The requests in a vat or a batch are a plain list and not a data table, since their order is that of the layers in the drawing.

## Putting it online
Stet's pages are experimental, and `stet doc KNOWN.pages` lists their known bugs.

For a hosting service, run `stet release --verify --target x86_64-linux-gnu` and then `stet deploy docker`, which adds a Dockerfile and out/backup. Ship everything in out/, and give it these settings. `stet doc DEPLOY BACKUPS` has the rest.
- HOST=0.0.0.0 serves other machines, and PORT is 8080 by default. HOSTS lists the names that people call it by, separated by commas, such as notes.example.com or a router's nas.lan or nas.fritz.box. The server refuses any other, apart from an address or a local name such as localhost.
- STET_BEHIND_PROXY=https says that a proxy in front of it handles TLS. With no proxy, as on a local network, set it to `none`. Passwords and cookies then travel unencrypted.
- DATA is the folder that it saves in, which has to be on a disk that lasts. After the first start, set DATA_THERE=1, so that it won't start empty if that disk is missing. Back it up with `out/backup --from FOLDER --to NEW_FOLDER`, and never with cp.
- ADMIN_EMAIL and ADMIN_PASSWORD add an admin. Use an address that's yours, since its mail can reset the password. If no admin can sign in, a new address adds another.
- SMTP is the mail relay's HOST:PORT, and SMTP_LOGIN is user:password@HOST if it needs a login. MAIL_FROM is the sender's address, and SITE_URL is where a mail's links lead.
