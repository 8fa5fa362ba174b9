# Cornerstone

Cornerstone is a floor planner for a convention center, whose sales staff keep redrawing a hall to fit in more booths. It checks that every booth is a short enough walk from an exit, and it asks an exhibitor before a new drawing takes away their corner. A *corner* is a booth that has aisles on two adjoining sides.

It's a web app, and four kinds of people sign in to it.
- **Sales staff** draw a hall as a grid of booths, aisles, pillars and exits, and assign or sell the booths.
- **Exhibitors** see their own booths, and consent or object when a drawing would take or change their corner.
- **The fire officer** approves a drawing or sends it back, and can lower a hall's *allowed walk*, which is the farthest that a booth may be from an exit.
- **Admins** do what sales staff do, and give people their roles.

A hall has two drawings. Sales staff draw on its *revision*, and send that for *review*. Each revision that the fire officer approves is kept for good as a numbered *approved plan*. The *plan in force* is the last of those, with the booths that have been sold since. A corner is *promised* while it's an exhibitor's in the plan in force.

## From a first start to an approved revision
In this example, Acme is given a corner, and later agrees to give it up. You need Stet, and Node 22.15 or later. You play each person in turn, so press "Sign out" when it's someone else's step.

1. Start the server in this folder, and wait until it prints "ready 8080". The first build can take a minute.

       ADMIN_EMAIL=you@example.com ADMIN_PASSWORD=a-long-password stet run

2. Open http://127.0.0.1:8080, and sign in as you@example.com with the password a-long-password.
3. Open People, and use "Invite someone" for each of these three.

   | Name | Email | Role |
   |-|-|-|
   | Sam | sam@example.com | Sales |
   | Fay | fay@example.com | Fire officer |
   | Acme | acme@example.com | Exhibitor |

4. The server prints each mail in your terminal in place of sending it. Open the link in each of the three invitations, enter a-long-password, and press "Set password". After the last, press "Sign in with it".
5. **As Sam,** press "Add a hall". Call it North, make it 8 squares wide and 8 deep, and leave its allowed walk at 12. Choose "A bare floor", and press "Add hall".
6. Choose the Exit tool, and click square A1. Choose the Booth tool, and click C3. Type Acme under "Assign to…", and press Enter. Press "Save 2 changes", and then "Send for review".
7. **As Fay,** open North, and press "Approve revision" and then "Approve". C3 is now Acme's promised corner.
8. **As Sam,** open North, choose the Booth tool, and click B3 and D3. The review beside the map says that Acme's C3 is "No longer a corner". Press "Save 2 changes", and then "Send for review". The hall's badge reads "Waiting for exhibitors", and the terminal prints a mail to Acme.
9. **As Acme,** open North, which says "Sales is asking for your corner at C3". Press "Consent", and then "Give it up". Until you do, Fay can't approve.
10. **As Fay,** open North, whose badge now reads "With the fire officer". Press "Approve revision" and then "Approve". The plan in force has all three booths, and Acme's page says "Booth C3" where it said "Corner booth C3".

Press Ctrl+C to stop the server. What you did is saved in the folder data/.

## Other things that you can do
**Draw faster.** On the map, B, J, A, P and E choose a tool, and V goes back to picking. A drag fills a rectangle, or with Join makes one booth of it. A joined booth that's picked has a button to split it. Ctrl+Z, Ctrl+Shift+Z and Ctrl+S undo, redo and save.

**Draw without a mouse.** The arrows move, and Enter draws. With Shift held, the arrows mark a rectangle, which Enter draws and Escape drops.

**Sell a free booth on the spot,** with no revision. Open the hall's "Approved plan" tab, which shows the plan in force. Pick the booth, choose the buyer under "Sell to…", and confirm. The list of approvals on that tab opens each numbered plan.

NOTES.md has the rest of the rules, including those that the brief in SPEC.md left open.

## Limits that you could trip on
### Halls and drawing
- A hall is from 4 to 26 squares wide and from 4 to 20 deep, and can't be resized. A booth is up to 6 by 6.
- An allowed walk is from 1 to 99 squares, and can never be raised. After it's lowered, the figures under the map on the "Approved plan" tab still give the one that the plan was approved under. The one that applies is under the hall's name.
- No two halls may share a name, whatever its case. But **names that differ only in inner or invisible spaces count as different,** so two halls can look the same in the list.
- The list of halls has no pages, and an approved hall can't be deleted. With 300 of the largest halls, the list took about 2.5 seconds to show.
- A hall has one revision at a time, which all the sales staff share.
- If a colleague saves a booth over your unsaved change, you choose which to keep. "Keep mine" puts the rest of their booth back as it was just before they saved it. **The page can only do that if it saw that save by itself, and has missed no step since.** If it learns of several steps at once, as it may after being offline or in a hidden tab, it refuses and says why. Choose "Use theirs", and draw yours again. It's never refused when there's nothing to put back, as when you both changed one square.

### Reviews and sales
- Only a corner is protected. Any other booth can be taken or reshaped unasked, even if it was sold. The review points that out, and its exhibitor is mailed once it's approved.
- An exhibitor who never answers keeps their corner, and nobody can answer for them. The review shows them as "Asked" even if they're disabled, and so were never mailed.
- **Check the buyer's address before you sell.** Taking a sale back needs a revision, and for a corner that needs the buyer's consent. So a corner that's sold to an invitation with a mistyped address is tied up for good.
- An exhibitor can answer for a corner ten times in one review. After that they can still take back a consent, but can't give one until the revision is sent again.
- The fire officer's reason for sending a revision back is shown until a revision is sent or discarded. If you undo the drawing by hand, the reason is shown on your next one too.

### People and mail
- Anyone can join as an exhibitor, under any company's name. You're shown their address when you choose them for a booth, but the map and the history only give the name. To allow only invitations, change share/sign_up.stet.
- Inviting someone again, to send a new link, also gives them the role that's on the form, which starts at Exhibitor.
- If the mail relay refuses a mail, only the server's log says so.
- Sales can rename a hall, or an invited exhibitor, while the first plan that has that name is in review. That doesn't stop the approval.
- The app goes by accounts and halls, and not by who or what is behind them. An admin can make a second account of their own the fire officer, and a new fire officer can approve what they drew in an earlier role, though the history names who did each. Sales can draw an exit that isn't there, or add a hall again under another name with a longer allowed walk. Those two are for the fire officer to judge.

## What's proved, and what's only tested
`stet prove` shows that what's called proved here holds for every input. A test only tries some.

### The brief's three rules
**1. Every booth reaches an exit within the allowed walk, and nobody can override a failure.** It's proved that no change can save a plan in force in which any square of a booth is too far, by a walk through that booth and then along aisles. It's also proved that the walks that are measured are the shortest, that nobody raises the allowed walk, and that only the fire officer lowers it. The walks and the routes that the page shows are only tested.

**2. A booth never loses its corner without its own exhibitor's consent.** It's proved that no change takes or reshapes a promised corner, or closes an open side of a joined one, unless its exhibitor has already consented and isn't disabled. It's also proved that only that exhibitor can answer, and only while a review asks for that corner. The words of the request, and who is mailed, are only tested.

**3. Editing the revision cancels the consents already given.** It's proved that any change to a revision, other than a sale, ends its review and cancels all of its answers. The warning before such a save is only tested.

An app that refused everything would keep those rules too. So it's also proved that sales staff can send any current draft that has changes and whose walks pass, and that the fire officer can approve any current revision in review whose walks pass and that has the consents it needs.

### What else is proved of every change
These hold for any call that's added later too, and the server also checks them on each save. They're in src/state_rules.stet, and in `State.invariants` in src/state.stet.
- **Booths are whole.** Each is one rectangle that overlaps no other, and is either all free or all one exhibitor's.
- **Only sales staff and admins add a hall, draw or sell.** The plan in force only changes by a sale, or when the fire officer approves the drawing that's in review.
- **A sale takes nothing from anyone.** It gives one whole free booth to one buyer in both drawings, and changes nothing else. A review that's under way never comes to need that buyer's consent for it.
- **Answers stand until staff end the review.** An exhibitor changes nothing in a hall but their own answers, and can't fill its history with them.
- **The record isn't rewritten.** Each approved plan is kept for good, with its officer and its allowed walk. An entry in the history is in its maker's name, never changes, and goes only with its hall. A hall whose walk has been lowered has an entry for a lowering.
- **A name that's found on an approved plan or a plan in force never changes.** Finding it there is only tested.
- **A hall that has an approved plan is never deleted.** Once a hall has been approved or had its walk lowered, only the fire officer renames or deletes it.
- **A screen that's out of date can be noticed.** A hall's version goes up with each edit or approval, and when a review begins or ends. An exhibitor has a count of their own, which only goes up with each review that asks them.

### What's proved of today's calls
A new call needs claims of its own for these.
- **A decision from an old screen is refused.** That covers sending, discarding, sending back, approving and deleting a hall, and an exhibitor's answer. That the page sends back the version that it showed is only tested.
- **An exhibitor who is asked can answer,** within the limit of ten, and can always take back a consent. Their answer is saved once, as they gave it. Saving an objection's reason is only tested.
- **A sale succeeds exactly when it should.** The seller has to be in sales or an admin, the buyer an active exhibitor, and the booth free in both drawings and not a corner that a review would take or change. The review then asks the same questions, and can be approved just if it could before.
- **Disabling someone ends exactly the reviews in which they have a consent standing,** and is refused unless the caller named each of those.
- **An exhibitor is sent the truth.** They get each hall where they have a booth, each corner that they're asked for, and the real drawings without the other exhibitors' names. A corner is marked as only changed just when they'd still have a corner on its squares.
- **An exhibitor is sent nothing else.** No reply or refusal about halls tells them of a draft, of another's answer, or of who has another booth. They can still tell that a review which asked them has ended, and that whoever lost a corner in an approved plan had consented. This doesn't cover mail.

Three more things are proved of single functions, whose callers are only tested. A save changes only the squares that it's sent, and is refused if a colleague has made one something else. A revision's status is "With the fire officer" exactly when it has changes, can be approved and has no objection. An entry in the history can only be opened for its maker or for staff.

### What's only tested
- Everything on the page is only tested. That includes the drawing tools, Undo, settling a clash so that no save undoes a colleague's unasked, dropping a drawing after a change of role, and showing the fire officer the drawing that they approve.
- So are all the words of the screens, the mail and the refusals, and who is mailed.
- So are accounts and roles, a hall's size, and that no two halls share a name.
- That each step adds the right entry to the history, and that staff are shown a hall as it's saved, are tested against a plain model in src/model.tests.
- Races, crashes and a bad network are tested in simulations.
- Printing is tested in Chromium, and in no other browser.
- Opening data from the release in which every booth was one square is tested on the built server.

The proofs trust Stet's library to save what it's given, to say who is calling and who is disabled, and to give each new hall an id that has never been used. They say nothing of a call that panics, or of how long one takes. When the server starts on halls that an earlier release saved, it checks their walks, their answers and that their booths are whole, and nothing else about them.

## Finding your way in the code
- share/ has the floor plan, its booths, its walks and its corners, which the server and the page both use.
- src/ is the server. Start at hall.stet, which has a revision's steps and a sale. Then read state_rules.stet for the rules, hall_rules.stet for their checks, access.stet for who may see what, and privacy.stet for the proof of that.
- site/ is the page, which starts in site/src/app.stet. The unsaved drawing is in site/src/sketch.stet.
- `stet run --watch` follows your edits, and serves the page at http://127.0.0.1:8081. A printed mail's link still says 8080, so change that by hand.
- `stet test` runs the tests, and `--scripts` adds those in test/, which start the built server and need Python 3 and Chromium. AGENTS.md says what to keep in mind when you change something.

The page uses Stet's look, tables, tabs, menus, dialogs, toasts, tooltips, combobox, shortcuts and undo. It leaves extra/zoomable, because a drag on the map draws and can't also pan, so a wide hall scrolls on a phone. It leaves extra/data_table's grid too, which edits rows of text and not a picture, and extra/panes, since the cards beside the map need only one width.

## Putting it online
For a hosting service, run `stet release --verify --target x86_64-linux-gnu` and then `stet deploy docker`, which adds a Dockerfile and out/backup. Ship everything in out/, and give it these settings. `stet doc DEPLOY BACKUPS` has the rest.
- HOST=0.0.0.0 serves other machines, and PORT is 8080 by default. HOSTS lists the names that people call it by, separated by commas, such as notes.example.com or a router's nas.lan or nas.fritz.box. The server refuses any other, apart from an address or a local name such as localhost.
- STET_BEHIND_PROXY=https says that a proxy in front of it handles TLS. With no proxy, as on a local network, set it to `none`. Passwords and cookies then travel unencrypted.
- DATA is the folder that it saves in, which has to be on a disk that lasts. After the first start, set DATA_THERE=1, so that it won't start empty if that disk is missing. Back it up with `out/backup --from FOLDER --to NEW_FOLDER`, and never with cp.
- ADMIN_EMAIL and ADMIN_PASSWORD add an admin. Use an address that's yours, since its mail can reset the password. The server starts without them, but then has no admin. If no admin can sign in, a new address adds another.
- SMTP is the mail relay's HOST:PORT, and SMTP_LOGIN is user:password@HOST if it needs a login. MAIL_FROM is the sender's address, and SITE_URL is where a mail's links lead. With SMTP=log, it prints each mail in place of sending it.

The server writes its log to standard error, and never trims it. **Have your host or service manager rotate that log,** with a cap on its size, or it will fill the disk. Every write adds a line, even one that's refused, so one signed-in user can add tens of megabytes a minute.
