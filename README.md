# Cornerstone

A floor planner for a convention center. Sales staff draw a hall on a grid of booths, aisles, pillars and exits, join squares into booths of up to 6 by 6, and assign the booths. As they draw, it measures each booth's walk to an exit and shows whose corner would be lost or changed. Those exhibitors are mailed, and consent or object, and then the fire officer approves the revision. A free booth of the plan in force can also be sold on the spot, with no revision. NOTES.md has the rules, including those that the brief left open.

## Starting it

    ADMIN_EMAIL=you@example.com ADMIN_PASSWORD=a-long-password stet run --watch

Open http://127.0.0.1:8081 and sign in as that admin. Under People, invite sales staff, a fire officer and some exhibitors, and then add a hall. `stet run` prints each mail in place of sending it, and a built server does so with SMTP=log. The server also starts with no settings, but has no admin until those two are given. `stet run --watch` and the tests need Node 22.15 or later.

On the map, B, J, A, P and E choose a tool, and V goes back to picking. A drag fills a rectangle, or with Join makes one booth of it. A joined booth that's picked has a button to split it. The arrows and Enter draw without a mouse, and with Shift held the arrows mark a rectangle, which Enter draws and Escape drops. Ctrl+Z, Ctrl+Shift+Z and Ctrl+S undo, redo and save.

If a colleague saves a booth over your unsaved change, you choose which to keep. "Keep mine" puts the rest of their booth back as it was just before they saved it. **The page can only do that if it saw that save by itself, and has missed no step since.** If it learns of several steps at once, as it may after being offline or in a hidden tab, it refuses and says why. Choose "Use theirs", and draw yours again. It's never refused when there's nothing to put back, as when you both changed one square.

To sell a booth, open the hall's Approved plan tab, pick a free booth, choose the buyer under "Sell to" and confirm. That tab shows the plan in force with its sales, and its list of approvals opens each plan as it was approved.

## What's proved
A hall has two drawings. Its *plan in force* is the last approved plan, with the sales since, and its *revision* is the one that sales staff draw on and send for review. A corner is *promised* while it's an exhibitor's in the plan in force.

**Every change that the server can save keeps these rules.** `stet prove` shows that, and the server also checks them on each save.
- In both drawings, each booth is one whole rectangle of up to 6 by 6 that overlaps no other, and is either all free or all one exhibitor's.
- From every square of every booth in the plan in force, an exit is within the allowed walk, through that booth and then along aisles. Nobody raises that limit, and only the fire officer lowers it.
- A promised corner is never lost and never changes shape, and a joined one never loses an open side, unless its exhibitor has already consented and isn't disabled. A booth that isn't a corner has no such protection, even if it was sold.
- Only a corner's own exhibitor gives or changes its answer, and only while a review asks for that corner. When staff end the review, all of its answers go, and none goes before then.
- An exhibitor changes nothing in a hall but their answers. They only add to its history with a corner's first ten answers in a review, or by taking back a consent.
- Editing a revision ends its review and cancels all of its answers. Any change to it but a sale is an edit.
- The plan in force only changes by a sale, or when the fire officer approves. It then becomes the drawing that was in review, including any sales made meanwhile.
- Only sales staff and admins add a hall, draw or sell.
- A sale gives one whole free booth to one buyer, in both drawings, and changes nothing else in the hall. So it takes no booth from anyone, and a review keeps its answers. A review that's under way never ends up needing the buyer's consent for that booth.
- Each approved plan is kept for good, as it was approved, with its officer and its allowed walk. A hall that has one is never deleted.
- The name of an exhibitor who is found on an approved plan or the plan in force never changes. Finding them there is only tested.
- An entry in the history is in its maker's name, never changes, and goes only when its hall does. A hall whose allowed walk has been lowered has an entry for a lowering.
- Once a hall has been approved or had its allowed walk lowered, nobody but the fire officer renames or deletes it. Until then, only sales staff and admins do.
- Two counts let the server notice a screen that's out of date. A hall's *version* never goes down, and goes up with each edit or approval and when a review begins or ends, but not with a sale. An exhibitor's *round* goes up with each review that asks them, and at no other time.

**These are proved of the calls that the server has today,** so a new call needs claims of its own.
- Sending, discarding, sending back, approving and deleting a hall are refused unless the person's screen had the current version.
- Sending succeeds exactly when sales staff or an admin send the current draft, it has changes, and every walk passes.
- Approving succeeds exactly when the fire officer approves the current revision in review, every walk passes, and each corner that it would take or change has the consent of an exhibitor who isn't disabled.
- Selling succeeds exactly when sales staff or an admin name an exhibitor who isn't disabled, and a booth that's free and of just that shape in both drawings. The one exception is a corner that a revision in review would take or change, which is refused.
- After a sale, the whole booth is that buyer's, and no other hall has changed. The revision changes the same squares as before, and a review asks for the same corners and has the same walks and consents.
- Disabling someone ends exactly the reviews in which they have a consent standing, and is refused unless the caller named each of those. Each keeps its drawing and loses its answers. No other hall changes, and enabling someone changes none.
- An exhibitor can answer exactly when they're being asked for that corner, their screen has the current round and their last answer, and they've given fewer than ten or are taking back a consent. It's saved once, as the consent or objection that they gave. Saving an objection's reason is only tested.
- An exhibitor is sent each hall where they have a booth, each corner that they're asked for, whether it would be taken or only changed and how, and the drawing that asks. Those drawings are the real ones, square for square, apart from other exhibitors' names.
- No reply or refusal about halls shows an exhibitor a draft, another's answer or who has another booth. Nor can they tell that someone has drawn, sent a revision that doesn't ask them, or answered. src/privacy.stet lists the calls that this covers. There are two things that they can still tell:
  - A review that was asking them has ended, since their request goes. That may be because of an edit, or because another exhibitor who had consented was disabled.
  - If an approved plan took or changed someone's corner, its exhibitor had consented.

**These are proved of single functions.** Unless it's listed above, what's passed to them and what's done with their answers is only tested.
- The walks that are measured are the shortest, and a booth's walk is that of its worst-placed square. The corners that are found to need consent are exactly those that do.
- A corner counts as taken exactly when none of the booths that its exhibitor would have on its squares is a corner. So one that counts as only changed leaves them a corner there.
- A save changes only the squares that the page sends. It's refused if one is outside the hall, if one is no longer what the page says it was or wants it to be, or if it would leave only part of a booth. Which squares the page sends is only tested.
- A revision's status is "With the fire officer" exactly when it has changes, can be approved and has no objection. A disabled exhibitor's consent doesn't count toward that.
- An entry in the history, such as an objection's reason, can only be opened for whoever made it or for the center's staff.

The proofs trust Stet's library to save what it's given, to say who is calling and who is disabled, and to give each new hall an id that has never been used. They say nothing of a call that panics, or of how long one takes. When the server starts, it checks the walks, the answers and the wholeness of booths in halls that an earlier release saved, and nothing else about them.

## What's only tested
- That each step adds the right entry to the history, and that staff are shown a hall as it's saved, the plan in force with its sales and each numbered plan without. src/model.tests compares the server with a plain model, on generated steps.
- What happens in races, crashes and on a bad network.
- Accounts and roles, including that whoever has a booth stays an exhibitor, and that only staff see the list of people.
- That staff are warned of just the reviews that disabling will end, and that renaming and deleting are offered to, and work for, those who may take them.
- That the mail, the request, the review and the history use the right words for a corner that's taken or only changed.
- What a request says of the sides that would close and the booths that are offered, and what the review says of booths that aren't corners.
- Joining, splitting and painting, the reasons for refusing them, and settling a clash between two people. Those happen on the page, and the server takes any drawing whose booths are whole. site/src/sketch.tests tries them on generated strokes.
- That a save undoes no sale or save of a colleague's unasked, and that a change which both have made doesn't come back. src/drawing_with_colleagues.tests tries generated runs of a colleague's steps under an open page.
- That someone who can no longer draw loses their unsaved drawing and is told, so that the fire officer is shown the drawing that they approve.
- That a map prints whole on one sheet with its hall's name. test/printing.py reads Chromium's PDFs back, and no other browser is tried.
- The reasons for refusing a sale, and that the page sells just what was confirmed.
- That a hall which was saved when every booth was one square keeps its booths, answers and history. test/before_joining.py starts the built server on that release's data.
- Who is mailed, and what a mail says. The proof of secrecy doesn't cover mail.
- A hall's size, that no two share a name, the route that's drawn for a booth, and all else on the page, including that it sends back the version that it showed, stops a decision once if the drawing has changed under it, and doesn't lose an unsaved drawing. The proofs are of the source, so page tests read the walks and corners back from the browser's copy of it too.

The proofs are about one hall and one account at a time. They don't stop sales from adding a hall under another name, with its own allowed walk, or from drawing an exit that isn't there, which are both for the fire officer to judge. Nor do they stop an admin from making a second account of their own the fire officer.

## Finding your way
- share/ has the floor plan, its booths, its walks and its corners, which the server and the page both use.
- src/ is the server. Start at hall.stet, for a revision's steps and a sale, then state.stet and hall_rules.stet for the rules, access.stet for who may see what, and privacy.stet for the proof of that. src/show.tests has the hall that most scenes use.
- site/ is the page, which starts in site/src/app.stet.
- `stet test` runs the tests, and `--scripts` adds those in test/, which start the built server and need Python 3 and Chromium. Run `stet accept` after changing a saved type.

The page uses Stet's look, tables, tabs, menus, dialogs, toasts, tooltips, combobox, shortcuts and undo. It leaves extra/zoomable, because a drag on the map draws and can't also pan, so a wide hall scrolls on a phone. It leaves extra/data_table's grid too, which edits rows of text and not a picture, and extra/panes, since the cards beside the map need only one width.

## Putting it online
For a hosting service, run `stet release --verify --target x86_64-linux-gnu` and then `stet deploy docker`, which adds a Dockerfile and out/backup. Ship everything in out/, and give it these settings. `stet doc DEPLOY BACKUPS` has the rest.
- HOST=0.0.0.0 serves other machines, and PORT is 8080 by default. HOSTS lists the names that people call it by, separated by commas, such as notes.example.com or a router's nas.lan or nas.fritz.box. The server refuses any other, apart from an address or a local name such as localhost.
- STET_BEHIND_PROXY=https says that a proxy in front of it handles TLS. With no proxy, as on a local network, set it to `none`. Passwords and cookies then travel unencrypted.
- DATA is the folder that it saves in, which has to be on a disk that lasts. After the first start, set DATA_THERE=1, so that it won't start empty if that disk is missing. Back it up with `out/backup --from FOLDER --to NEW_FOLDER`, and never with cp.
- ADMIN_EMAIL and ADMIN_PASSWORD add an admin. Use an address that's yours, since its mail can reset the password. If no admin can sign in, a new address adds another.
- SMTP is the mail relay's HOST:PORT, and SMTP_LOGIN is user:password@HOST if it needs a login. MAIL_FROM is the sender's address, and SITE_URL is where a mail's links lead.

The server writes its log to standard error, and never trims it. **Have your host or service manager rotate that log,** with a cap on its size, or it will fill the disk. Every write adds a line, even one that's refused, so one signed-in user can add tens of megabytes a minute.
