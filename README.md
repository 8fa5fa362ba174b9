# Cornerstone

A floor planner for a convention center. Sales staff draw a hall on a grid of booths, aisles, pillars and exits, join squares into booths of up to 6 by 6, and assign the booths. As they draw, it measures each booth's walk to an exit and shows whose corner would be lost or changed. Those exhibitors are mailed, and consent or object, and then the fire officer approves the revision. A free booth of the plan in force can also be sold on the spot, with no revision. NOTES.md has the rules, including those that the brief left open.

## Starting it

    ADMIN_EMAIL=you@example.com ADMIN_PASSWORD=a-long-password stet run --watch

Open http://127.0.0.1:8081 and sign in as that admin. Under People, invite sales staff, a fire officer and some exhibitors, and then add a hall. `stet run` prints each mail in place of sending it, and a built server does so with SMTP=log. The server also starts with no settings, but has no admin until those two are given. `stet run --watch` and the tests need Node 22.15 or later.

On the map, B, J, A, P and E choose a tool, and V goes back to picking. A drag fills a rectangle, or with Join makes one booth of it. A joined booth that's picked has a button to split it. The arrows and Enter draw without a mouse, and with Shift held the arrows mark a rectangle, which Enter draws and Escape drops. Ctrl+Z, Ctrl+Shift+Z and Ctrl+S undo, redo and save.

To sell a booth, open the hall's Approved plan tab, pick a free booth, choose the buyer under "Sell to" and confirm. That tab shows the plan in force with its sales, and its list of approvals opens each plan as it was approved.

## What's proved
`stet prove` shows these of every change that the server can save, taking Stet's store on trust. The server also checks them on each save, and no change skips them.
- In a hall's plan and its revision, each booth is one whole rectangle of up to 6 by 6 that overlaps no other, and is either all free or all one exhibitor's.
- From every square of every booth in the plan in force, an exit is within the allowed walk, through that booth and then along aisles. Nobody raises that limit, and only the fire officer lowers it.
- A promised corner booth is never lost and never changes shape, and a joined one never loses an open side, unless its exhibitor's consent for that whole booth had already been saved. None of that happens while they're disabled.
- An answer is only given or changed by the exhibitor whose corner it's about, while a review asks for that corner. Answers only go all at once, when staff end the review, and none outlasts it. An exhibitor changes nothing else in a hall.
- A corner's answers in a review are numbered in order. An exhibitor only adds to a history by giving one of the first ten, or by taking back a consent.
- Editing a revision cancels all of its answers, and ends its review. Any change to it but a sale is an edit.
- A hall's version never goes down, and goes up whenever a drawing changes other than by a sale, or a review begins or ends. An exhibitor's round goes up with each review that asks them, and at no other time.
- The plan in force only changes by a sale, or when the fire officer approves, and then it becomes the drawing that was in review, with its sales. A hall that has one is never deleted.
- Only sales staff and admins sell. A sale gives one whole free booth to one buyer, in both the plan in force and the revision, and changes nothing else in the hall. So it takes no booth from anyone, and a review keeps its answers. No review is left asking for the booth that was sold.
- Each approval adds its plan to the approved plans, with its officer and its allowed walk, and those are never changed or removed. Nor is the name of an exhibitor who is on one, or on the plan in force.
- An entry is only added to the history in its maker's name. It's never changed, and goes only when its hall does.
- Only sales staff and admins draw, or add a hall.
- Only the fire officer renames or deletes a hall that has an approved plan, or whose history has a lowering of its allowed walk, and only sales staff and admins any other. No walk is lowered unless the history then has such an entry.

It shows these of today's queries and mutations, so a new one needs claims of its own.
- Sending, discarding, deleting, sending back and approving are refused unless the version that was seen is still the hall's.
- Sending succeeds exactly when sales staff or an admin send the current draft, it has changes, and every walk passes. Approving succeeds exactly when the fire officer approves the current revision in review, every walk passes, every consent is there, and nobody whose corner would be lost or changed is disabled.
- Selling succeeds exactly when sales staff or an admin name an exhibitor who isn't disabled, and a booth that's free and of just that shape in both the plan in force and the revision, unless it's a corner that a revision in review would take or change. Every square of it is then the buyer's, and no other hall changes. The revision differs from the plan in the same squares as before, and a review asks for the same corners and still has or lacks the walks and consents that approval needs.
- When disabling someone succeeds, it has ended exactly the reviews in which they had a consent standing, and the caller had named each of those. Each keeps its drawing and loses all of its answers. No other hall changes, and enabling someone changes none.
- Consenting and objecting succeed exactly when that exhibitor is being asked for that corner, the round and their answers so far are the ones that they saw, and they've given fewer than ten or are taking back a consent. What's saved is the answer that they gave, and it can't be saved a second time.
- An exhibitor is sent each hall where they have a booth, each corner that they're asked for and how it would be lost or changed, and the drawing that asks. The plans are square for square the real ones, apart from other exhibitors' names, so they have the same outlines, corners and walks.
- An exhibitor can't learn of a draft, another's answer or who has another booth from any reply or refusal about halls. Nor does drafting, a review that doesn't ask them or another's answer change anything that they can be sent. src/privacy.stet says just what they may know, and lists the calls that this covers. They can still tell from an approved plan that the exhibitor of a corner that it took or changed had consented. Disabling isn't among those calls, and someone who is being asked sees their request go if it ends the review.

And it shows these of single functions, whose other callers are only tested.
- The walks that are measured are exactly the shortest, and the square that's picked for a booth's walk is one of its worst placed. The corners that are found to need consent are exactly those that do.
- Drawing changes only the squares that it names, and is refused exactly when one is outside the hall or has since become something else, or when it would leave only part of a booth.
- A revision's status is "With the fire officer" exactly when it has changes, can be approved and has no objection. The answers that count toward that are all of them but a disabled exhibitor's consents.
- An entry in the history, such as an objection's reason, is only opened for whoever made it or for the center's staff. The store's index also reads whether it's a lowering.

The proofs trust Stet's library to say who is calling and who is disabled, and to give each new hall an id that has never been used. They say nothing of a call that panics, or of how long one takes. Rows that an earlier release saved are checked at a start for their walks, their answers and that their booths are whole, and for nothing else.

## What's only tested
- That each step adds the right entry to the history, and that staff are shown a hall as it's saved, the plan in force with its sales and each numbered plan without. src/model.tests compares the server with a plain model, on generated steps.
- What happens in races, crashes and on a bad network.
- Accounts and roles, including that whoever has a booth stays an exhibitor, and that only staff see the list of people.
- That staff are warned of just the reviews that disabling will end, and that renaming and deleting are offered to, and work for, those who may take them.
- What a request says of the sides that would close and the booths that are offered, and what the review says of booths that aren't corners.
- Joining, splitting and painting, the reasons for refusing them, and settling a clash between two people. Those happen on the page, and the server takes any drawing whose booths are whole. site/src/sketch.tests tries them on generated strokes.
- The reasons for refusing a sale, and that the page sells just what was confirmed.
- That a hall which was saved when every booth was one square keeps its booths, answers and history. test/before_joining.py starts the built server on that release's data.
- Who is mailed, and what a mail says. The proof of secrecy doesn't cover mail.
- A hall's size, that no two share a name, the route that's drawn for a booth, and all else on the page, including that it sends back the version that it showed, stops a decision once if the drawing has changed under it, and doesn't lose an unsaved drawing. The proofs are of the source, so page tests read the walks and corners back from the browser's copy of it too.

The proofs are about one hall and one account at a time. They don't stop sales from adding a hall under another name, with its own allowed walk, or from drawing an exit that isn't there, which are both for the fire officer to judge. Nor do they stop an admin from making a second account of their own the fire officer.

## Finding your way
- share/ has the floor plan, its booths, its walks and its corners, which the server and the page both use.
- src/ is the server. Start at hall.stet, for a revision's steps and a sale, then state.stet and hall_rules.stet for the rules, access.stet for who may see what, and privacy.stet for the proof of that. src/show.tests has the hall that most scenes use.
- site/ is the page, which starts in site/src/app.stet.
- `stet test` runs the tests, and `--scripts` adds those in test/, which start the built server and need Python 3 and Chromium. Run `stet accept` after changing a saved type.

The page uses Stet's look, tables, tabs, menus, dialogs, toasts, tooltips, combobox, shortcuts and undo. It leaves extra/zoomable, because a drag on the map draws and can't also pan, so a wide hall scrolls on a phone. It leaves extra/data_table's grid too, which edits rows of text and not a picture, and extra/panes, since the cards beside the map need only one width.

## Putting it online
For a hosting service, run `stet release --verify --target x86_64-linux-gnu` and then `stet deploy docker`, which adds a Dockerfile and out/backup. Ship everything in out/, and give it these settings. `stet doc DEPLOY BACKUPS` has the rest.
- HOST=0.0.0.0 serves other machines, and PORT is 8080 by default. HOSTS lists the names that people call it by, separated by commas, such as notes.example.com or a router's nas.lan or nas.fritz.box. The server refuses any other, apart from an address or a local name such as localhost.
- STET_BEHIND_PROXY=https says that a proxy in front of it handles TLS. With no proxy, as on a local network, set it to `none`. Passwords and cookies then travel unencrypted.
- DATA is the folder that it saves in, which has to be on a disk that lasts. After the first start, set DATA_THERE=1, so that it won't start empty if that disk is missing. Back it up with `out/backup --from FOLDER --to NEW_FOLDER`, and never with cp.
- ADMIN_EMAIL and ADMIN_PASSWORD add an admin. Use an address that's yours, since its mail can reset the password. If no admin can sign in, a new address adds another.
- SMTP is the mail relay's HOST:PORT, and SMTP_LOGIN is user:password@HOST if it needs a login. MAIL_FROM is the sender's address, and SITE_URL is where a mail's links lead.

The server writes its log to standard error, and never trims it. **Have your host or service manager rotate that log,** with a cap on its size, or it will fill the disk. Every write adds a line, even one that's refused, so one signed-in user can add tens of megabytes a minute.
