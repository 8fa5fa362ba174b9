# Reviews

## 2027-01-09, of ad0984e

Two bugs, both in how an unsaved drawing meets a colleague's saves. None was found in the server.

### Bugs

Sam and Sue are sales staff, each in their own browser. North is 8 by 8, allows 12 squares and has an
exit at A1. Both bugs were seen in scenes, and in Chromium on the built server.

**1. "Keep mine" takes a sold booth from its buyer, though the drawer never touched that booth.**
The approved plan has Acme at C3, and free booths at C6, D6 and E6.
1. Sam paints a pillar at D7, and doesn't save.
2. Sue sells D6 to Bolt. Sam's map now shows Bolt at D6.
3. Sue joins D6–D7 for Bolt, and saves.
4. Sam is told "Someone else has changed D6–D7 since you drew there", presses "Keep mine", and saves
   what the button calls 1 change.

- *Right answer:* a pillar at D7, and D6 still Bolt's. NOTES.md says that the other squares of the
  booth that isn't chosen "go back to what they were", and D6 was Bolt's before Sue's join and is
  Bolt's in the plan in force. Nobody chose to take the sale back.
- *What it did:* saved D6 as a free booth. The question doesn't mention Bolt, and the only words about
  it are "Bolt loses D6, which isn't a corner" at the foot of the review card. Once that was sent and
  approved, D6 was free and Bolt was mailed "You no longer have a booth in North."
- A corner goes the same way in the draft (a pillar at B7, and A7 sold and then joined into A7–B7),
  though its buyer would be asked. And if step 2 is a saved assignment instead, that save is lost.

**2. A change comes back after "All saved", and overwrites a colleague's later save unasked.**
The approved plan has a free booth at A7.
1. Sam assigns A7 to Bolt on the Revision tab, and doesn't save.
2. Sue sells A7 to Bolt. Sam's page now says "All saved", so he has nothing to save or revert.
3. Sue begins to take the sale back: she unassigns A7 in the revision, and saves.
4. Sam, on the same page, paints a pillar at E8 and saves.

- *Right answer:* only the pillar is saved, or Sam is asked about A7. NOTES.md says that if two people
  have changed the same square, "the second is asked which to keep".
- *What it did:* at step 3 Sam's assignment came back as an unsaved change, with no question. Step 4
  saved 2 changes, and gave A7 to Bolt again. It needs no sale: a pillar that both draw, and Sue then
  removes, comes back the same way.

### For the owner to decide

NOTES.md or README.md allows most of these. Each was tried, and could hurt someone.
1. **One sale to a mistyped address ties up a corner for good.** A7 was sold to an exhibitor who had
   been invited at cove@exmaple.com. The invitation then can't be deleted, its address can't be
   changed, and a revision that frees A7 can't be approved without a consent that can never come. A
   sale has no second reader to catch this. The ticket asks for an "active" buyer, and the People
   screen calls this one "Invited". Should a sale wait until they've accepted?
2. **Anyone can join under another exhibitor's name.** A stranger joined as "Bolt" and was sold A7.
   The address is shown when choosing and confirming, but afterwards the map and the history say only
   "Bolt" for both, so staff can't see from them that the wrong one has it.
3. **A review can block a sale that the ticket allows.** With a new booth at F2 in review, selling the
   free corner G2–H3 is refused. This is the open question in NOTES.md. If that revision is still a
   draft, the sale goes through, and the revision then needs the buyer's consent.
4. **Nobody is told when a buyer's mail is refused.** The seller reads "they're mailed", and only the
   server's log says that the relay answered 550.
5. **The plan in force is shown with an allowed walk that no longer applies.** After the fire officer
   lowers 12 to 9, the Approved plan tab says "within 9 squares" above the map and "9 of 12 allowed"
   below it.
6. **There are still two ways around the fire officer.** An admin invited a second address as fire
   officer, and approved their own drawing from it. And after North's walk was lowered to 9, sales
   added a hall called "North." that allows 99, though that one still needs approval.

### What was tried, and held

- **Selling, on the built server:** as a visitor, an exhibitor and the fire officer; parts of booths,
  exits and squares off the floor; staff and made-up ids as buyers; and hall names with line breaks,
  NUL, markup and emoji.
- **Races and restarts:** 60 rounds of two sellers at once against an approval, a discard or a save.
  None made two sales, and there was one history entry and one mail for each that was made. Nothing
  was lost to `kill -9`. Mail that was queued while the relay was down came once after a restart.
- **The page:** a lost reply and a restart during a sale, a buyer who is disabled during the
  confirmation, a restart under an unsaved drawing, a double Enter, jumping through the browser's
  history between two halls, bad plan numbers, and a phone's width.
- **The proved walks and corners, in Chromium:** 304 booths in 25 random halls matched a separate model.
- **Size:** with 300 halls of 26 by 20, the first screen took 2.5 s. With 1,000, the list took the
  server 0.7 s and was 18 MB of JSON. It has no pages, and approved halls are never removed.

## 2027-01-09, a second review, of be492a5

Four more bugs, each seen in Chromium on the built server. None loses saved data or lets a failing
walk through. The code hasn't changed since the review above, so its two bugs are still open.

### Bugs

North is 8 by 8, allows 12 squares and has an exit at A1.

**1. A corner that's being taken is called "a change", if the booth changes shape too.**
The approved plan has Acme at C3–D3, and free booths at B3, C4 and D4. A revision splits Acme's booth
and gives D3 to Bolt. So Bolt gets the corner, and Acme is left with C3, which has one open side. It's
sent, Acme consents, and it's approved.

- *Right answer:* the mail says "would take your corner", the request asks Acme to give it up, and the
  history says "consented to lose the corner". NOTES.md says that those three "say whether a corner
  would be taken or only changed". They do say so if a booth at E3 closes C3–D3 in, though Acme then
  keeps both squares.
- *What it did:* the mail said "would change your corner at C3–D3". The request was headed "Sales is
  asking to change your corner", and its button was "Allow the change". The fire officer's card said
  only "Split", and the history has "consented to a change to the corner" for good. Only the last
  sentence of the request's description said that C3 wouldn't be a corner. The next revision took C3
  unasked, and Acme had no booth.
- Shrinking does the same (C3 kept, and a pillar at D3). So does enlarging (Acme's G3, with a free
  booth at F3, made G3–H3), and cutting the island C3–E5 down to D4 with booths on three sides.

**2. A wide plan is printed without its right-hand columns.**
Add a hall of 26 by 20 from blocks, draw a booth for Bolt at Y2, and approve it. Print the Approved plan
tab on Letter paper, in landscape, with the default margins and scale.

- *Right answer:* the whole plan, as it comes out in portrait on A4.
- *What it did:* the map stops at column W, above a printed scroll bar. Columns X to Z are on neither
  sheet, so Bolt's booth, 15 free ones and the exit at Z11 are missing. The figures below still say 241
  booths. On Letter, 23 columns only just fit. A4 in landscape cuts column Z and its exit in half.

**3. A new fire officer can approve one drawing while being shown another.**
The approved plan has Acme at C3, and the revision in review adds a free booth at H2.
1. Pat, who is in sales, paints H2 as an aisle and H8 as an exit, and doesn't save.
2. An admin makes Pat the fire officer. Pat's page, which is still open, swaps the drawing tools for
   "Approve revision".
3. Pat approves.

- *Right answer:* Pat is shown the drawing that was sent, or can't approve until they are.
- *What it did:* the map had an exit at H8 and no booth at H2, and the review card said "Adds 1 exit,
  at H8". Nothing called that unsaved, and Save and Revert had gone. The only hint was "Decides once
  this is sent for review". The plan that was approved has the booth and not the exit, and Pat's map
  went on showing the opposite.

**4. Two halls can be shown under the very same name.**
The fire officer lowers the allowed walk of "East Hall" to 8. Sales adds a hall that allows 12, and
types its name with two spaces between the words.

- *Right answer:* "Another hall has that name", as for a name that differs in case or ends in a space.
  NOTES.md says that "no two halls share a name".
- *What it did:* added it. The list has two cards that read "East Hall", alike to the pixel in width,
  and the new hall's heading reads the same. Unlike "North." above, the officer can't see a difference.
  A no-break space, or a zero-width one at the end, is accepted too.

### For the owner to decide

NOTES.md allows these, or is silent. Each was tried, and could hurt someone.
1. **A hall can be renamed under its first approval.** The officer's dialog said "It becomes the plan in
   force for Practice". Sales renamed that hall "Main Hall", and Approve went through without a stop.
   In the same way, inviting Cove again as "Other Co" during a review put that name on the plan for good.
2. **A review can wait on someone who was never asked.** Cove was assigned a corner in a draft and then
   disabled, and the draft was still approved. A later revision that frees it shows Cove as "Asked",
   with no sign that they're disabled. They got no mail then, or when they were enabled again.
3. **Inviting someone again also sets their role.** The form starts at Exhibitor, and is the only way for
   staff to send a new link. An admin who sent one with that role made an invited fire officer an
   exhibitor, unwarned.
4. **A reason for sending back can outlive its drawing.** Sales undid the change by hand, so there was
   nothing to discard. The next, unrelated drawing was marked "Sent back, saying: There is no door at H8".

### What was tried, and held

- **Sessions:** an unsaved drawing outlasted its session's end and a new sign-in, and a save during an
  outage of 36 s. An exhibitor who signed in over a disabled seller's page saw none of it.
- **Answers:** a revision that was swapped under an open consent dialog, or under a typed objection,
  took no answer until the exhibitor had been told.
- **Secrecy:** an exhibitor's open page was sent nothing at a draft, a review that didn't ask them or
  another's consent. The staff's screens, as the server draws them, gave an exhibitor 403 and no names.
- **People:** addresses in other cases, with look-alike letters, and with commas or quotes; sales
  inviting a pending fire officer again; and ADMIN_EMAIL set to an exhibitor's address.
- **Mail, through a stand-in relay:** twelve recipients who were deferred with 450 didn't hold up
  a thirteenth.
- **Stored data:** the server refused to start on a file that was cut short or missing, on a folder that
  another server had open, and on no folder with DATA_THERE=1. Backups and `stet release` weren't tried.
- **Screens and sizes:** all 391 sizes of the blocks layout have an exit in each wall. A history of 100
  entries came in two full pages, and a plan printed well from dark mode. With 130 corners asked of one
  exhibitor, a consent showed in 0.3 s.
