# Reviews

## 2027-01-09, of ad0984e

Two bugs, both in how an unsaved drawing meets a colleague's saves. None was found in the server.

### Bugs

Sam and Sue are sales staff, each in their own browser. North is 8 by 8, allows 12 squares and has an
exit at A1. Both bugs were seen in scenes, and in Chromium on the built server.

**1. "Keep mine" takes a sold booth from its buyer, though the drawer never touched that booth.**
The approved plan has Acme at C3, and free booths at C6, D6 and E6.
1. Sam paints a pillar at D7, and doesn't save.
2. Sue sells D6 to Bolt. Sam's map now shows Bolt at D6.
3. Sue joins D6–D7 for Bolt, and saves.
4. Sam is told "Someone else has changed D6–D7 since you drew there", presses "Keep mine", and saves
   what the button calls 1 change.

- *Right answer:* a pillar at D7, and D6 still Bolt's. NOTES.md says that the other squares of the
  booth that isn't chosen "go back to what they were", and D6 was Bolt's before Sue's join and is
  Bolt's in the plan in force. Nobody chose to take the sale back.
- *What it did:* saved D6 as a free booth. The question doesn't mention Bolt, and the only words about
  it are "Bolt loses D6, which isn't a corner" at the foot of the review card. Once that was sent and
  approved, D6 was free and Bolt was mailed "You no longer have a booth in North."
- A corner goes the same way in the draft (a pillar at B7, and A7 sold and then joined into A7–B7),
  though its buyer would be asked. And if step 2 is a saved assignment instead, that save is lost.

**2. A change comes back after "All saved", and overwrites a colleague's later save unasked.**
The approved plan has a free booth at A7.
1. Sam assigns A7 to Bolt on the Revision tab, and doesn't save.
2. Sue sells A7 to Bolt. Sam's page now says "All saved", so he has nothing to save or revert.
3. Sue begins to take the sale back: she unassigns A7 in the revision, and saves.
4. Sam, on the same page, paints a pillar at E8 and saves.

- *Right answer:* only the pillar is saved, or Sam is asked about A7. NOTES.md says that if two people
  have changed the same square, "the second is asked which to keep".
- *What it did:* at step 3 Sam's assignment came back as an unsaved change, with no question. Step 4
  saved 2 changes, and gave A7 to Bolt again. It needs no sale: a pillar that both draw, and Sue then
  removes, comes back the same way.

### For the owner to decide

NOTES.md or README.md allows most of these. Each was tried, and could hurt someone.
1. **One sale to a mistyped address ties up a corner for good.** A7 was sold to an exhibitor who had
   been invited at cove@exmaple.com. The invitation then can't be deleted, its address can't be
   changed, and a revision that frees A7 can't be approved without a consent that can never come. A
   sale has no second reader to catch this. The ticket asks for an "active" buyer, and the People
   screen calls this one "Invited". Should a sale wait until they've accepted?
2. **Anyone can join under another exhibitor's name.** A stranger joined as "Bolt" and was sold A7.
   The address is shown when choosing and confirming, but afterwards the map and the history say only
   "Bolt" for both, so staff can't see from them that the wrong one has it.
3. **A review can block a sale that the ticket allows.** With a new booth at F2 in review, selling the
   free corner G2–H3 is refused. This is the open question in NOTES.md. If that revision is still a
   draft, the sale goes through, and the revision then needs the buyer's consent.
4. **Nobody is told when a buyer's mail is refused.** The seller reads "they're mailed", and only the
   server's log says that the relay answered 550.
5. **The plan in force is shown with an allowed walk that no longer applies.** After the fire officer
   lowers 12 to 9, the Approved plan tab says "within 9 squares" above the map and "9 of 12 allowed"
   below it.
6. **There are still two ways around the fire officer.** An admin invited a second address as fire
   officer, and approved their own drawing from it. And after North's walk was lowered to 9, sales
   added a hall called "North." that allows 99, though that one still needs approval.

### What was tried, and held

- **Selling, on the built server:** as a visitor, an exhibitor and the fire officer; parts of booths,
  exits and squares off the floor; staff and made-up ids as buyers; and hall names with line breaks,
  NUL, markup and emoji.
- **Races and restarts:** 60 rounds of two sellers at once against an approval, a discard or a save.
  None made two sales, and there was one history entry and one mail for each that was made. Nothing
  was lost to `kill -9`. Mail that was queued while the relay was down came once after a restart.
- **The page:** a lost reply and a restart during a sale, a buyer who is disabled during the
  confirmation, a restart under an unsaved drawing, a double Enter, jumping through the browser's
  history between two halls, bad plan numbers, and a phone's width.
- **The proved walks and corners, in Chromium:** 304 booths in 25 random halls matched a separate model.
- **Size:** with 300 halls of 26 by 20, the first screen took 2.5 s. With 1,000, the list took the
  server 0.7 s and was 18 MB of JSON. It has no pages, and approved halls are never removed.
