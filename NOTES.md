# Notes

README.md explains the words that are used here, such as *plan in force*, *revision* and *promised*.

## Rules that always hold
1. From every square of every booth, an exit is within the allowed walk. That's so of the plan in
   force, and of each approved plan under the allowed walk of its day.
2. Nobody can override a failure. Nobody can raise a hall's allowed walk, and only the fire officer
   can lower it.
3. A promised corner booth never loses its corner or changes shape, and a joined one never loses an
   open side, without its own exhibitor's consent. A disabled exhibitor's consent doesn't count.
4. Nobody answers for an exhibitor but that exhibitor, and only while a review asks for their corner.
   Nobody else changes or erases that answer, except that ending the review cancels them all.
5. An exhibitor who would be left without their corner is never told that it's only being changed.
6. Editing a revision ends its review, and cancels every consent and objection that it has had.
7. The plan in force only changes by a sale, or when the fire officer approves a revision. An approval
   makes it exactly the drawing that they're shown, which is the one that was sent for review, with
   the sales since.
8. A sale gives one whole free booth to one exhibitor, in both the plan in force and the revision, and
   changes nothing else. So it never takes a booth from anyone, and it isn't an edit: a review goes on
   with the same questions and answers.
9. Only sales staff and admins draw or sell.
10. In every saved drawing, each booth is one whole rectangle that overlaps no other, and is either
    all free or all one exhibitor's.
11. Nobody's save undoes a colleague's sale or save unless they chose that.
12. Once the fire officer has approved a hall or lowered its allowed walk, nobody else renames or
    deletes it. Until then, only sales staff and admins do. Nobody deletes a hall that has an approved
    plan.
13. A hall's history and its approved plans are never rewritten. The history only goes with its hall,
    and each approval adds its plan to the approved plans. A name that's on one of those, or on the
    plan in force, never changes.
14. Each person sees and does only what this table allows.

| Who | May see | May do |
|-|-|-|
| A visitor | The sign-in form | Join, which makes them an exhibitor with no booths |
| An exhibitor | The plan in force of each hall where they have a booth, a revision that asks for their corner, and their own answer to it. They never see a draft, how many there have been, who has another booth (only its outline), or another's answer | Consent or object for their own corners, and change their answer until the revision is approved |
| Sales staff | Every hall, revision and answer, and the list of people | Add halls, and rename and delete them as rule 12 allows. Draw, join, split, assign and sell booths, send a revision for review or discard it, and invite or disable exhibitors |
| The fire officer | Every hall, revision and answer | Approve a revision, send it back with a reason, and lower a hall's allowed walk. Rename and delete halls as rule 12 allows |
| An admin | What sales staff see | What sales staff do, and give roles. They can't approve |

## Other rules

### Halls and walks
- Each step of a walk goes up, down, left or right, and the step onto the exit counts. People walk
  through their own booth and then along aisles, never through another booth. A booth's walk is that
  of its worst-placed square, whose route the map shows.
- Whoever adds a hall enters its allowed walk. It can't be lowered so far that the plan in force would
  fail. If the revision in review then fails, it can't be approved.
- Exits can be drawn anywhere. The review lists each one that's added or removed, for the fire officer
  to judge.
- The page offers renaming and deleting only to whoever may do them. Sales staff and admins are told
  to ask the fire officer once a hall is no longer theirs to rename or delete.
- A numbered plan is shown as it was approved, so a sale is first on the next one.
- Each screen that has a map prints all of it on the first sheet, under the hall's name, on Letter or
  A4 and either way round. An exhibitor's requests are printed after it.

### Drawing
- A booth is named by its square, as in C4, or by its top left and bottom right, as in C3–E5. Its size
  is its width and then its depth. Maps, lists, counts, messages, mail and the history give it once,
  by that name. So the Save button counts a joined booth as one change, though the history's entry for
  an edit counts squares.
- Booths that only touch are separate, even if one exhibitor has both. Joining a rectangle may cover
  aisles and whole booths, and gives it to the exhibitor whose booths it covers, if any. It's refused,
  with the reason, if it's too large, or covers a pillar, an exit, part of a joined booth or two
  exhibitors' booths. Joining just one square does nothing.
- Splitting a booth gives single squares, with the same exhibitor. Assigning and unassigning act on
  the whole booth. Painting aisle, pillar or exit over only part of one is refused, and painting
  booths over one leaves it as it is.
- Putting a square back as it is in the plan in force also puts back the rest of each booth that it's
  in, in the drawing or in that plan.
- Someone who is given a role that can't draw loses their unsaved drawing, and is told so. A new fire
  officer is then shown the saved revision.

### Drawing at the same time as a colleague
- Two people's changes to different squares are both kept. If a colleague saves or sells the same
  square or the same booth first, the drawer is asked which to keep, and drawing something else there
  doesn't answer that.
- Nothing stays of the booth that isn't chosen. Its other squares go back to what they were just
  before it was saved, with every sale and save until then. If that was another booth over the same
  change, they go back to before that one. If it was part of a booth that can't come back whole, they
  become booths of one square, with the same exhibitor.
- Once a page shows that a colleague has made the same change to a square, that unsaved change is
  done with. It doesn't come back if they undo theirs, or by Undo or Redo.

### What a corner's promise covers
- A side is open when it's aisle along its whole length, and an exit isn't an aisle. A corner that an
  exhibitor only has in a draft isn't promised, and can be taken back unasked.
- The promise is of that booth as it stands, so they're asked if it's closed in, removed, emptied,
  given to someone else, split, joined, shrunk or enlarged, even if they would get another corner. A
  joined booth is also asked for if any open side would close, but a single square can lose a side
  unasked while it stays a corner.
- A corner is *taken* when none of the booths that its exhibitor would have on its squares is a corner,
  whatever they're given elsewhere. Otherwise it's *changed*. The mail, the request, its confirmation
  and the history say which, and the staff's review says when no corner is left.
- An exhibitor is asked once for each booth in the plan in force, and answers for all of it. The
  request shows it before and after, and says what would happen, which sides would close and which
  booths they'd be given. Of each booth that they'd keep or be given, it says that it would be a
  corner, or that it could later be taken unasked. If the booth changes shape, a side counts as
  closing when it was open and the booths that they'd have in its place aren't open on that side.

### Reviews
- A revision can't be sent while any booth fails the exit check, and exhibitors aren't asked until
  it's sent.
- Sending a revision back or discarding it ends its review, as an edit does. A save that leaves the
  drawing as it was isn't an edit, and cancels nothing.
- An objection needs a reason, and so does sending a revision back.
- A sale doesn't put a screen out of date, so a decision that's made on one from before it counts.

### Sales
- A sale is refused, with the reason, if the plan in force has no free booth of just that shape, or if
  the saved revision has removed, reshaped or assigned it, even to the buyer. An unsaved drawing
  doesn't stop a sale.
- A free corner can't be sold while a revision in review would need its buyer's consent. So a single
  square that would lose a side and stay a corner can be sold. If that revision is still a draft, the
  sale is made, and the buyer is asked when it's sent.
- A sale is confirmed by the booth's name and the buyer's name and address. The history keeps the
  buyer's name as it was then.

### People
- A booth is only assigned or sold to an active exhibitor, which includes one who is invited and hasn't
  yet accepted. A disabled exhibitor can still be given back what they have in the plan in force, and
  their booths can be split or joined, but not given more squares.
- Before disabling an exhibitor, staff are told of each review that has their consent and so will
  end. If it would by then end another, they're told again. Each drawing stays as a draft, the history
  says who disabled whom, and enabling them brings nothing back.
- If an earlier release saved a consent and then disabled its exhibitor, that review goes on. The
  corner is shown and judged as unanswered until they're enabled, when the consent counts again.
- Someone who has a booth can't be given another role, and their invitation can't be deleted.
- Inviting someone again before they've accepted sends a new link, and can correct their name as far
  as rule 13 allows.
- An exhibitor is mailed each time that a revision is sent which asks for their corner, and when an
  approval gives them a booth, takes one away or changes its shape. A sale mails only its buyer, and
  names the booth. One who is disabled at the time isn't mailed, even later.
