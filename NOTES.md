# Notes

## Open questions
There are none.

## Rules that always hold
1. From every square of every booth in an approved plan, an exit is within the hall's allowed walk.
2. Nobody can override a failure. Nobody can raise a hall's allowed walk, and only the fire officer
   can lower it.
3. A promised corner booth never loses its corner or changes shape, and a joined one never loses an
   open side, without its own exhibitor's consent.
4. Nobody answers for an exhibitor but that exhibitor, and only while a review asks for their corner.
   Nobody else changes or erases that answer, except that ending the review cancels them all.
5. Editing a revision cancels every consent and objection that it has had. A sale isn't an edit.
6. A hall's plan only changes by a sale, or when the fire officer approves a revision. An approval makes
   it exactly the drawing that was sent for review, with the sales since.
7. Only sales staff and admins draw or sell.
8. A hall that has an approved plan is never deleted, by anyone.
9. A hall's history and its approved plans are never rewritten. The history only goes with its hall,
   and each approval adds its plan to the approved plans. A name that's on one, or on the plan in
   force, never changes.
10. No corner is lost or changed on the consent of an exhibitor who is disabled.
11. Once the fire officer has approved a hall or lowered its allowed walk, nobody else renames or
    deletes it. Until then, only sales staff and admins do.
12. In every saved drawing, each booth is one whole rectangle that overlaps no other, and is either
    all free or all one exhibitor's.
13. A sale gives one whole free booth to one exhibitor, and changes nothing else in the plan in force.
    It never takes a booth from someone who has it.
14. A sale is made in the revision too, and changes nothing else there. A review goes on with the same
    questions and answers.
15. An exhibitor who would be left without their corner is never told that it's only being changed.
16. Nobody's save undoes a colleague's sale or save unless they chose that.
17. The fire officer approves only the drawing that they're shown.

| Who | May see | May do |
|-|-|-|
| A visitor | The sign-in form | Join, which makes them an exhibitor with no booths |
| An exhibitor | The plan in force of each hall where they have a booth, a revision that asks for their corner, and their own answer to it. They never see a draft, how many there have been, who has another booth (only its outline), or another's answer | Consent or object for their own corners, and change their answer until the revision is approved |
| Sales staff | Every hall, revision and answer, and the list of people | Add halls, rename and delete those that the fire officer has neither approved nor lowered, draw, join, split, assign and sell booths, send a revision for review or discard it, and invite or disable exhibitors |
| The fire officer | Every hall, revision and answer | Approve a revision, send it back with a reason, and lower a hall's allowed walk. Rename a hall that's approved or lowered, and delete one that's lowered and was never approved |
| An admin | What sales staff see | What sales staff do, and give roles. They can't approve |

## Other rules
- Each step of a walk goes up, down, left or right, and the step onto the exit counts. So a booth
  that's right beside an exit has a walk of 1.
- People walk through their own booth and then along aisles, never through another booth. A booth's
  walk is that of its worst-placed square, whose route the map shows.
- Whoever adds a hall enters its allowed walk. The fire officer sees it, and can lower it before
  approving.
- Sales places exits, anywhere. The review lists each one that's added or removed, and the fire
  officer judges them.
- A fire officer may approve what they drew in an earlier role. The history names who drew and who
  approved.
- A booth is a rectangle of up to 6 by 6 squares. It's named by its square, as in C4, or by its top
  left and bottom right, as in C3–E5. Its size is its width and then its depth. Maps, lists, counts,
  messages, mail and the history give it once, by that name.
- Booths that only touch stay separate, even if one exhibitor has both.
- Joining a rectangle may cover aisles and whole booths, and gives it to the exhibitor whose booths
  it covers, if any. It's refused, with the reason, if it's too large, or covers a pillar, an exit,
  part of a joined booth or two exhibitors' booths. Joining just one square does nothing.
- Splitting a booth gives single squares, with the same exhibitor. Assigning and unassigning act on
  the whole booth. Painting aisle, pillar or exit over only part of one is refused, and painting
  booths over one leaves it as it is.
- The Save button counts a joined booth as one change. The history's entry for an edit counts squares.
- Putting a square back as it's approved also puts back the rest of each booth that it's in, in the
  drawing or in the plan.
- A side is open when it's aisle along its whole length, and an exit isn't an aisle. A booth is a
  corner when two adjoining sides are open.
- A corner is promised once the fire officer has approved a plan that gives it to the exhibitor, or
  it has been sold to them. One that they only have in a draft can be taken back unasked.
- The promise is of that booth as it stands, so they're asked if it's closed in, removed, emptied,
  given to someone else, split, joined, shrunk or enlarged, even if they would get another corner.
  If it has several squares, they're also asked if any open side would stop being open. A single
  square can lose a side unasked while it stays a corner.
- An exhibitor is asked once for each booth in the approved plan, and answers for all of it. The
  request shows it before and after, and says what would happen, which sides would close and which
  booths they'd be given. If they'd keep it, it says that it's still a corner, or that it could
  later be taken unasked.
- A corner is taken when none of the booths that its exhibitor would have on its squares is a corner,
  whatever they're given elsewhere. Otherwise it's changed. The mail, the request, its confirmation
  and the history say which, and the staff's review says when no corner is left. An entry that's
  already in the history keeps its words.
- If a booth changes shape, a side counts as closing when it was open and the booths that its
  exhibitor would have in its place aren't open on that side.
- An exhibitor who never answers keeps the corner, even if their invitation went astray or they've
  been disabled. Nobody can answer for them.
- A hall has one revision at a time, which all the sales staff share.
- A hall is from 4 to 26 squares wide and from 4 to 20 deep, and can't be resized. Its allowed walk
  is from 1 to 99 squares, and no two halls share a name.
- Sales staff and admins are told to ask the fire officer if a hall is no longer theirs to rename or
  delete. The page offers each of those only to whoever may take it.
- Two people's changes to different squares are both kept. If they've changed the same square or the
  same booth, the second is asked which to keep, and drawing something else there doesn't answer that.
- Nothing stays of the booth that isn't chosen. Its other squares go back to what they were just
  before it was saved, with every sale and save until then. If that was another booth over the same
  change, they go back to before that one. If it was part of a booth that can't come back whole, they
  become booths of one square, with the same exhibitor.
- Once a page shows that a colleague has made the same change to a square, that unsaved change is
  done with. It doesn't come back if they undo theirs, or by Undo or Redo.
- Someone who is given a role that can't draw loses their unsaved drawing, and is told so. A new fire
  officer is shown the saved revision. A new exhibitor isn't, since they never see a draft.
- A save that leaves the drawing as it was isn't an edit, and cancels nothing.
- A revision can't be sent for review while any booth fails the exit check, and exhibitors aren't
  asked until it's sent.
- Editing a revision takes it out of review. Sending it back or discarding it does too, and also
  cancels its answers.
- Disabling an exhibitor ends, in the same step, each review in which they have a consent standing.
  Its drawing stays as a draft, all of its answers are canceled, and the history says who disabled
  whom. Other reviews go on, and enabling them brings nothing back.
- Before disabling someone, staff are told which reviews it will end. If it would by then end
  another, it's refused, and they're told again.
- If an earlier release saved a consent and then disabled its exhibitor, that review goes on. The
  corner is shown and judged as unanswered until they're enabled, when the consent counts again.
- An exhibitor can answer for a corner ten times in one review. After that they can still take back
  a consent, but can't give one until the revision is sent again.
- Only a corner needs consent. The review points out when any other assigned booth is lost or changes
  shape, and its exhibitor is mailed once that's approved. So a request that offers booths says
  which would be corners, and that any other could later be taken without asking.
- An objection needs a reason, and so does sending a revision back.
- Sending, discarding, answering and approving are refused if the revision has changed since the
  person saw it. A sale doesn't count as a change.
- The allowed walk can't be lowered so far that the plan in force would fail. If the revision in
  review then fails, it can't be approved.
- A booth is only assigned to an exhibitor who isn't disabled, but can always go back to whoever has
  it in the plan in force. A disabled exhibitor's booths can be split or joined, but can't be given
  more squares.
- A sale is refused, with the reason, if the plan in force has no free booth of just that shape, if
  the saved revision has removed, reshaped or assigned it, even to the buyer, or if the buyer isn't
  an active exhibitor. One who is invited and hasn't yet accepted counts as active.
- A free corner that a draft would close in can be sold, and its buyer is asked when that draft is
  sent. While such a revision is in review, the sale is refused until that review is over. So is the
  sale of a joined corner that it would close a side of. A single square that would stay a corner can
  be sold, since it can lose a side unasked.
- A sale is confirmed by the booth's name and the buyer's name and address. The history keeps the
  buyer's name as it was then. Taking a sale back needs a revision.
- An unsaved drawing doesn't stop a sale. If it has changed that booth, its drawer is asked which to
  keep, as after a colleague's save.
- Someone who has a booth can't be given another role, and their invitation can't be deleted.
- Inviting someone again before they've accepted sends a new link. It can correct their name, until
  that's on an approved plan or the plan in force.
- An exhibitor is mailed each time that a revision is sent which asks for their corner, and when an
  approval gives them a booth, takes one away or changes its shape. A sale mails only its buyer, and
  names the booth. One who is disabled at the time isn't mailed, even later.
- An approved plan is shown with the allowed walk that it was approved under, even if that has since
  been lowered.
- The plan in force is shown with its sales, and booths are sold from there. A numbered plan is shown
  as it was approved, so a sale is first on the next one.
- Each screen that has a map prints all of it on the first sheet, under the hall's name, on Letter or
  A4 and either way round. An exhibitor's requests are printed after it.
