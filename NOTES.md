# Notes

## Open questions
None.

## Rules that always hold
1. Every booth in an approved plan reaches an exit along aisles, within the hall's allowed walk.
2. Nobody can override a failure. Nobody can raise a hall's allowed walk, and only the fire officer
   can lower it.
3. A booth never loses its corner without its own exhibitor's consent.
4. Nobody answers for an exhibitor but that exhibitor, and only while a review asks for their corner.
   Nobody else changes or erases that answer, except that ending the review cancels them all.
5. Editing a revision cancels every consent and objection that it has had.
6. A hall's plan only changes when the fire officer approves a revision, and it becomes exactly the
   drawing that was sent for review.
7. Only sales staff and admins draw.
8. A hall that has an approved plan is never deleted, by anyone.
9. A hall's history and its approved plans are never rewritten. The history only goes with its hall,
   and each approval adds its plan to the approved plans. A name that's on one never changes.
10. No corner is lost on the consent of an exhibitor who is disabled.
11. Once the fire officer has approved a hall or lowered its allowed walk, nobody else renames or
    deletes it. Until then, only sales staff and admins do.

| Who | May see | May do |
|-|-|-|
| A visitor | The sign-in form | Join, which makes them an exhibitor with no booths |
| An exhibitor | The approved plan of each hall where they have a booth, a revision that asks for their corner, and their own answer to it. They never see a draft, how many there have been, who has another booth, or another's answer | Consent or object for their own corners, and change their answer until the revision is approved |
| Sales staff | Every hall, revision and answer, and the list of people | Add halls, rename and delete those that the fire officer has neither approved nor lowered, draw, assign booths, send a revision for review or discard it, and invite or disable exhibitors |
| The fire officer | Every hall, revision and answer | Approve a revision, send it back with a reason, and lower a hall's allowed walk. Rename a hall that's approved or lowered, and delete one that's lowered and was never approved |
| An admin | What sales staff see | What sales staff do, and give roles. They can't approve |

## Other rules
- Each step of a walk goes up, down, left or right, and the step onto the exit counts. So a booth
  that's right beside an exit has a walk of 1.
- Whoever adds a hall enters its allowed walk. The fire officer sees it, and can lower it before
  approving.
- Sales places exits, anywhere. The review lists each one that's added or removed, and the fire
  officer judges them.
- A fire officer may approve what they drew in an earlier role. The history names who drew and who
  approved.
- A booth is one square, and is named by it, as in C4. An exhibitor may hold several, and is asked
  about each corner separately.
- Only aisles make a corner, and an exit isn't one.
- A corner is promised once the fire officer has approved a plan that gives it to the exhibitor. One
  that they only have in a draft can be taken back unasked.
- The promise is of that corner, so they're asked if their booth is closed in, removed, emptied or
  given to someone else, even if they would get another corner.
- An exhibitor who never answers keeps the corner, even if their invitation went astray or they've
  been disabled. Nobody can answer for them.
- A hall has one revision at a time, which all the sales staff share.
- A hall is from 4 to 26 squares wide and from 4 to 20 deep, and can't be resized. Its allowed walk
  is from 1 to 99 squares, and no two halls share a name.
- Sales staff and admins are told to ask the fire officer if a hall is no longer theirs to rename or
  delete. The page offers each of those only to whoever may take it.
- Two people's changes to different squares are both kept. If they've changed the same one, the
  second is asked which to keep.
- A save that leaves the drawing as it was isn't an edit, and cancels nothing.
- A revision can't be sent for review while any booth fails the exit check, and exhibitors aren't
  asked until it's sent.
- Editing a revision takes it out of review. Sending it back or discarding it does too, and also
  cancels its answers.
- Disabling an exhibitor ends, in the same step, each review in which they have a consent standing.
  Its drawing stays as a draft, all of its answers are canceled, and the history says who disabled
  whom. Other reviews go on, and enabling them brings nothing back.
- Before disabling someone, staff are told which reviews it will end. If it would by then end
  another, it's refused, and they're told again.
- If an earlier release saved a consent and then disabled its exhibitor, that review goes on. The
  corner is shown and judged as unanswered until they're enabled, when the consent counts again.
- An exhibitor can answer for a corner ten times in one review. After that they can still take back
  a consent, but can't give one until the revision is sent again.
- Only a corner needs consent. The review points out the loss of any other booth, and its exhibitor
  is mailed once that's approved. So a request that offers booths says which would be corners, and
  that any other could later be taken without asking.
- An objection needs a reason, and so does sending a revision back.
- Sending, discarding, answering and approving are refused if the revision has changed since the
  person saw it.
- The allowed walk can't be lowered so far that the plan in force would fail. If the revision in
  review then fails, it can't be approved.
- A booth is only assigned to an exhibitor who isn't disabled, but can always go back to whoever has
  it in the plan in force.
- Someone who has a booth can't be given another role, and their invitation can't be deleted.
- Inviting someone again before they've accepted sends a new link. It can correct their name, until
  that's on an approved plan.
- An exhibitor is mailed each time that a revision is sent which asks for their corner, and when an
  approval gives them a booth or takes one away. One who is disabled at the time isn't, even later.
- An approved plan is shown with the allowed walk that it was approved under, even if that has since
  been lowered.
