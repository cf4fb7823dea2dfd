# Where This Wagon Can Go

This page is for the foreman of a railway yard. When a wagon arrives after its train has been
assembled, the page asks him about it and tries it in every gap of the train. It then says where the
wagon goes with the least shunting, whether it needs spacer wagons beside it, or why it must wait.
Harrow Yard, its railway and its rulebook are invented.

The page is written in Stet, and runs in the browser with no server. Stet's pages are experimental,
and this one has only been tried in Chromium.

## Place your first wagon

With Stet and Node 22.15 or later installed, run this in the project's folder, and open
http://127.0.0.1:8080.

    stet run --watch

The page opens on the 06:10 train, which has ten wagons. Say that a tank of petrol has come in for
High Tor, and answer like this:

| The page asks | You press |
|-|-|
| A wagon has come in late. What's it carrying? | Liquid |
| Could any of it explode? | No |
| Does any of it catch fire easily? | Yes |
| Is any of it poisonous? | No |
| Is any of it food or drink? | No |
| What does it weigh, with its load? | Next, after typing 55 |
| How did its brakes do in the test? | Working |
| Where is it going? | High Tor |

The verdict is:

> **Put it in gap 11.**
>
> It needs no spacer, and the train keeps every rule on every leg.
>
> Couple tank 901 at the tail, behind empty van 820.
>
> 5 minutes of shunting

Press "Couple it in gap 11", and the train has eleven wagons. The browser keeps it that way until you
press "New shift", which is also how to run this example again.

## What else it does

- Your answers fill in the wagon's waybill, where any line can be changed. Five ready-made wagons go
  straight to a verdict, and the tabs at the top choose among the day's three trains.
- A signal lights at each gap. It's green if the gap is permitted, amber if it takes spacers, and red
  with a rule's code if it's rejected. The quickest has a star. Press any signal for the reasons, and
  look below it for that train on each leg of its trip. Point at a wagon, or tab to it, for its weight.
- "Leave it waiting" puts the wagon on the waiting list, which says which trains have a place for it.
  There, "Place it" makes it the late wagon again, "Strike off" removes it, and "Put it back" undoes that.
- "Wagon list" gives the chosen train in words. If that isn't the train that really stands there,
  "Correct this train" opens a draft, in which you can add wagons, correct them and take them out. The
  yard doesn't change until you save it.

## The rules that must always hold

- **Every train meets its length, weight, braking and separation limits on every leg.** At each stop
  wagons come off and the rest close up, so a gap that's safe in the yard may not be later. The
  Rulebook button shows all eleven rules.
- **Wagons that stay in a train keep their order.**
- **Every wagon is in exactly one place, a train or the waiting list,** until it's struck off, its
  first coupling is undone, or a new shift begins.
- **Every rejected gap names a rule that it breaks.**
- **A wagon that must wait is told of every train that more spacers would open.**
- **A load that could be explosive counts as explosive until someone says that it isn't,** whether
  it's in a van, a hopper, a tank or an unwashed tank.
- **A verdict uses exactly the weight that was given for the wagon's present load,** and that weight
  changes only when the foreman sets it.
- **No wagon is coupled or listed from an out-of-date waybill,** or coupled into a train that this
  browser tab is correcting.
- **No two wagons in the yard have the same number,** even if that keeps one from being put back.
- **Undo leaves the yard exactly as it was before that one coupling.**
- **A wagon that's put back is exactly the one that was struck off, and has its old turn.** Putting
  it back changes no train and no count of spacers.
- **A saved train is exactly the draft that was shown.**
- **A change to the yard that's 3 s old isn't lost when the browser is killed.** Waybills and unsaved
  drafts may be.

## The other rules

SPEC.md leaves these open. A wagon's *marks* are what restricts its neighbors, such as "toxic" or "food".

### The interview

- Crates, liquids and bulk loads are asked first whether they could explode. An empty tank is asked
  that straight after its residue. Only a long load is asked whether it could slide, since the others
  are enclosed.
- Two replies spare a question. An empty tank with no residue isn't asked about its last load, and a
  liquid or a bulk load that's known to be poison isn't asked whether it's food. "Not sure" counts as
  yes, and spares none.
- A different load clears the replies and the weight, and keeps the brakes and the destination.
  Choosing the same load again clears nothing.
- A wagon that's placed or corrected keeps its number and its marks, and the marks stay until its load
  or a reply changes. Its waybill reads Yes for each mark that it has, and No for the rest, except that
  a tank or a hopper that's both toxic and food reads "Not sure" for poison.
- A saved waybill that doesn't say whether its load could explode is asked. A wagon that's already
  coupled keeps its marks.
- A wagon weighs 10 to 90 t, to the kilogram, and its weight is never rounded. Weak brakes hold half
  of it, rounded down to a whole tonne.
- Until a weight has been given, its field begins empty, and an empty field shows no error. The load's
  usual weight is only a hint, and Next waits for a valid weight from the field or the slider.
- The slider takes no press for its first half second, so a double click on a reply can't move it. A
  finger or a pen moves it only by dragging sideways, and not by a tap or a swipe that scrolls.

### The verdict

- A spacer is an 11 m, 20 t wagon with working brakes. It stands next to the late wagon, counts toward
  every limit, and comes off at the same stop. The yard has 0 to 4 on hand, and begins with 2.
- A gap is offered with the fewest spacers that will do. If either side would do, they go ahead of the
  wagon, toward the engine. At most four are tried, and none is set down early to save weight on the
  climb, so a wagon may wait that could have gone some other way.
- Shunting takes 5 minutes to couple, 2 for each wagon that's drawn aside from the quicker end, 3 more
  if that's the front, 4 for each spacer, and 6 for each extra cut at a stop. Each unbroken run of
  wagons that comes off takes one cut. A tie goes to the fewest spacers, and then to the rearmost gap.
- A rejected gap is named for the first rule that the wagon would break there with no spacer, which is
  the first in the rulebook on the earliest leg.
- When a wagon must wait, and the spacers on hand would open a gap but for the train's length or weight
  (L1 or W1), the page gives that limit and its figures, for the fewest such spacers. If a gap needs
  none, the limit is already among the reasons, and nothing is added.
- Undo is offered for a few seconds after a coupling, and is refused if the yard has changed since. It
  brings back the wagon's waybill, so it asks first if you've begun the next one.

### Numbers

- A number is from 1 to 9999. One that another wagon has, in a train, this tab's draft or the waiting
  list, is refused, and the page says where that wagon is.
- Until a late wagon is given a number, it has the first free one from 901. That passes over the number
  of a wagon that can still be put back, though the foreman may give that one himself.
- A number that's only on a waybill or in an unsaved draft isn't reserved in the yard, and doesn't keep
  a wagon from being put back. If it's taken meanwhile, an automatic number moves on. Otherwise the
  waybill or the draft says that it's taken, and the waybill has no verdict until it's changed.

### The waiting list

- There's one list, oldest first, which every tab shares. A new shift empties it.
- A placed wagon stays listed until it's coupled, and Undo lists it again. Leaving it waiting again
  updates its entry, which keeps its turn.
- Once a placed wagon has left the list, its waybill can't be coupled or listed, even if that wagon or
  another with its number is listed afresh. Only Undo or putting it back makes the waybill good again.
- A waybill is out of date while its entry differs from the one that it was placed from, even in a tab
  that hasn't heard of the change. It has no verdict, and the page says to place the wagon again. An
  update that leaves the entry as it was stops nothing, and the order of its marks doesn't count.
- One wagon or several can be struck off. Every tab then names them and offers to put them back, even
  when nothing is waiting. The offer stands until it's used, the next strike-off replaces it, or a new
  shift begins. A strike-off whose wagons have all gone already replaces nothing.
- A wagon comes back unticked, behind those that joined the list before it and ahead of the rest. If one
  in a train or on the list has its number, it stays on offer until that's free, and the offer says where
  the other one is. Any that were struck off with it come back without it.
- If another tab has just changed the offer, a press puts nothing back, and the page says so.

### Correcting a train

- Each tab has one draft, which outlasts a reload. Opening another train's asks before it discards one
  that has changes. A change that's been reversed doesn't count as one.
- While a draft has changes, this tab's late wagon has no verdict or lit signals for that train. It can
  still be left waiting, or go on another train. Undo, other tabs and the lists of trains that have a
  place go by the saved trains.
- A wagon can be added anywhere, with up to four spacers in all, which use none on hand. A bare engine
  is a fit train.
- Spacers follow their wagon's number and destination, and come out only with it, even if other wagons
  now stand between them. On Save they go back on hand, up to 4, and the rest are sent away.
- The draft shows each rule that it breaks, on its earliest leg, with all the wagons at fault there, or
  with figures if it's a limit on the whole train. It also names each wagon whose removal alone would
  make it fit.
- On Save, the wagons that were taken out join the waiting list, as corrected, front first, so their
  numbers stay taken. One that was added and taken out in the same draft leaves nothing behind, and nor
  do its spacers.
- Save is refused if the draft breaks a rule, if the train is no longer as it was when the draft was
  opened, or if one of the draft's numbers has been taken. Other changes to the yard are kept.

## Limits

- A browser has no lock on its storage. If two tabs save within a few milliseconds of each other, one's
  wagon may vanish with no warning. That's neither proved nor tested against.
- Each change to the yard reaches the disk a moment after it's made. A killed browser can lose one from
  that moment with no warning, and so can one whose tab was closed in it. Nobody has tried a power cut
  or a full disk.
- After a kill, the page may open on an earlier yard for a fraction of a second. A change that's made
  in that time is lost when the latest yard comes back.
- A ready-made wagon has replies that nobody was shown. If you choose Weedkiller and change Poisonous
  to No, it reads "Food: No" and has a verdict, though nobody was asked.
- A wagon that's taken out of a draft can't be put back in it. Cancel, or save and then place it.
- A reload during "Add a wagon" keeps the answers, but puts the wagon back at the tail, with no spacer.
- A strike-off's confirmation says that all its wagons can be put back. If another tab strikes off some
  of them first, only the rest are offered, and the others are gone for good. Nor does it say that it
  ends an earlier offer, even for a wagon that's only waiting for its number to be free.
- A waybill's automatic number can change with no notice. When a strike-off replaces the offer, it may
  become that of a wagon that was on offer until then.
- A signal's open tooltip can go on saying that a gap is permitted after another tab has closed it.
- A wagon with many marks can have placards cut off, on its waybill and in the trip's pictures. The
  yard's picture and the words are right.
- With a browser font under 14 px, in a window of about 430 to 650 px, some columns of the waiting list
  and the draft have to be scrolled to. Their buttons stay in sight.

These three only matter in a browser that has used an older version of the page:

- Older versions kept the yard in another part of the browser's storage, and the current one moves it
  when it first opens. A tab that's still running an older one then warns that the yard couldn't be
  read and that its changes, which show in that tab alone, couldn't be saved, so reload it. If the site
  goes back to an older version, that opens with the booked trains and the warning, and the current one
  won't take up its work.
- One older version kept the weight when the load changed. A waybill that it saved may have another
  load's weight, and the page can't tell.
- Older versions didn't ask whether a hopper or a tank could explode. If one that they coupled is taken
  out and placed, its waybill says "Explosive: No", though nobody was asked, and it may go right behind
  the engine.

## What's proved

Stet proves these for any train and any wagon, on calls that return. They're about what the rules
answer, and about one change to the yard at a time. They don't cover what the page draws, or whether
the browser keeps what was saved.

- **The interview** asks just the follow-ups that apply, and gives a wagon with just the details and
  marks that were given or weren't ruled out. A different load keeps no reply, weight or mark of the old
  one, and a waybill that's made from a wagon describes that very wagon.
- **The verdict** permits a gap exactly when the spacers on hand can make the train fit there, and
  chooses the quickest as described above. A rejected gap lists just the rules that the wagon would
  break there with no spacer.
- **A wagon waits** only if no gap is permitted. Its reasons, the fewest spacers that it needs and the
  trains that have a place are found exactly, and each other train that more spacers would open is named.
- **The yard** never holds an unfit train. Short of Undo or replacing the whole yard, no number gets
  onto two wagons. Short of those or saving a draft, no wagon leaves a train or passes another.
- **A late wagon** is listed exactly when its number is in range and free in the yard, and any entry that
  it came from is still there and unchanged. To be coupled it also needs a permitted gap, in the yard
  that was shown. Just that wagon, its spacers and its entry change, and a refusal changes nothing.
- **Striking off** removes and offers just the wagons that were named. If the offer is still the one
  that was shown, putting back returns each as it was and in its turn, unless its number is taken. That
  proof assumes that no two wagons on offer share a number.
- **A draft** loses no wagon and moves none past another. It names just the rules that it breaks, the
  wagons at fault and the removals that would mend it. Save is refused in just the cases above, and
  otherwise makes the train exactly the draft and lists the wagons that were taken out.
- **On the trip,** every wagon is counted off at a stop. In a fit train, the piece behind any coupling
  has brakes, poison is never beside food, and explosives are never beside the engine, a flame or a load
  that may shift.
- **The page** strikes off only after a confirmation, couples only after asking whether this tab is
  correcting that train, and undoes only to the yard that the wagon was coupled into. These three rely
  on Stet's experimental model of a page.

A train is also inspected whenever one is made or read from storage. A saved yard that's damaged, or has
an unfit train, or a weight, a count of spacers or a turn that's out of range, gives way to the booked
one. The page warns of that until the yard is next saved, and then keeps the old text under the key
"yard.unread".

## What's only tested

- Each leg's limits and each kind of wagon's length are only tested, since the claims and the code read
  the same two tables.
- So is all that the page draws and says, including the order of its questions and reasons, that each
  rule is given once on its earliest leg, a rejected gap's nearest miss, and that its advice names no
  train that wouldn't take the wagon.
- So is all that it hands to the rules: the answers, the train, the number, the placed wagon's entry and
  waybill, the entries to strike off or put back, and the yard or draft that it drew. That includes the
  yard that Undo compares with. That no entry's id is used twice rests on its being random.
- So is knowing when a draft has changes and which numbers it holds, and giving no verdict for its train
  or for an out-of-date waybill.
- Tests alone show that a picked gap never hides a place, that the page asks before it replaces a
  waybill, and that a waybill is good again once its wagon is back. The same goes for a new shift, which
  has to be confirmed, ends the offer, and is the only thing but Undo that replaces the yard.
- That every wagon stays in one place over a whole shift is tested with two foremen, against a plain model.
- Page tests cover reloads, the keyboard, two tabs, older saved formats, and how a weight is typed or
  slid. Touch is emulated, and a pen is untried.
- Chromium is killed 3 s after each kind of change to the yard. It also checks that the page fits a
  phone, and that the lists' buttons are in sight from 360 to 1,920 px, with fonts of 9 to 24 px. What a
  tab on an older version does was only tried by hand.

## The code

    stet test --scripts    # runs the tests, some of them in Chromium
    stet prove             # proves the claims
    stet release           # writes the site to site/dist

- **site/src/rules** has the rules and nearly all the claims, with no vars or views.
  - To plan a wagon, read line, wagon, rulebook, inspection, trip, placement, shunting, planner and
    advice. cutting has the proof that spacers add no cut.
  - The interview is in questions, interview and docket, which is a waybill.
  - The yard is in timetable, train, numbers, entry, turns, draft, findings and yard, whose parts are in
    yard/. holders finds who has a number, and holdups says why there's no verdict.
  - fitness, timing and papers never run. They say the rulebook, the minutes and the interview a second
    time for the proofs, so keep them apart from the code that they check.
- **site/src** has the page's state in three files, each built on those before it. shift has the yard and
  the chosen train, drafting the draft, and desk the late wagon. storage_migration takes over an older
  version's yard. prompts, wording, orders, explaining, advising and refusals put the rules' answers into
  words, and app lays out the page.
- **site/src/views** draws it, with each view's styles and page tests beside it. The tests that span
  views are in site/src, with their helpers in helpers.tests.
- **site/row_buttons.css** keeps the tables' buttons in sight. Read it before you add a column.
- **site/test** has scripts that drive the built site in Chromium, for what a page test can't do.

The page uses Stet's look, icons, tabs, dialogs, toasts, tooltips and extra/data_table. It leaves out
extra/sortable, since the wagons mustn't be reordered, and extra/zoomable, since a long train only has
to scroll sideways. It leaves out extra/undo because a toast undoes one coupling, Cancel discards a
draft, and putting wagons back has to keep whatever was done after the strike-off.
