# Where This Wagon Can Go

A late wagon reaches Harrow Yard after its train has been assembled. This page interviews you about
it, tries it in every gap of the train, and tells you where it goes with the least shunting, whether
it needs spacers, or why it must wait. The railway and its rulebook are invented.

It's written in Stet and runs in the browser, with no server. Stet's pages are experimental, and
this one has only been tried in Chromium.

    stet run --watch       # serves it at http://127.0.0.1:8080 (needs Node 22.15 or later)
    stet test --scripts    # runs the tests, some of them in Chromium
    stet prove             # proves the claims
    stet release           # writes the site to site/dist

## Using it

1. Choose one of the day's three trains. Answer the questions about the wagon's load, weight, brakes
   and destination, or try a ready-made wagon. Any line of the waybill can be changed afterward.
2. A signal lights at each gap: green if it's permitted, amber if it takes spacers, and red with the
   code of a rule that it breaks. The quickest has a star. Press any signal for the reasons, and
   look below to see that train on each leg of its trip. Point at a wagon in the yard, or tab to it,
   for its weight.
3. Couple the wagon in, and the next one is planned for the longer train. The browser keeps the
   trains until you start a new shift.
4. Or leave it waiting. The waiting list says which trains now have a place for each of its wagons.
   "Place it" makes one the late wagon again, and "Strike off" removes one or several. If that was a
   mistake, "Put it back" returns them.
5. "Wagon list" gives the chosen train in words. If that isn't the train that stands in the yard,
   "Correct this train" opens a draft, in which you can add wagons, correct them and take them out.
   The yard doesn't change until you save it.

## The rules that it keeps

- **The train meets its length, weight, braking and separation limits on every leg.** At each stop
  wagons come off and the rest close up, so a gap that's safe in the yard may not be later. The
  page's Rulebook button has all eleven rules.
- **A load that could be explosive counts as explosive until someone says that it isn't,** whether
  it's in a van, a hopper, a tank or an unwashed tank.
- **A verdict uses exactly the weight that was given for the wagon's present load.**
- **A weight changes only when the foreman sets it.**
- **No wagon is coupled or listed from out-of-date papers,** or coupled into a train that this tab is
  correcting.
- **Undo leaves the yard exactly as it was before that one coupling.**
- **A change to the yard that's 3 s old isn't lost when the browser is killed.** Waybills and unsaved
  drafts may be.
- **Wagons that stay in a train keep their order.**
- **Every wagon is in exactly one place, a train or the waiting list,** until it's struck off, its
  first coupling is undone, or a new shift begins.
- **A wagon that's put back is exactly the one that was struck off, and has its old turn.**
- **Putting wagons back changes no train and no count of spacers.**
- **No two wagons in the yard have the same number,** even if that keeps one from being put back.
- **A saved train is exactly the draft that was shown,** and keeps every rule on every leg.
- **Every rejected gap names a rule that it breaks.**
- **A waiting wagon is told of every train that more spacers would open.**

The brief left these open:

- A spacer is an 11 m, 20 t wagon with working brakes. It stands next to the late wagon, counts toward
  every limit, and comes off at the same stop. The yard has from 0 to 4, and begins with 2.
- At most four spacers are tried, and none is set down early to save weight on the climb. So a wagon
  may wait that could have gone some other way.
- A rejected gap is named for the first rule that the wagon would break there with no spacer: the
  first in the rulebook, on the earliest leg.
- Shunting is counted in minutes: 5 to couple, 2 for each wagon drawn aside from the quicker end, 3
  more if that's the front, 4 for each spacer, and 6 for each extra cut at a stop. Each unbroken run
  of wagons that comes off takes one cut.
- A tie goes to the fewest spacers, and then to the gap nearest the rear.
- A gap is offered with the fewest spacers that will do. If either side would do, they go ahead of
  the wagon, toward the engine.
- Crates, liquids and bulk loads are asked first whether they could explode, and an empty tank
  straight after its residue. A saved waybill that lacks the reply is asked for it, but a wagon that's
  been coupled keeps its marks.
- Only a long load is asked whether it could slide, since the others are enclosed.
- An empty tank is asked about its last load unless it has no residue. A liquid or a bulk load
  that's known to be poison isn't asked whether it's food. No other reply spares a question.
- "Not sure" counts as yes, and never spares a question.
- A wagon weighs 10 to 90 t, to the kilogram, and its weight is never rounded. Weak brakes hold half
  of it, rounded down to a whole tonne.
- A different load clears the replies and the weight, and keeps the brakes and the destination.
  Choosing the same load again clears nothing.
- Until a weight has been given, its field begins empty, and an empty field shows no error. The load's
  usual weight is only a hint, and Next waits for a valid weight to be typed or the slider to be moved.
  The slider takes no press for its first half second, so a double click on a reply can't move it.
- A finger or a pen moves the slider only by dragging sideways. A tap does nothing, and nor does a
  swipe that scrolls the page.
- Undo is offered for a few seconds after a coupling, and is refused if the yard has changed since.
  It brings back the wagon's waybill, so it asks first if you've begun the next one.
- When a wagon must wait, and the spacers on hand would open a gap but for the train's length or
  weight (L1 or W1), the page gives that limit and its figures, for the fewest such spacers. If a gap
  needs none, the limit is already among the reasons, and nothing is added.

Numbers:

- A number is 1 to 9999. One that another wagon has, in a train, this tab's draft or the waiting list,
  is refused, saying where that wagon is.
- A late wagon has the first free number from 901 until it's given one on its waybill. If a number
  that it was given is then taken, it has no verdict until that's changed. A waybill doesn't reserve
  its number, so one that was never given moves on when a draft or another tab takes it.
- The page passes over the number of a wagon that can still be put back. The foreman may give that
  number to a wagon himself, since he may be entering the same one again.

The waiting list:

- There's one list, oldest first, kept with the yard. A new shift empties it.
- A placed wagon has its own number and exactly its marks. It stays listed until it's coupled, and Undo
  puts it back. Leaving it waiting again updates its entry, which keeps its turn.
- Once it has left the list, its waybill can't be coupled or listed, even if that wagon or another with
  its number is listed afresh. Only Undo or putting it back makes the waybill good again.
- While its entry differs from the one that it was placed from, a waybill has no verdict, and can't be
  coupled or left waiting, even in a tab that hasn't heard of the change. The page says to place the
  wagon again. An update that leaves the entry as it was stops nothing, and the order of its marks
  doesn't count.
- A wagon keeps its marks and not its replies, so its waybill reads them back from the marks: Yes for a
  mark that it has, and No for one that it hasn't. A tank or a hopper that's marked both toxic and food
  reads "Not sure" for poison.

Putting wagons back:

- The list names the wagons that were last struck off, and offers to put them back, even when nothing
  is waiting. The offer is kept with the yard, so every tab has it. It stands until it's used, the next
  strike-off replaces it, or a new shift begins. A strike-off whose wagons have all gone already
  replaces nothing.
- Each goes behind the wagons that joined the list before it, and ahead of those that joined after.
  It comes back unticked.
- If a wagon in a train or on the list has been given its number, it stays on offer until that number
  is free, and the offer says where the other wagon is. The rest come back without it.
- A number that's only on a waybill or in an unsaved draft doesn't hold a wagon back. That waybill or
  draft then says that its number is taken.
- If another tab has just changed the offer, a press puts nothing back, and the page says so.

Correcting a train:

- Each tab has one draft, which outlasts a reload. Opening another train's asks before it discards one
  that has changes.
- While a draft has changes, this tab's late wagon has no verdict or lit signals for that train, and
  can't be coupled into it. It can still be left waiting, or go on another train. Undo, other tabs and
  the lists of trains that have a place go by the saved trains. A change that's been reversed is none.
- A wagon can be added anywhere, with up to four spacers in all, which use none on hand. Wagons can't
  be moved past each other. A bare engine is a fit train.
- A corrected wagon keeps its marks unless its load or a reply changes. A different load needs fresh
  replies and a fresh weight.
- Spacers follow their wagon's number and destination, and come out only with it, even if other wagons
  now stand between them. On Save they go back on hand, up to 4, and the rest are sent away.
- The draft shows each rule that it breaks, on its earliest leg, with all the wagons at fault there. A
  limit on the whole train is no one wagon's fault, so it has figures. The draft also names each wagon
  whose removal alone would make it fit.
- On Save, the wagons that were taken out join the waiting list, as corrected, front first, so their
  numbers stay taken. One that was added and taken out in the same draft leaves nothing behind, and nor
  do its spacers.
- Save is refused if the draft breaks a rule, if the train is no longer as it was when the draft was
  opened, or if one of the draft's numbers has been taken. Other changes to the yard are kept.

## Limits

- Any tab may make changes. A browser has no lock on its storage, so if two tabs save within a few
  milliseconds of each other, one's wagon may vanish with no warning. That's neither proved nor
  tested against.
- Each change to the yard is copied to disk a moment after it's made. A killed browser can lose one
  from that last moment, with no warning, and so can one whose tab was closed in it. A power cut hasn't
  been tried, and nor has a full disk.
- After a kill, the page may open on an earlier yard for a fraction of a second. A change that's made
  in that time is lost when the latest yard comes back.
- The first time that this build opens, it moves the yard to where earlier builds can't see it. A tab
  that's still running one then warns that the yard couldn't be read. Its changes show in that tab
  alone, and it says that they couldn't be saved, so reload it. If the site goes back to an earlier
  build, that opens with the booked trains and the same warning, and this one won't take up its work.
- With a browser font under 14 px, in a window of about 430 to 650 px, some columns of the waiting list
  and the draft have to be scrolled to. Their buttons stay in sight.
- A wagon that's taken out of a draft can't be put back in it. Cancel, or save and then place it.
- A saved waybill's weight is taken as given. One from a build that kept the weight when the load
  changed may have another load's, and the page can't tell.
- A hopper or a tank that was coupled before such loads were asked about explosives has no such mark.
  If it's taken out and placed, its waybill says "Explosive: No", though nobody was asked, and it may
  go right behind the engine.
- A strike-off's confirmation says that all its wagons can be put back. If another tab strikes off some
  of them first, only the rest are offered, and those are gone for good. Nor does it say that it ends
  an earlier offer, even for a wagon that's only waiting for its number to be free.
- A waybill's automatic number can change with no notice. When a strike-off replaces the offer, it may
  become that of a wagon that was on offer until then.
- A reload during "Add a wagon" keeps the answers, but puts the wagon back at the tail, with no spacer.

## What's proved

The claims hold for any train and any wagon, on calls that return. All but four are in site/src/rules.
They're proved against three files that say things a second time and never run: fitness.stet has the
rulebook, timing.stet the minutes, and papers.stet what the interview has to ask and conclude.

They're about the rules' answers, and about one change to the yard at a time. They don't cover what the
page draws, or whether the browser keeps what was saved.

The interview:

- It asks just the follow-ups that the load and the replies call for, and gives a wagon exactly when
  those and the four main questions are answered.
- That wagon has the kind, weight, brakes and stop that were given. It has just the marks that its
  load could have and that no reply has ruled out.
- A load in a van, a hopper, a tank or an unwashed tank counts as explosive until someone says no.
- A tank, full or drained, counts as flammable and as poison until someone says no. A load that might
  be food counts as food until someone says no, or it counts as poison.
- An answer changes only its own line of the waybill, except that a different load clears the replies
  and the weight. So no answer leads to a wagon with a weight that was given for another load.

That the waybill passes each answer on to those rules, and alters no other line, is only tested.

A wagon that's being placed or corrected isn't asked again, and has the marks that are on record:

- A waybill that's made from a wagon describes that very wagon. That "Place it" uses that waybill
  unaltered is only tested.
- Its marks stay until the load or a reply changes, and a different load leaves no reply, weight or
  mark of the old one.
- The replies that its waybill shows would give it each of those marks again, if such a load can have
  that mark.

The verdict:

- A gap is permitted exactly when some arrangement of the spacers on hand, next to the wagon, leaves
  the train fit for every leg. The one that's offered is such a one, with the fewest spacers, and of
  those, the most ahead.
- A rejected gap lists just the rules that the wagon would break there with no spacer, and there's at
  least one. They come leg by leg, in the rulebook's order, each with wagons that really break it.
  The page then gives each rule once. That it keeps the earliest leg, and the order, is only tested.
- The wagon waits only if no gap is permitted. Otherwise no permitted placement takes fewer minutes
  than the chosen one, and a tie is broken as it says above.
- The minutes are as it says above, with the cuts counted in the train that has its spacers. Spacers
  never change the number of cuts, and no placement saves one.
- The reasons to wait are just the rules that the rejected gaps list, each with just the gaps that it
  closes. The spacers that a train is said to need are the fewest that would do, up to 4. The trains
  that are offered are exactly those with a place for it with the spacers on hand.
- If the spacers on hand would open a gap but for length or weight, the fewest such spacers are found,
  with just the limits that the train would then exceed.
- The advice about other trains, in site/src/explaining.stet, names each one that has no place now
  but would with more spacers, and says how many it takes.

A draft:

- No change to a draft loses track of a wagon that the train had, or moves one past another. Taking a
  wagon out takes just it and its spacers. Correcting one changes just it, and its spacers' number and
  stop. Adding one puts just it and its spacers in the chosen gap.
- It names just the rules that it breaks, each on its earliest leg, with just the wagons that break it
  there. It also names exactly those wagons whose removal alone, with their spacers, would make it fit.
- Save is refused exactly when the train isn't as the draft found it, the draft is unfit, or one of
  its numbers is elsewhere in the yard or on two of its wagons. Then nothing changes.
- Otherwise the train is exactly the draft, and the other trains are untouched. The wagons that were
  taken out join the end of the waiting list, front first, so none goes missing. Their spacers go back
  on hand, up to 4, and the rest are counted as sent away.

The waiting list:

- Leaving a wagon waiting adds it at the end, or updates its own entry where it stands, and changes
  nothing else. It's refused exactly when its number is taken or out of range, or its entry has gone
  or is no longer as it was when the wagon was placed.
- Neither that nor coupling drops a mark that the list has for a wagon, and that its entry didn't have
  when it was placed. That the page hands over that very entry is only tested.
- Striking off removes just the entries that were asked for. That a confirmation comes first is claimed
  in site/src/app.stet, and relies on Stet's experimental model of a page.
- Short of Undo or replacing the whole yard, nothing puts a number in two places, or on two wagons.

Putting wagons back:

- A strike-off offers just the entries that it removed, each as it was and with its turn. One that
  removes none changes nothing. Only another strike-off, putting back, Undo or replacing the whole
  yard changes which wagons are on offer.
- A wagon on offer keeps its turn while others are listed, updated, coupled or taken out of a train.
  Those that join the list later go behind it.
- Putting back is refused exactly when the offer is no longer the one that was shown, and then nothing
  changes. It alters no wagon and no turn, takes no wagon off the list, and changes no train and no
  count of spacers.
- Every wagon on offer comes back, unless its number is now in a train or on the list, and then it
  stays on offer. The proof assumes that no two wagons on offer share a number.

The yard and the trip:

- Coupling keeps every existing wagon in its order, adds just the late wagon and its spacers, takes
  those spacers off the siding and its own entry off the waiting list, and leaves the other trains
  alone. It's refused exactly when the placement isn't permitted, the yard isn't the one that was
  shown, the wagon's number is taken or out of range, or it was placed from an entry that has gone or
  changed. Then nothing changes.
- The page couples a wagon only after finding that this tab has no changed draft of that train. That's
  claimed in site/src/app.stet, and relies on Stet's experimental model of a page. Telling whether a
  draft has changes is only tested.
- Short of Undo, saving a draft or replacing the whole yard, nothing takes a wagon out of a train or
  changes the order.
- An Undo that's accepted puts back the very yard that its wagon was coupled into, and one that's
  refused changes nothing. That the page asks for no other yard is claimed in site/src/app.stet, and
  relies on Stet's experimental model of a page.
- Adding or removing a spacer changes the siding's count by one, within 0 to 4, and changes no train.
- The next late wagon's number is the first from 901 that isn't in a train, on the waiting list, on
  offer, or set aside for a draft. Finding a draft's numbers is only tested.
- The yard never holds an unfit train.
- Every wagon leaves the yard, and at each stop the number that arrive is the number set down plus the
  number carried on. None is left after the last stop.
- On any leg of a fit train, the piece behind any coupling has a wagon with brakes, poison is never
  beside food, and explosives are never beside the engine, a flame or a load that may shift.

## What's checked as it runs

A train is inspected whenever one is made or read from the browser's storage. A saved yard with an
unfit train, or with a weight, a count of spacers or a struck wagon's turn that's out of range, gives
way to the booked one, as does one that's damaged. The page warns of that until the yard is next saved,
and the browser then keeps the old text under the key "yard.unread", beside the yard.

## What's only tested

These have tests alone:

- Each leg's limits and each kind of wagon's length, since the claims and the code read the same two
  tables.
- What the page hands to the rules: the chosen train, the reply that was pressed, the wagon's
  number, and the yard that it drew when the wagon is coupled.
- That the page saves the draft that it drew, strikes off and puts back the entries that it named, and
  keeps a late wagon from the draft's numbers. That an entry's id is never used again rests on its
  being random.
- That a new shift ends the offer, that a yard from before there was one still opens, and that a
  placed wagon's waybill is good again once it's back.
- That every wagon stays in exactly one place over a whole shift. Each step is proved, and two foremen
  with stale drafts, waybills and offers are tested against a plain model.
- That Undo is refused just when the yard has changed since the coupling. The comparison is proved,
  but not which yard the page gives it to compare with.
- That the page replaces the whole yard only for Undo, or for a new shift that's been confirmed, and
  that Undo and "Place it" ask before they replace a waybill.
- All that the page draws and says: the questions' words, the signals, the pictures of the train, the
  tables, the gauges, the shunting steps and the sentences that explain a rule.
- That a picked gap never makes the page say to wait when there's a place. It's checked after every
  event in every page test.
- That a train whose draft has changes gets no verdict, which is checked in the same way, and that an
  out-of-date waybill gets none.
- That each kind of change to the yard outlasts a Chromium that's killed 3 s later, and that an earlier
  build's yard is taken over. What a tab on an earlier build then does was only tried by hand.
- That no stroke of a finger both scrolls and changes a weight. Touch is emulated, and a pen is untried.
- That the advice about other trains reaches the page, and names none that wouldn't take the wagon.
- The order of the questions and of the reasons to wait, and a rejected gap's nearest miss.
- That the weight's field begins empty, that a weight is read just as it was typed and comes back to
  the field unrounded, and that what was saved in whole tonnes is still read.
- Reloads, working by keyboard, and two tabs, even when one hasn't yet heard of the other's change.
- Fitting a phone, and that the buttons of the waiting list and the draft are in sight, with each
  browser font from 9 to 24 px, at a dozen widths or more from 360 to 1,920 px, with and without touch.

## The code

- site/src/rules has no vars or views. Read it in the order line, wagon, rulebook, fitness,
  inspection, trip, placement, timing, shunting, planner, advice, train, numbers, draft, findings,
  turns and yard. questions, papers, interview and docket stand apart, and cutting has the proof that
  spacers add no cut.
- site/src/desk.stet has the page's state, and drafting.stet that of a draft. moving.stet takes over an
  earlier build's yard. The files beside them put the rules' answers into words.
- site/src/views draws it, with each view's styles and page tests beside it.
- site/test has scripts that drive the built site in Chromium, for what a page test can't do.

The page uses Stet's look, icons, tabs, dialogs, toasts, tooltips and extra/data_table. It leaves out
extra/sortable, since the wagons mustn't be reordered; extra/undo, since a toast undoes one coupling,
Cancel discards a draft, and putting wagons back has to keep whatever was done after the strike-off;
and extra/zoomable, since a long train only has to scroll sideways.
