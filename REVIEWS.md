# Reviews

## 2027-01-09, of 17d04ef

**No bug found.** All of this was tried on the served page, in Chromium:

- 29 random shifts across two tabs, about 2,000 steps in all, against a separate model of the rulebook
  and the yard. They coupled, undid, listed, placed, renumbered, drafted, struck off, put back and
  reloaded. All 852 verdicts agreed at every gap, and so did the advice, the drafts' findings, the
  turns and what was saved.
- Every width from 360 to 1,299 px, with and without touch, and with the longest marks and weights. No
  button was out of sight, and nothing was cut off.
- 120 waiting wagons, each reached by scrolling at four widths and by keyboard. With 1,000, each change
  took about 0.1 s or less.
- Double clicks and double taps, a held Enter, Undo while a dialog is open, Back to a page whose yard
  has changed, odd weights, full storage, and a saved yard that's old, cut short or edited.

### For the owner to decide

None of these breaks a stated rule, but each could hurt a foreman. The worst comes first.

1. **An out-of-date waybill can be coupled, and a danger is lost with it.** Leave a van waiting
   (Crates, No to all, 30 t, Working, Saltmarsh), and place it. In a second tab, place it, change
   Explosive to Yes, and leave it waiting. The first tab warns that the entry was updated, but still
   says "Put it in gap 11." for the 06:10, and couples it there with no mark. As an explosive it needs
   a spacer ahead. Should that warning stop the coupling?
2. **A wagon that was never asked about explosives reads as if someone had said no.** Open a yard that
   was saved before hoppers and tanks were asked, take a late hopper out of its train, and place it.
   Its waybill says "Explosive: No", and it may go right behind the engine. Such a wagon was to keep
   its marks while coupled. Should it be asked when it's placed again?
3. **A browser that's killed loses its latest changes, with no warning.** Leave Iron ore waiting, and
   12 s later couple Petrol. Kill the browser 20 s after that, and open it again. The hopper waits, but
   the 06:10 is back to 10 wagons, and the tank is nowhere. README.md's limits don't mention this.
4. **Two tabs that save at the same moment lose a wagon,** as README.md warns. With "Leave it waiting"
   pressed in both in the same millisecond, one wagon was lost in 20 tries of 20. Each tab said that
   its own was on the list.
5. **A confirmation can promise a wagon back that then can't be put back.** With 901 and 902 waiting,
   tick both and press "Strike off those ticked". Strike off 901 in a second tab, and then confirm in
   the first, which says that both "can be put back". Only 902 is offered, and 901 is gone for good.
   In one tab too, the confirmation doesn't say that it ends an earlier offer, even for a wagon that
   the foreman has asked to put back and that's waiting for its number.
6. **A waybill's automatic number can change to that of a wagon just struck off.** Leave Iron ore and
   Petrol waiting, strike off 901, and choose Weedkiller, which is 903. Strike off 902. The waybill
   now says 901, with no notice, and the tank is coupled under the hopper's number.
7. **A reload resets where a wagon that's being added stands.** In "Add a wagon", choose gap 4 and some
   spacers, and reload. Its answers are kept, but the form is back to the tail, with no spacer.

## 2027-01-09, second review, of b54be55

**Two bugs found,** both on the released site in Chromium. Touch was emulated, with no real tablet.

### Bugs

1. **Scrolling with a finger replaces the weight that was typed, and a forbidden gap is then chosen.**
   - Input: a new shift, on a touch screen of 360 × 640, 820 × 1,100 or 1,024 × 700 px. On the 06:10,
     choose Empty van, and type 16 as its weight. Put a finger on the middle of the slider, and swipe
     150 px straight up to scroll the page. Press Next, Working and Cinder Cross.
   - Right: "Put it in gap 11." for a 16 t van, with W2 at gaps 1 to 5, as it is when the same swipe
     begins just above the slider. The foreman gave 16 t and only scrolled, and README.md says that a
     verdict uses exactly the weight that was given.
   - Seen: the page scrolls, and the field changes to 50, with no other sign. Every gap is green, the
     verdict is "Put it in gap 2.", and the van is coupled there as 50 t. At its real weight it breaks
     W2. If the field was empty, the same swipe fills in 50, and Next can be pressed.
2. **With a small browser font, the waiting list's buttons are out of sight on a wide screen.**
   - Input: set the browser's font size to 12 px, which is Chromium's "Small", and follow TICKET.md's
     case 7.
   - Right: "Place it" and "Strike off" are in sight without scrolling sideways, which the ticket asks
     for at any width from 360 px.
   - Seen: at 1,024, 1,280 and 1,920 px, both are wholly hidden until the table is scrolled sideways.
     With a 14 px font, most of "Strike off" is hidden at 1,024 px. Fonts of 16, 20 and 24 px are fine.

### For the owner to decide

The numbers go on from the first review's. The worst comes first.

8. **Coupling into a train whose draft is open costs the whole draft, with no warning first.** In one
   tab, choose "Tools, no brakes", open a draft of the 06:10, take out van 820, and make van 214 43 t.
   The verdict under the draft is for the uncorrected train, and doesn't say so. Press "Couple it", and
   the draft can't be saved. Once Undo has run out, every correction has to be entered again. Should
   coupling ask first?
9. **One wrong "Take out" can cost the whole draft too.** README.md says to cancel, or to save and then
   place the wagon. But take van 231 out of the 06:10, and the draft is unfit, so it can't be saved.
   Adding 231 again is refused, since its number is taken. That leaves Cancel, or taking out more.
10. **A ready-made wagon has a reply that nobody was shown.** Choose Weedkiller, whose waybill has no
    Food line, and change Poisonous to No. It now reads "Food: No" and has a verdict, though nobody
    was asked.
11. **Some placards are cut off.** On the 19:20, enter Crates, Yes to all, 30 t, Weak, Millbrook. The
    brakes' placard is nearly all hidden on the waybill. At 820 and 1,280 px, so are that one and the
    food placard on the trip's first leg. The yard's picture and the words are right.
12. **A signal's tooltip can go on saying that a closed gap is permitted.** On the 06:10, choose
    Weedkiller, and rest the pointer on signal 11. In a second window, take away both spacers. The
    verdict is now to wait, but the open tooltip still says "permitted with 1 spacer ahead".

### Also tried, with no bug found

- About 3,800 random presses and entries. After every second one, the train, verdict, waybill, draft,
  waiting list, trip and gaps were compared with a fresh load of the same state. None was stale.
- Yards and waybills made by four earlier builds, and a half-corrected draft made by the last of them,
  opened in this one. A tab that still ran an earlier build was refused its save and said so, so the
  loss that README.md warns of under Limits didn't happen.
- Storage that's blocked, storage that's cleared from another tab, and a frozen tab that's woken after
  its train has changed.
- Ticking all or a range as wagons come and go, the sorted table of gaps as the train changes, the
  "Add a wagon" lists by keyboard, and the dialogs and the focus on screens from 360 × 640 to
  1,920 × 1,080 px. On a phone held sideways, toasts can cover a confirmation's buttons while they last.
