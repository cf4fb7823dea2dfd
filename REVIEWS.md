# Reviews

## 2027-01-09, of 17d04ef

**No bug found.** All of this was tried on the served page, in Chromium:

- 29 random shifts across two tabs, about 2,000 steps in all, against a separate model of the rulebook
  and the yard. They coupled, undid, listed, placed, renumbered, drafted, struck off, put back and
  reloaded. All 852 verdicts agreed at every gap, and so did the advice, the drafts' findings, the
  turns and what was saved.
- Every width from 360 to 1,299 px, with and without touch, and with the longest marks and weights. No
  button was out of sight, and nothing was cut off.
- 120 waiting wagons, each reached by scrolling at four widths and by keyboard. With 1,000, each change
  took about 0.1 s or less.
- Double clicks and double taps, a held Enter, Undo while a dialog is open, Back to a page whose yard
  has changed, odd weights, full storage, and a saved yard that's old, cut short or edited.

### For the owner to decide

None of these breaks a stated rule, but each could hurt a foreman. The worst comes first.

1. **An out-of-date waybill can be coupled, and a danger is lost with it.** Leave a van waiting
   (Crates, No to all, 30 t, Working, Saltmarsh), and place it. In a second tab, place it, change
   Explosive to Yes, and leave it waiting. The first tab warns that the entry was updated, but still
   says "Put it in gap 11." for the 06:10, and couples it there with no mark. As an explosive it needs
   a spacer ahead. Should that warning stop the coupling?
2. **A wagon that was never asked about explosives reads as if someone had said no.** Open a yard that
   was saved before hoppers and tanks were asked, take a late hopper out of its train, and place it.
   Its waybill says "Explosive: No", and it may go right behind the engine. Such a wagon was to keep
   its marks while coupled. Should it be asked when it's placed again?
3. **A browser that's killed loses its latest changes, with no warning.** Leave Iron ore waiting, and
   12 s later couple Petrol. Kill the browser 20 s after that, and open it again. The hopper waits, but
   the 06:10 is back to 10 wagons, and the tank is nowhere. README.md's limits don't mention this.
4. **Two tabs that save at the same moment lose a wagon,** as README.md warns. With "Leave it waiting"
   pressed in both in the same millisecond, one wagon was lost in 20 tries of 20. Each tab said that
   its own was on the list.
5. **A confirmation can promise a wagon back that then can't be put back.** With 901 and 902 waiting,
   tick both and press "Strike off those ticked". Strike off 901 in a second tab, and then confirm in
   the first, which says that both "can be put back". Only 902 is offered, and 901 is gone for good.
   In one tab too, the confirmation doesn't say that it ends an earlier offer, even for a wagon that
   the foreman has asked to put back and that's waiting for its number.
6. **A waybill's automatic number can change to that of a wagon just struck off.** Leave Iron ore and
   Petrol waiting, strike off 901, and choose Weedkiller, which is 903. Strike off 902. The waybill
   now says 901, with no notice, and the tank is coupled under the hopper's number.
7. **A reload resets where a wagon that's being added stands.** In "Add a wagon", choose gap 4 and some
   spacers, and reload. Its answers are kept, but the form is back to the tail, with no spacer.
