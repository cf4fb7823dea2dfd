// Saves a draft over the train that it corrects.
part of yard

// Why a draft can't be saved.
pub type Objection = train_changed | taken(number: Int, place: Whereabouts) | unfit

// Returns none if the draft can be saved.
pub fn Yard.objection(self, draft: Draft) -> Objection? {
  claim (result is none)
    == (@wagons(draft.departure) == draft.opened()
      and is_fit(draft.wagons())
      and every wagon in draft.wagons() + draft.to_wait() {
        @whereabouts(wagon.number, corrected: draft.departure) is none
          and holders(draft.wagons() + draft.to_wait(), wagon.number) <= 1
      })

  if @wagons(draft.departure) != draft.opened() { return some(:train_changed) }

  held = draft.held()
  for wagon in held {
    number = wagon.number
    if @whereabouts(number, corrected: draft.departure) is some(place) {
      return some(:taken(number, place))
    }

    if held.count(other => other.number == number and other.kind != :spacer) > 1 {
      return some(:taken(number, :draft))
    }
  }

  if train.assemble(draft.wagons()) is none { some(:unfit) } else { none }
}

// Makes the train as the draft has it, and returns how many spacers the siding had no room for. The
// new entries' ids are made from `new_id`.
pub fn Yard.save(edit self, draft: Draft, new_id: Str) -> Int {
  spec before = old self
  claim succeeds == (before.objection(draft) is none)
  claim if fails { identical(self, before) }
  claim if succeeds { @wagons(draft.departure) == draft.wagons() }
  claim every other: Departure {
    other == draft.departure or @wagons(other) == before.wagons(other)
  }

  claim if succeeds {
    @waiting[..before.waiting.size] == before.waiting
      and @waiting[before.waiting.size..].map(entry => entry.wagon) == draft.to_wait()
  }

  claim in_turn(self) == in_turn(before) + @waiting[before.waiting.size..]
  claim if succeeds {
    @spacers == min(before.spacers + draft.spacers_freed(), 4)
      and @spacers + result == before.spacers + draft.spacers_freed()
  }

  // No wagon that stood in the train goes missing.
  claim every row in draft.rows {
    if succeeds and row.was is not none and row.wagon.kind != :spacer {
      @wagons(draft.departure).has(row.wagon) or any entry in @waiting { entry.wagon == row.wagon }
    }
  }

  if @objection(draft) is some(objection) { fail objection }
  @train(draft.departure) = train.assemble(draft.wagons()) else panic("it was just found fit")
  entries = draft.to_wait().map(wagon => Entry { id: "{new_id}/{wagon.number}", wagon })
  proof takes_only_free_numbers(before, draft)
  prove entries.map(entry => entry.wagon) == draft.to_wait()
  prove every number: Int { listed(entries, number) == holders(draft.to_wait(), number) }
  prove every row in draft.rows {
    if row.was is not none and row.wagon.kind != :spacer {
      draft.wagons().has(row.wagon) or draft.to_wait().has(row.wagon)
    }
  }

  prove every wagon in draft.to_wait() {
    any entry in entries { entry.wagon == wagon }
  }

  @waiting.append(entries)
  spacers = @spacers + draft.spacers_freed()
  @spacers = min(spacers, max_spacers)
  spacers - @spacers
}
