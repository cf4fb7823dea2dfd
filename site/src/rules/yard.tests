import ./helpers { marked, van }
import ./trip

// Couples a wagon for a foreman who has just looked at the yard.
fn Yard.couple(
  edit self,
  departure: Departure,
  late: Wagon,
  place: Placement,
  placed: Entry? = none,
) -> Bool {
  @couple_as_shown(copy self, departure, late, place, placed)
}

// Each van's entry has its number for an id.
fn with_waiting(numbers: [Int]) -> Yard {
  var yard = Yard()
  for number in numbers {
    expect yard.leave_waiting(Wagon { ..van(), number }, none, "{number}")
  }

  yard
}

test "the booked trains are fit, and no two wagons share a number" {
  yard = Yard()
  numbers = Departure.all.flat_map(departure => yard.wagons(departure).map(wagon => wagon.number))
  expect numbers.size == 28 and Set.of(numbers).size == 28
}

test "a saved yard reads back, unless a train in it breaks a rule" {
  saved = json.encode(Yard())
  expect json.try_decode<Yard>(saved) == Yard()
  expect json.try_decode<Yard>(saved.replace(`"weak"`, `"working"`)) is not none
  expect json.try_decode<Yard>(saved.replace(`"working"`, `"cut_out"`)) is none
}

test "a saved yard is refused if the siding couldn't hold its spacers" {
  saved = json.encode(Yard())
  for count in -1..=5 {
    found = json.try_decode<Yard>(saved.replace(`"spacers":2`, "\"spacers\":{count}"))
    expect (found is not none) == (0 <= count <= 4)
  }
}

test "a saved yard is refused if a wagon has a weight that none can have" {
  saved = json.encode(Yard())
  expect json.try_decode<Yard>(saved.replace(`"tonnes":16`, `"tonnes":10`)) is not none
  expect json.try_decode<Yard>(saved.replace(`"tonnes":16`, `"tonnes":9`)) is none
}

// Two foremen share a yard, and each has a draft, a waybill and an offer that the other can make
// stale. The model follows the rules in README.md, on plain lists. With so few numbers, they often
// clash.
type Few = Int where 0 <= it <= 4

type Step =
  | open(Departure)
  | add(Few, gap: Few, spacers: Few)
  | renumber(which: Few, Few)
  | take_out(which: Few)
  | save
  | place(which: Few)
  | leave(Few)
  | couple(Departure, Few)
  | strike_off(which: Few, and_another: Few)
  | put_back(has_looked: Bool)

// `origin` is where a wagon stood when the draft was opened.
data Car { wagon: Wagon, origin: Int? }

data Foreman {
  draft: Draft,
  opened: List<Wagon>,
  standing: List<Car>,
  out: List<Car>,
  placed: Entry?,
}

// `joined` has the id of every entry that the list has ever had, oldest first.
data Model {
  trains: List<List<Wagon>>,
  waiting: List<Entry>,
  spacers: Int,
  struck: List<Entry> = [],
  joined: List<Text> = [],
}

fn Model.has_twins(self) -> Bool {
  all = @trains.flat_map(wagons => wagons) + @waiting.map(entry => entry.wagon)
  numbers = all.filter(wagon => wagon.kind != :spacer).map(wagon => wagon.number)
  Set.of(numbers).size != numbers.size
}

fn opening(yard: Yard, departure: Departure, placed: Entry?) -> Foreman {
  opened: List<Wagon> = yard.wagons(departure)
  standing = List.filled_by(opened.size, at => Car { wagon: opened[at], origin: at })
  Foreman { draft: Draft(departure, opened), opened, standing, out: [], placed }
}

fn light_van(few: Few) -> Wagon {
  Wagon { ..van(tonnes: 20, stop: :millbrook), number: few + 1 }
}

// Returns the number of one of the draft's last wagons, which are the likeliest to have spacers.
fn Foreman.pick(self, which: Few) -> Int? {
  @standing.filter(car => car.wagon.kind != :spacer).reversed().get(which)?.wagon.number
}

fn Foreman.revise(edit self, step: Step) {
  match step {
    :add(few, from_tail, spacers) => {
      wagon = light_van(few)
      if @draft.whereabouts(wagon.number) is not none { return }
      gap = max(@standing.size - from_tail, 0)
      @draft.add(wagon, Placement { gap, ahead: spacers / 2 })
      for added in [wagon] + List.filled(spacers / 2, placement.spacer_for(wagon)) {
        @standing.insert(gap, Car { wagon: added, origin: none })
      }
    }
    :renumber(which, few) => {
      number = @pick(which) else return
      if @draft.whereabouts(few + 1) is not none { return }
      for edit car in @standing {
        if car.wagon.number != number { continue }
        car.wagon.number = few + 1
        if car.wagon.kind != :spacer { @draft.correct(number, car.wagon) }
      }
    }
    :take_out(which) => {
      number = @pick(which) else return
      @draft.take_out(number)
      @out.append(@standing.filter(car => car.wagon.number == number and car.origin is not none))
      @standing.retain(car => car.wagon.number != number)
    }
    else => {}
  }
}

// Each of these returns the yard as the step should leave it, or none if it should be refused.
fn Model.saved(self, foreman: Foreman, id: Str) -> Model? {
  (train, wagons) = (Int(foreman.draft.departure), foreman.standing.map(car => car.wagon))
  if @trains[train] != foreman.opened or not trip.breaches(wagons).is_empty() { return none }
  var after = self
  after.trains[train] = wagons
  for car in foreman.out.sorted_by(car => car.origin else 0) {
    if car.wagon.kind == :spacer {
      after.spacers = min(after.spacers + 1, 4)
    } else {
      after.waiting.push(Entry { id: "{id}/{car.wagon.number}", wagon: car.wagon })
    }
  }

  after
}

fn Model.listed(self, late: Wagon, placed: Entry?, id: Str) -> Model? {
  var after = self
  if placed is none {
    return Model { ..after, waiting: @waiting + [Entry { id, wagon: late }] }
  }

  after.waiting[try @waiting.find_where(entry => placed == entry)].wagon = late
  after
}

fn Model.coupled(self, departure: Departure, late: Wagon, placed: Entry?) -> Model? {
  if placed is not none and not @waiting.any(entry => placed == entry) { return none }
  var after = Model { ..self, waiting: @waiting.filter(entry => placed != entry) }
  after.trains[Int(departure)].push(late)
  if trip.breaches(after.trains[Int(departure)]).is_empty() { after } else { none }
}

fn Model.struck_off(self, named: [Entry]) -> Model {
  if named.is_empty() { return self }
  Model {
    ..self,
    waiting: @waiting.filter(entry => not named.has(entry)),
    struck: @waiting.filter(entry => named.has(entry)),
  }
}

fn Model.put_back(self, shown: [Entry]) -> Model? {
  if shown != @struck { return none }
  blocked = @struck.filter(entry => Model { ..self, waiting: @waiting + [entry] }.has_twins())
  waiting = @waiting + @struck.filter(entry => not blocked.has(entry))
  Model {
    ..self,
    waiting: waiting.sorted_by(entry => @joined.find(entry.id) else panic("it never joined")),
    struck: blocked,
  }
}

test "two foremen's drafts and waybills leave each wagon just where a plain model does" (
  steps: [(Bool, Step); 40],
) {
  var yard = Yard(), foremen = [opening(Yard(), :evening, none), opening(Yard(), :evening, none)]
  var model = Model { trains: Departure.all.map(timetable.booked_wagons), waiting: [], spacers: 2 }
  var offers_seen = [List<Entry>(), List<Entry>()]
  for turn, (is_second, step) in steps {
    edit foreman = foremen[Int(is_second)]
    (id, placed) = ("{turn}", foreman.placed)
    var expected: Model? = model, is_done = true
    match step {
      :open(departure) => foreman = opening(yard, departure, placed)
      :add(_, _, _) | :renumber(_, _) | :take_out(_) => foreman.revise(step)
      :place(which) => foreman.placed = copy yard.waiting.get(which)
      :save => {
        expected = model.saved(foreman, id)
        _ = yard.save(foreman.draft, id) catch _ { is_done = false }
        foreman = opening(yard, foreman.draft.departure, placed)
      }
      :leave(few) => {
        expected = model.listed(light_van(few), placed, id)
        is_done = yard.leave_waiting(light_van(few), placed, id)
      }
      :couple(departure, few) => {
        expected = model.coupled(departure, light_van(few), placed)
        tail = Placement { gap: yard.wagons(departure).size }
        is_done = yard.couple(departure, light_van(few), tail, placed: placed)
      }
      :strike_off(which, another) => {
        named = [which, another].filter_map(at => copy model.waiting.get(at))
        expected = model.struck_off(named)
        yard.strike_off(named.map(entry => entry.id))
      }
      :put_back(has_looked) => {
        shown = if has_looked { copy model.struck } else { copy offers_seen[Int(is_second)] }
        expected = model.put_back(shown)
        is_done = yard.put_back(shown)
      }
    }

    expect is_done == (expected is some(after) and not after.has_twins())
    if is_done and expected is some(after) { model = after }
    model.joined.append(model.waiting.map(entry => entry.id).filter(it => not model.joined.has(it)))
    offers_seen[Int(is_second)] = model.struck
    expect yard.struck_off() == model.struck
    expect Departure.all.all(departure => yard.wagons(departure) == model.trains[Int(departure)])
    expect yard.waiting == model.waiting and yard.spacers == model.spacers
    expect foreman.draft.wagons() == foreman.standing.map(car => car.wagon)
  }

  expect json.try_decode<Yard>(json.encode(yard)) == yard
}
