// Compares the library with a slow model that keeps each person's whole history, and works out
// every figure from those histories afresh. At rates of 0 and 100% the model runs by itself. At
// others it's told how many the library took from each group, and audit.tests checks those numbers.

import random
import ./books { Account }
import ./draws { Draws, watch_month }
import ./gaps { Gap, Tally }
import ./groups { Group }
import ./populations { Newcomers, Projection, rate_scale }
import ./random_scenarios { all_or_nothing, random_scenario }
import ./residence { Rules }
import ./revisions { Revision }
import ./scenario { Scenario }
import ./schedules { apply, no_revisions, random_schedule }

// `places` has the person's region at the end of each month of the run that they were alive for,
// and their first region for the months before that. Month 0 is the start.
data Person {
  born: Int,
  places: List<Int>,
  died: Int? = none,
  // The route that they can go back along, and the month when they took it.
  trip: (Size, Int)? = none,
  // The latest month that they ended with no reason to be on the list of newcomers.
  last_unlisted: Int = 0,
}

fn Person.is_alive(self, month: Int) -> Bool { @born <= month < @places.size }

fn Person.age_group(self, scenario: Scenario, month: Int) -> Int {
  scenario.age_groups.count(start => start <= month - @born) - 1
}

fn Person.latest_move(self) -> Newcomers? {
  now = @places.size - 1
  region = @places[now]
  left = try @places.find_last_where(place => place != region)
  Newcomers { region, origin: @places[left], months_since_arrival: now - left, people: 1 }
}

// Returns their latest move, unless they've dropped off the list of newcomers since they made it.
fn Person.as_newcomer(self) -> Newcomers? {
  arrival = try @latest_move()
  if @last_unlisted < @places.size - arrival.months_since_arrival { arrival } else { none }
}

// What lapses as a month ends stays lapsed, whatever is revised later.
fn Person.end_month(edit self, scenario: Scenario, month: Int) {
  months = @latest_move()?.months_since_arrival else return
  if @trip is some((route, _)) and months > scenario.routes[route].return_rates.size {
    @trip = none
  }

  if @trip is none and months >= 12 and scenario.countries.all(each => months >= each.threshold) {
    @last_unlisted = month
  }
}

fn Person.live_month(edit self, scenario: Scenario, month: Int) {
  here = @places[month - 1]
  age_group = @age_group(scenario, month - 1)
  if scenario.regions[here].death_rates[age_group] > 0 {
    @died = month
    return
  }

  routes = scenario.routes
  route = routes.find_where(each => each.from == here and each.move_rates[age_group] > 0)
  if @trip is some((taken, began))
      and routes[taken].return_rates.get(month - began - 1) == rate_scale {
    @places.push(routes[taken].from)
    @trip = none
  } else if route is some(taken) {
    @places.push(routes[taken].to)
    @trip = (taken, month)
  } else {
    @places.push(here)
  }
}

// Everyone who has lived in the first `months` of a run.
pub type Model {
  // This has the rates and thresholds that are in force.
  scenario: Scenario,
  // For each country, the threshold that it had in each month.
  thresholds: List<List<Int>>,
  people: List<Person> = [],
  months: Int = 0,
}

pub fn Model.new(take scenario: Scenario, groups: [Group]) -> Model {
  var model = Model { thresholds: scenario.countries.map(each => [each.threshold]), scenario }
  for group in groups {
    model.people.grow_by(group.people, Person { born: -group.age, places: [group.region] })
  }

  model
}

pub fn Model.revise(edit self, revision: Revision) { apply(edit @scenario, revision) }

fn Model.end_month(edit self) {
  for at, country in @scenario.countries { @thresholds[at].push(country.threshold) }
  for edit person in @people {
    if person.is_alive(@months) { person.end_month(@scenario, @months) }
  }
}

fn baby(month: Int, region: Int) -> Person {
  Person { born: month, places: List.filled(month + 1, region) }
}

// Runs a month of a scenario whose rates are all 0 or 100%.
fn Model.live_month(edit self) {
  @months += 1
  var babies = List<Person>()
  for edit person in @people {
    if person.died is not none { continue }
    here = person.places[@months - 1]
    if @scenario.regions[here].birth_rates[person.age_group(@scenario, @months - 1)] > 0 {
      babies.push(baby(@months, here))
    }

    person.live_month(@scenario, @months)
  }

  @people.append(babies)
  @end_month()
}

// Runs a month in which each group's fate falls on people whose histories put them in that group.
pub fn Model.follow(edit self, draws: Draws) {
  for fate in draws.fates {
    for _ in 0..fate.deaths {
      @people[@find_member(fate.group, draws.rules)].died = @months + 1
    }

    for move in fate.moves {
      for _ in 0..move.people {
        edit person = @people[@find_member(fate.group, draws.rules)]
        person.trip = move.route.map(route => (route, @months + 1))
        if person.trip is some((route, _)) {
          expect @scenario.routes[route].from == fate.group.region
          person.places.push(@scenario.routes[route].to)
        } else {
          person.places.push(person.latest_move()?.origin else panic("they're going back"))
        }
      }
    }

    for _ in fate.deaths + fate.moves.sum(move => move.people)..fate.group.people {
      @people[@find_member(fate.group, draws.rules)].places.push(fate.group.region)
    }
  }

  @months += 1
  expect @people.all(person => person.is_alive(@months) or person.died is not none)
  for region, count in draws.babies { @people.grow_by(count, baby(@months, region)) }
  @end_month()
}

// Returns one of a group's people who hasn't yet been given a fate this month.
fn Model.find_member(self, group: Group, rules: Rules) -> Size {
  @people.find_where(person => {
    person.died is none and person.places.size == @months + 1 and @is_member(person, group, rules)
  }) else panic("a group has more people than have its history")
}

fn Model.is_member(self, person: Person, group: Group, rules: Rules) -> Bool {
  if person.places[@months] != group.region { return false }
  if min(@months - person.born, @scenario.age_groups.last() else 0) != group.age { return false }

  arrival = person.as_newcomer() else return group.stay is none
  stay = group.stay else return false
  if stay.months != arrival.months_since_arrival or stay.origin != arrival.origin { return false }
  if stay.route != person.trip.map(trip => trip.0) { return false }

  records = List.filled_by(@thresholds.size, country => stay.records[rules.of_country(country)])
  homes = @thresholds.map(own => residence(@scenario, person.places, own))
  if records.map(record => Int(record.residence)) != homes { return false }

  // How they entered the country only matters while some threshold has them living abroad.
  country = @country_of(group.region)
  if homes.all(home => @country_of(home) == country) { return true }

  left = person.places.find_last_where(place => @country_of(place) != country) else return false
  stay.months_in_country == @months - left
    and records.map(record => Int(record.country_before))
      == @thresholds.map(own => @country_of(residence(@scenario, person.places[..=left], own)))
}

fn Model.country_of(self, region: Int) -> Int { @scenario.regions[region].country }

fn Model.newcomers(self) -> List<Newcomers> {
  @people
    .filter_map(person => if person.is_alive(@months) { person.as_newcomer() } else { none })
    .sorted_by(row => (row.region, row.origin, row.months_since_arrival))
    .chunks_by(row => row)
    .map(alike => Newcomers { ..alike[0], people: alike.size })
}

// Returns where a country with these thresholds by month has someone living as their history ends.
fn residence(scenario: Scenario, history: [Int], thresholds: [Int]) -> Int {
  residences(scenario, history, thresholds)[history.size - 1]
}

// Returns the same for the end of each month.
fn residences(scenario: Scenario, history: [Int], thresholds: [Int]) -> List<Int> {
  var home = history[0], homes = List<Int>()
  for month, place in history {
    country = scenario.regions[place].country
    recent = history[..=month].last_items(thresholds[month])
    has_stayed = if scenario.regions[home].country == country {
      recent.all(each => each == place)
    } else {
      recent.all(each => scenario.regions[each].country == country)
    }

    if has_stayed { home = place }
    homes.push(home)
  }

  homes
}

// `homes` has where the person counts as living at the end of each month.
fn Account.add(edit self, person: Person, homes: [Int], region: Int, first: Int, last: Int) {
  if person.is_alive(first - 1) and homes[first - 1] == region { @opening += 1 }
  if person.is_alive(last) and homes[last] == region { @closing += 1 }
  for month in first..=last {
    if person.born == month and homes[month] == region { @births += 1 }
    if person.died == month and homes[month - 1] == region { @deaths += 1 }
    if not person.is_alive(month) or homes[month] == homes[month - 1] { continue }
    if homes[month] == region { @arrivals += 1 }
    if homes[month - 1] == region { @departures += 1 }
  }
}

// A person's unbroken time in one country, from the month `start` until just before `end`.
data Visit { start: Int, end: Int, next_country: Int?, has_ended: Bool }

// How one country sees a visit: where they came from, and the month when it reaches the threshold.
data View { origin: Int, due: Int }

// Returns how a country sees the visit that comes straight after a history. One that's short of the
// threshold in every month so far is due some time after them.
fn Model.view(self, history: [Int], country: Int) -> View {
  thresholds = @thresholds[country]
  var due = history.size
  while due <= @months and due - history.size + 1 < thresholds[due] { due += 1 }
  View { origin: @country_of(residence(@scenario, history, thresholds)), due }
}

// Adds a visit to one side's tally for the months from `first` to `last`.
fn Tally.add(edit self, gap: Gap, visit: Visit, own: View, other: View, first: Int, last: Int) {
  if own.origin != gap.from or own.due >= visit.end or own.due > last { return }

  is_this_year = Int(own.due >= first)
  @counted += is_this_year
  if other.origin == gap.to {
    @already_resident += is_this_year
  } else if other.origin != gap.from {
    @other_origin += is_this_year
  } else if own.due < other.due {
    wait_ends = min(other.due, visit.end)
    if own.due < first <= wait_ends { @waiting_at_opening += 1 }
    if last < wait_ends { @waiting_at_closing += 1 }
    if visit.has_ended and visit.end <= other.due and first <= visit.end <= last {
      match visit.next_country {
        none => @died += 1
        some(next) if next == gap.from => @returned_early += 1
        else => @moved_on += 1
      }
    }
  }
}

fn Gap.add(edit self, model: Model, person: Person, first: Int, last: Int) {
  countries = person.places.map(place => model.country_of(place))
  for start in 1..countries.size {
    if countries[start] != @to or countries[start - 1] == @to { continue }

    end = start + (countries[start..].find_where(each => each != @to) else (countries.size - start))
    visit = Visit { start, end, next_country: countries.get(end), has_ended: end <= last }
    sender = model.view(person.places[..start], @from)
    receiver = model.view(person.places[..start], @to)

    if countries[start - 1] == @from and first <= start <= last { @moves += 1 }
    both = max(sender.due, receiver.due)
    if sender.origin == receiver.origin == @from and both < end and first <= both <= last {
      @matched += 1
    }

    ends = Gap { from: @from, to: @to }
    @departures.add(ends, visit, sender, receiver, first, last)
    @arrivals.add(ends, visit, receiver, sender, first, last)
  }
}

fn Model.gaps(self, first: Int, last: Int) -> List<Gap> {
  var rows = List<Gap>()
  for from in 0..@scenario.countries.size {
    for to in 0..@scenario.countries.size {
      if from == to { continue }
      var gap = Gap { from, to }
      for person in @people { gap.add(self, person, first, last) }
      if gap != Gap { from, to } { rows.push(gap) }
    }
  }

  rows
}

// Compares all that a projection reports with what the histories say.
pub fn Model.expect_figures_of(self, projection: Projection) {
  year = projection.year()
  first = (@months - 1) / 12 * 12 + 1
  expect year.gaps == @gaps(first, @months)
  expect projection.newcomers() == @newcomers()

  var rows = projection.populations()
  for place, region in @scenario.regions {
    var actual = Account {}, recorded = Account {}
    for person in @people {
      homes = residences(@scenario, person.places, @thresholds[region.country])
      actual.add(person, person.places, place, first, @months)
      recorded.add(person, homes, place, first, @months)

      if not person.is_alive(@months) { continue }
      edit row = rows[place * @scenario.age_groups.size + person.age_group(@scenario, @months)]
      if person.places[@months] == place { row.actual -= 1 }
      if homes[@months] == place { row.recorded -= 1 }
    }

    expect year.regions[place].actual == actual and year.regions[place].recorded == recorded
  }

  // The model's people were subtracted from the rows, which should have left nobody.
  expect rows.all(row => row.actual == 0 and row.recorded == 0)
}

fn expect_model_agrees(scenario: Scenario, schedule: [Revision]) {
  var projection = Projection.new(scenario), model = Model.new(scenario, [])
  for place, region in scenario.regions {
    for age, count in region.people {
      model.people.grow_by(count, Person { born: -age, places: [place] })
    }
  }

  for revision in schedule {
    projection.revise(revision)
    model.revise(revision)
    projection.advance_month()
    model.live_month()
    model.expect_figures_of(projection)

    // Where newborns have babies, there would soon be millions of histories to keep.
    if model.people.size > 5000 { break }
  }
}

test "every figure agrees with the people's whole histories" (seed: u32) {
  set_time_limit(120s)
  expect_model_agrees(all_or_nothing(seed), no_revisions(27))
}

test "every figure agrees with the histories when rates and thresholds are revised" (seed: u32) {
  set_time_limit(120s)
  scenario = all_or_nothing(seed)
  expect_model_agrees(scenario, random_schedule(seed, scenario, 27))
}

test "every figure agrees with the histories in a population that nearly doubles every month" {
  set_time_limit(120s)
  expect_model_agrees(all_or_nothing(3_489_195_002), no_revisions(27))
}

fn expect_histories_followed(scenario: Scenario, schedule: [Revision]) {
  var projection = Projection.new(scenario), followed = Model.new(scenario, projection.state.groups)
  for revision in schedule {
    projection.revise(revision)
    followed.revise(revision)
    followed.follow(watch_month(edit projection))
    followed.expect_figures_of(projection)
  }
}

test "at rates that need rounding, every figure agrees with the people's histories" (seed: u32) {
  set_time_limit(120s)
  var rng = random.new(seed)
  expect_histories_followed(random_scenario(edit rng, 16), no_revisions(27))
}

test "at rates that need rounding, every figure of a revised run agrees with the histories" (
  seed: u32,
) {
  set_time_limit(120s)
  var rng = random.new(seed)
  scenario = random_scenario(edit rng, 10)
  expect_histories_followed(scenario, random_schedule(seed, scenario, 39))
}
