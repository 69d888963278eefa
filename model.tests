// Compares the library with a slow model that keeps each person's whole history, and works out
// every figure from those histories afresh. Rates are 0 or 100%, so that there's no rounding.

import random
import ./books { Account }
import ./gaps { Gap, Tally }
import ./populations { Projection, rate_scale }
import ./scenario { Country, Region, Route, Scenario }

const months_run = 27

// `places` has the person's region at the end of each month of the run that they were alive for,
// and their first region for the months before that. Month 0 is the start.
data Person {
  born: Int,
  places: List<Int>,
  died: Int? = none,
  // The route that they can go back along, and the month when they took it.
  trip: (Route, Int)? = none,
}

fn Person.is_alive(self, month: Int) -> Bool { @born <= month < @places.size }

fn Person.age_group(self, scenario: Scenario, month: Int) -> Int {
  scenario.age_groups.count(start => start <= month - @born) - 1
}

fn Person.live_month(edit self, scenario: Scenario, month: Int) {
  here = @places[month - 1]
  age_group = @age_group(scenario, month - 1)
  if scenario.regions[here].death_rates[age_group] > 0 {
    @died = month
    return
  }

  route = scenario.routes.first_where(each => each.from == here and each.move_rates[age_group] > 0)
  if @trip is some((taken, began)) and taken.return_rates.get(month - began - 1) == rate_scale {
    @places.push(taken.from)
    @trip = none
  } else if route is some(taken) {
    @places.push(taken.to)
    @trip = (taken, month)
  } else {
    @places.push(here)
  }
}

fn live(scenario: Scenario) -> List<Person> {
  var people = List<Person>()
  for place, region in scenario.regions {
    for age, count in region.people {
      people.grow_by(count, Person { born: -age, places: [place] })
    }
  }

  for month in 1..=months_run {
    var babies = List<Person>()
    for edit person in people {
      if person.died is not none { continue }
      here = person.places[month - 1]
      if scenario.regions[here].birth_rates[person.age_group(scenario, month - 1)] > 0 {
        babies.push(Person { born: month, places: List.filled(month + 1, here) })
      }

      person.live_month(scenario, month)
    }

    people.append(babies)
  }

  people
}

// Returns where a threshold has someone living at the end of their history.
fn residence(scenario: Scenario, history: [Int], threshold: Int) -> Int {
  var home = history[0]
  for month, place in history {
    country = scenario.regions[place].country
    recent = history[..=month].last_items(threshold)
    has_stayed = if scenario.regions[home].country == country {
      recent.all(each => each == place)
    } else {
      recent.all(each => scenario.regions[each].country == country)
    }

    if has_stayed { home = place }
  }

  home
}

// `homes` has where the person counts as living at the end of each month.
fn Account.add(edit self, person: Person, homes: [Int], region: Int, first: Int, last: Int) {
  if person.is_alive(first - 1) and homes[first - 1] == region { @opening += 1 }
  if person.is_alive(last) and homes[last] == region { @closing += 1 }
  for month in first..=last {
    if person.born == month and homes[month] == region { @births += 1 }
    if person.died == month and homes[month - 1] == region { @deaths += 1 }
    if not person.is_alive(month) or homes[month] == homes[month - 1] { continue }
    if homes[month] == region { @arrivals += 1 }
    if homes[month - 1] == region { @departures += 1 }
  }
}

// A person's unbroken time in one country, from the month `start` until just before `end`.
data Visit { start: Int, end: Int, next_country: Int?, has_ended: Bool }

// How one country sees a visit: where they came from, and the month when it reaches the threshold.
data View { origin: Int, due: Int }

// Returns how a country sees the visit that comes straight after a history.
fn view(scenario: Scenario, history: [Int], country: Int) -> View {
  threshold = scenario.countries[country].threshold
  home = residence(scenario, history, threshold)
  View { origin: scenario.regions[home].country, due: history.size + max(threshold, 1) - 1 }
}

// Adds a visit to one side's tally for the months from `first` to `last`.
fn Tally.add(edit self, gap: Gap, visit: Visit, own: View, other: View, first: Int, last: Int) {
  if own.origin != gap.from or own.due >= visit.end or own.due > last { return }

  is_this_year = Int(own.due >= first)
  @counted += is_this_year
  if other.origin == gap.to {
    @already_resident += is_this_year
  } else if other.origin != gap.from {
    @other_origin += is_this_year
  } else if own.due < other.due {
    wait_ends = min(other.due, visit.end)
    if own.due < first <= wait_ends { @waiting_at_opening += 1 }
    if last < wait_ends { @waiting_at_closing += 1 }
    if visit.has_ended and visit.end <= other.due and first <= visit.end <= last {
      match visit.next_country {
        none => @died += 1
        some(next) if next == gap.from => @returned_early += 1
        else => @moved_on += 1
      }
    }
  }
}

fn Gap.add(edit self, scenario: Scenario, person: Person, first: Int, last: Int) {
  countries = person.places.map(place => scenario.regions[place].country)
  for start in 1..countries.size {
    if countries[start] != @to or countries[start - 1] == @to { continue }

    end = start + (countries[start..].find_where(each => each != @to) else (countries.size - start))
    visit = Visit { start, end, next_country: countries.get(end), has_ended: end <= months_run }
    sender = view(scenario, person.places[..start], @from)
    receiver = view(scenario, person.places[..start], @to)

    if countries[start - 1] == @from and first <= start <= last { @moves += 1 }
    both = max(sender.due, receiver.due)
    if sender.origin == receiver.origin == @from and both < end and first <= both <= last {
      @matched += 1
    }

    ends = Gap { from: @from, to: @to }
    @departures.add(ends, visit, sender, receiver, first, last)
    @arrivals.add(ends, visit, receiver, sender, first, last)
  }
}

fn model_gaps(scenario: Scenario, people: [Person], first: Int, last: Int) -> List<Gap> {
  var rows = List<Gap>()
  for from in 0..scenario.countries.size {
    for to in 0..scenario.countries.size {
      if from == to { continue }
      var gap = Gap { from, to }
      for person in people { gap.add(scenario, person, first, last) }
      if gap != Gap { from, to } { rows.push(gap) }
    }
  }

  rows
}

// Makes five regions in three countries, in which each month of age has its own fate.
fn all_or_nothing(seed: u32) -> Scenario {
  var rng = random.new(seed)
  ages = 30
  regions = [0, 0, 1, 1, 2].map(country => Region {
    country,
    people: List.filled_by(ages, age => if age < 6 { rng.below(3) } else { 0 }),
    birth_rates: List.filled_by(ages, age => Int(age < 29 and rng.below(30) == 0) * rate_scale),
    death_rates: List.filled_by(ages, _ => Int(rng.below(30) == 0) * rate_scale),
  })

  var routes = List<Route>()
  for from in 0..regions.size {
    destinations = List.filled_by(ages, _ => rng.below(16))
    for to in 0..regions.size {
      if to == from { continue }
      move_rates = destinations.map(each => Int(each == to) * rate_scale)
      return_rates = List.filled_by(rng.below(9), _ => Int(rng.below(8) == 0) * rate_scale)
      routes.push(Route { from, to, move_rates, return_rates })
    }
  }

  Scenario {
    age_groups: List.filled_by(ages, age => Int(age)),
    countries: List.filled_by(3, _ => Country { threshold: [0, 1, 2, 3, 4, 6, 14][rng.below(7)] }),
    regions,
    routes,
  }
}

test "every figure agrees with the people's whole histories" (seed: u32) {
  set_time_limit(120s)
  scenario = all_or_nothing(seed)
  people = live(scenario)

  // This is by country, then by person, then by month.
  homes = scenario.countries.map(country => people.map(person => {
    List.filled_by(person.places.size, month => {
      residence(scenario, person.places[..=month], country.threshold)
    })
  }))

  var projection = Projection.new(scenario)
  for month in 1..=months_run {
    projection.advance_month()
    year = projection.year()
    first = (month - 1) / 12 * 12 + 1
    expect year.gaps == model_gaps(scenario, people, first, month)

    var rows = projection.populations()
    for place, region in scenario.regions {
      var actual = Account {}, recorded = Account {}
      for at, person in people {
        actual.add(person, person.places, place, first, month)
        recorded.add(person, homes[region.country][at], place, first, month)

        if not person.is_alive(month) { continue }
        edit row = rows[place * scenario.age_groups.size + person.age_group(scenario, month)]
        if person.places[month] == place { row.actual -= 1 }
        if homes[region.country][at][month] == place { row.recorded -= 1 }
      }

      expect year.regions[place].actual == actual and year.regions[place].recorded == recorded
    }

    // The model's people were subtracted from the rows, which should have left nobody.
    expect rows.all(row => row.actual == 0 and row.recorded == 0)
  }
}
