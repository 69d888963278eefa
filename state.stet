// The people and their accounts, and the steps that a month takes them through.

import ./books { Books }
import ./fractions { Rate }
import ./gaps { Gaps, View }
import ./groups { Group, are_same_people, headcount, merged, no_rule, presorted, total }
import ./histories { History, fits_history }
import ./pools { Pools, a_finished_plan_has_taken_all }
import ./rates { Move, Rates, are_pooled, due, in_pool, is_paid_or_owed }
import ./residence { Rules, share_rules }
import ./revisions { Revision }
import ./scenario { Scenario }
import ./stays { Stay }

// Its claims hold after every step. What only holds between months is claimed of the Projection.
pub type State {
  pub readonly rates: Rates,
  pub readonly rules: Rules,
  pub readonly groups: List<Group>,
  pub readonly books: Books,
  pub readonly gaps: Gaps,
  pub readonly months: Size = 0,
}
  claim @books.recorded.size == @rules.thresholds.size
  // Every closing population in the books is a true count of the people.
  claim every rule in no_rule..@books.recorded.size, region: Int {
    @books.excess(@groups, rule, region) == 0
  }
  // Each country has people living just where their whole history puts them.
  claim every group in @groups {
    fits_history(@rules, group) and group.history.month == @months
  }
  // Those whom a gap has waiting for the other country's threshold are a true count of people.
  claim every view: View { @gaps.waiting(view) == view.waiting(@rules, @groups) }
  // A gap's counts are of the same moves as the regions' arrivals and departures.
  claim @gaps.agrees_with(@books, @rules)

// Says that nobody has moved since their history was last added to.
pub spec fn State.is_still(self) -> Bool {
  every group in @groups { not group.has_just_moved() }
}

// The scenario has to have passed its check.
pub fn State.new(scenario: Scenario) -> State {
  proved require every route in scenario.routes { route.from != route.to }

  claim result.months == 0 and result.is_still()
  claim result.rates.births.size == scenario.regions.size

  rates = Rates.new(scenario)
  var groups = List<Group>()
  for region, given in scenario.regions {
    for age_group, people in given.people {
      for cohort in rates.ages.spread(age_group, people) {
        groups.push(Group.new(region, cohort.age, cohort.people, 0))
      }
    }
  }

  rules = Rules.new(scenario)
  prove every group in groups {
    group.stay is none and group.history == History.begun(group.region, 0)
  }

  prove every group in groups { fits_history(rules, group) }
  books = Books.new(groups, scenario.regions.size, rules.thresholds.size)
  State { rates, rules, groups: merged(groups), books, gaps: Gaps.new() }
}

// The revision has to have passed its check.
pub fn State.revise_rates(edit self, revision: Revision) {
  proved require revision.gives_each_once()

  claim @rates.follows(revision, old @rates)

  @rates.revise(revision)
}

pub fn State.start_year(edit self) {
  claim @books.opens_after(old @books) and @books.births() == 0 and @books.deaths() == 0
  claim every region: Int {
    @books.births_in(region) == 0 and @books.deaths_in(region) == 0
  }

  claim @rates.opens_after(old @rates) and @books.has_no_moves()

  @rates.start_year()
  @books.start_year()
  @gaps.start_year()
}

// Says that each country's book and the people at risk are the same, whichever rules are shared.
pub spec fn State.has_records_of(self, other: State) -> Bool {
  @rules.country_by_region == other.rules.country_by_region
    and identical(@books.actual, other.books.actual)
    and (every country: Int {
      identical(
        @books.recorded.get(@rules.rule(country)),
        other.books.recorded.get(other.rules.rule(country)),
      )
    })
    and total(@groups) == total(other.groups)
    and (every region: Int, rates: List<Rate> {
      due(@groups, region, rates, @rates.ages) == due(other.groups, region, rates, @rates.ages)
    })
    and if other.is_still() { @is_still() }
}

// Puts each country's threshold in force. Everyone stays recorded where they are for now.
pub fn State.adopt_thresholds(edit self, thresholds: [Size]) {
  proved require thresholds.size == @rules.threshold_by_country.size

  claim @rules.threshold_by_country == thresholds and @has_records_of(old self)

  if thresholds != @rules.threshold_by_country { @change_rules(@rules.rule_by_country, thresholds) }
}

// Has countries share a rule again once nothing tells them apart, or each revision could add to a
// run's time and memory for good. It's for the start of a year, when the books have no past.
pub fn State.rejoin_rules(edit self) {
  proved require @books.has_no_moves()

  claim @rules.threshold_by_country == old @rules.threshold_by_country and @has_records_of(old self)

  twins = List.filled_by(@rules.thresholds.size, rule => @first_twin(rule))
  @change_rules(@rules.rule_by_country.map(rule => twins[rule]), @rules.threshold_by_country)
}

spec fn State.are_twins(self, a: Int, b: Int) -> Bool {
  identical(@books.recorded.get(a), @books.recorded.get(b))
    and every group in @groups { group.stay?.records.get(a) == group.stay?.records.get(b) }
}

// Returns the first rule that has the same threshold as this one, and says the same of everyone.
fn State.first_twin(self, rule: Size) -> Size {
  proved require @books.has_no_moves()

  claim @are_twins(result, rule)

  for other in 0..rule {
    is_twin = @rules.thresholds[other] == @rules.thresholds[rule]
      and @books.recorded[other].accounts == @books.recorded[rule].accounts
      and @groups.all(group => group.stay?.records[other] == group.stay?.records[rule])
    if is_twin { return other }
  }

  rule
}

// Gives each country a threshold, and the records of one of the present rules.
fn State.change_rules(edit self, by_country: [Size], thresholds: [Size]) {
  proved require by_country.size == thresholds.size == @rules.rule_by_country.size
  proved require every country, source in by_country { @are_twins(source, @rules.rule(country)) }

  claim @rules.threshold_by_country == thresholds and @has_records_of(old self)

  (rules, sources) = share_rules(@rules.country_by_region, by_country, thresholds)
  if sources != List.filled_by(@rules.thresholds.size, rule => Size(rule)) {
    @books.inherit(sources)
    for at, edit group in @groups {
      invariant every rule in no_rule..sources.size, region: Int {
        headcount(@groups[..at], rule, region)
          == headcount((old @groups)[..at], sources.get(rule) else no_rule, region)
      }

      invariant every view: View {
        view.waiting(rules, @groups[..at]) == view.waiting(@rules, (old @groups)[..at])
      }

      invariant every each in @groups[..at] { fits_history(rules, each) }

      inherit_records(edit group, sources, proof_only(@rules), proof_only(rules))
    }
  }

  @rules = rules
}

// Says that each country's new rule goes on from records that say what its old one did of a group.
spec fn keeps_records(group: Group, sources: [Size], was: Rules, now: Rules) -> Bool {
  now.country_by_region == was.country_by_region
    and now.rule_by_country.size == was.rule_by_country.size
    and now.thresholds.size == sources.size
    and every country, rule in now.rule_by_country {
      group.stay?.records.get(sources[rule]) == group.stay?.records.get(was.rule(country))
    }
}

// Gives a group a record for each new rule, which changes nothing that any country says of it.
fn inherit_records(
  edit group: Group,
  sources: [Size],
  was: ProofOnly<Rules>,
  now: ProofOnly<Rules>,
) {
  proved require fits_history(was, group) and keeps_records(group, sources, was, now)

  claim fits_history(now, group)
  claim every rule, source in sources { group.home(rule) == (old group).home(source) }
  claim every view: View {
    view.waiting_in(now, group) == view.waiting_in(was, old group)
  }

  edit stay = group.stay else return
  stay.records = sources.map(source => stay.records[source])
}

// Returns how many are born in each region. They join at the end of the month.
pub fn State.draw_births(edit self, take pools: List<Pools>) -> List<Size> {
  proved require pools.size == @rates.births.size and are_pooled(@groups, pools, @rates.ages)

  claim result.size == @rates.births.size == old @rates.births.size
  claim every region, flows in @rates.births {
    flows.opening(0) == (old @rates.births)[region].opening(0)
  }

  claim every region, flows in @rates.births {
    is_paid_or_owed(
      flows,
      (old @rates.births)[region],
      result[region],
      @groups,
      region,
      @rates.ages,
    )
  }

  @rates.draw_births(pools)
}

pub fn State.remove_dead(edit self, take pools: List<Pools>) {
  proved require pools.size == @rates.deaths.size and are_pooled(@groups, pools, @rates.ages)

  claim every region, flows in @rates.deaths {
    flows.opening(0) == (old @rates.deaths)[region].opening(0)
  }

  claim every region, flows in @rates.deaths {
    died = @books.deaths_in(region) - (old @books).deaths_in(region)
    is_paid_or_owed(flows, (old @rates.deaths)[region], died, old @groups, region, @rates.ages)
  }

  claim @books.has_moves_of(old @books)
  claim @books.opens_like(old @books) and @books.has_births_of(old @books)
  claim total(@groups) + @books.deaths() == total(old @groups) + (old @books).deaths()
  claim if (old self).is_still() { @is_still() }

  var deaths = @rates.plan_deaths(pools)
  spec planned = deaths.by_region
  for at, edit group in @groups {
    invariant @gaps.agrees_with(@books, @rules) and deaths.by_region.size == planned.size
    invariant every region, plan in deaths.by_region {
      died = @books.deaths_in(region) - (old @books).deaths_in(region)
      plan.has_one_flow() and plan.to_take(0) + died == planned[region].to_take(0)
    }

    invariant every region in 0..planned.size, month: Size, age_group: Size {
      deaths.by_region[region].undrawn.of(month, age_group)
        == in_pool((old @groups)[at..], region, month, age_group, @rates.ages)
    }

    dead = deaths.draw(group, @rates.ages)
    if dead == 0 { continue }

    group.people -= dead
    @books.add_deaths(group, dead)
    @gaps.add_deaths(@rules, group, dead)
  }

  prove every plan in deaths.by_region { plan.to_take(0) == 0 } by {
    a_finished_plan_has_taken_all(plan)
  }
}

pub fn State.move_people(edit self) {
  proved require @is_still()

  claim total(@groups) == total(old @groups)
  claim @books.adds_only_moves_to(old @books)
  claim identical(@books.recorded, old @books.recorded)

  // Those who arrive are kept apart until the end, so that nobody moves twice in a month.
  var arrived = List<Group>(), moves = @rates.plan_moves(@groups)
  for edit group in @groups {
    invariant @books.adds_only_moves_to(old @books) and @gaps.agrees_with(@books, @rules)
    invariant every each in arrived { fits_history(@rules, each) and each.history.month == @months }

    send_all(edit group, moves.draw(group, @rates), edit arrived, @rules, edit @books, edit @gaps)
  }

  prove total(@groups) + total(arrived) == total(old @groups)
  prove every rule in no_rule..@books.recorded.size, region: Int {
    @books.excess(@groups, rule, region) == headcount(arrived, rule, region)
  }

  prove every view: View {
    @gaps.waiting(view) == view.waiting(@rules, @groups) + view.waiting(@rules, arrived)
  }

  @groups.append(presorted(arrived))
}

// Takes each move's people out of a group, and adds them to those who have arrived.
fn send_all(
  edit group: Group,
  moves: [Move],
  edit arrived: List<Group>,
  rules: Rules,
  edit books: Books,
  edit gaps: Gaps,
) {
  proved require books.recorded.size == rules.thresholds.size
  proved require fits_history(rules, group) and not group.has_just_moved()
  proved require every move in moves { move.to != group.region }
  proved require every each in arrived {
    fits_history(rules, each) and each.history.month == group.history.month
  }

  claim books.recorded.size == old books.recorded.size and books.adds_only_moves_to(old books)
  claim if (old gaps).agrees_with(old books, rules) { gaps.agrees_with(books, rules) }
  claim group.is_resized(old group)
  claim total(arrived) + group.people == total(old arrived) + old group.people
  claim every each in arrived {
    fits_history(rules, each) and each.history.month == group.history.month
  }

  claim every rule in no_rule..books.recorded.size, region: Int {
    books.excess(arrived, rule, region) - group.living_in(rule, region)
      == (old books).excess(old arrived, rule, region) - (old group).living_in(rule, region)
  }

  claim every view: View {
    gaps.waiting(view) - view.waiting(rules, arrived) - view.waiting_in(rules, group)
      == (old gaps).waiting(view)
        - view.waiting(rules, old arrived)
        - view.waiting_in(rules, old group)
  }

  for move in moves {
    arrived.push(send(edit group, move, rules, edit books, edit gaps))
  }
}

// Takes some people out of a group, and returns them as they arrive.
fn send(edit group: Group, move: Move, rules: Rules, edit books: Books, edit gaps: Gaps) -> Group {
  proved require fits_history(rules, group) and not group.has_just_moved()
  proved require move.to != group.region
  proved require books.recorded.size == rules.thresholds.size

  claim books.recorded.size == old books.recorded.size
  claim books.adds_only_moves_to(old books)
  claim if (old gaps).agrees_with(old books, rules) { gaps.agrees_with(books, rules) }
  claim result.people + group.people == old group.people
  claim fits_history(rules, result) and result.history == group.history

  // Moving starts the clock, and changes no residence by itself.
  claim result.stay?.months == 0
  claim if rules.country_of(move.to) != rules.country_of(group.region) {
    result.stay?.months_in_country == 0
  }

  claim every rule in 0..rules.thresholds.size { result.home(rule) == group.home(rule) }

  claim every rule in no_rule..books.recorded.size, region: Int {
    books.closing(rule, region) - group.living_in(rule, region) - result.living_in(rule, region)
      == (old books).closing(rule, region) - (old group).living_in(rule, region)
  }

  claim every view: View {
    gaps.waiting(view) - view.waiting_in(rules, group) - view.waiting_in(rules, result)
      == (old gaps).waiting(view) - view.waiting_in(rules, old group)
  }

  gaps.add_move(rules, group, move.to, move.people)
  group.people -= move.people
  books.add_moves(group.region, move.to, move.people)
  stay = rules.begin_stay(group, move.to, move.route)
  Group { region: move.to, age: group.age, people: move.people, stay, history: group.history }
}

// Adds the month to every age and every stay.
pub fn State.pass_month(edit self) {
  claim total(@groups) == total(old @groups)
  claim @books.adds_only_moves_to(old @books)
  claim @months == old @months + 1 and @is_still()

  // It records the departures of just those whose stay elsewhere reaches a threshold.
  claim every rule: Size, region: Int {
    @books.migrations_from(rule, region) - (old @books).migrations_from(rule, region)
      == (old @groups).sum(group => @rules.due_to_leave(rule, region, group))
  }

  for at in 0..@groups.size {
    invariant every rule: Size, region: Int {
      @books.migrations_from(rule, region) - (old @books).migrations_from(rule, region)
        == (old @groups)[..at].sum(each => @rules.due_to_leave(rule, region, each))
    }

    // Waiting for each group's records to come from memory is much of a large run's time.
    if @groups.get(at + 32)?.stay is some(stay) { stay.records.prefetch(0) }

    edit group = @groups[at]
    group.age = @rates.ages.next_age(group.age)
    extend_stay(edit group, @rates, @rules, edit @books, edit @gaps)
  }

  @months += 1
}

// Makes a group's stay a month longer, and counts it under each rule whose threshold it reaches.
fn extend_stay(edit group: Group, rates: Rates, rules: Rules, edit books: Books, edit gaps: Gaps) {
  proved require fits_history(rules, group)
  proved require books.recorded.size == rules.thresholds.size

  claim books.recorded.size == old books.recorded.size
  claim every rule in no_rule..books.recorded.size, region: Int {
    books.closing(rule, region) - group.living_in(rule, region)
      == (old books).closing(rule, region) - (old group).living_in(rule, region)
  }

  claim every view: View {
    gaps.waiting(view) - view.waiting_in(rules, group)
      == (old gaps).waiting(view) - view.waiting_in(rules, old group)
  }

  claim if (old gaps).agrees_with(old books, rules) { gaps.agrees_with(books, rules) }
  claim group.people == old group.people and books.adds_only_moves_to(old books)

  claim every rule: Size, region: Int {
    books.migrations_from(rule, region) - (old books).migrations_from(rule, region)
      == rules.due_to_leave(rule, region, old group)
  }

  // A residence follows people when their stay reaches the threshold, and never before.
  claim group.region == old group.region
  claim every rule in 0..rules.thresholds.size {
    group.home(rule)
      == if rules.is_due(rule, old group) { group.region } else { (old group).home(rule) }
  }

  claim group.history == (old group.history).then(group.region, rules.threshold_by_country)
  claim fits_history(rules, group)

  group.history = proof_only(group.history.then(group.region, rules.threshold_by_country))
  edit stay = group.stay else return
  stay.months_in_country += 1
  stay.months += 1
  for rule in 0..rules.thresholds.size {
    invariant books.recorded.size == old books.recorded.size
    invariant every each in no_rule..books.recorded.size, region: Int {
      books.closing(each, region) - group.living_in(each, region)
        == (old books).closing(each, region) - (old group).living_in(each, region)
    }

    invariant stay.months == ((old group).stay?.months else 0) + 1
    invariant stay.months_in_country == ((old group).stay?.months_in_country else 0) + 1

    invariant every each in 0..rule {
      group.home(each)
        == if rules.is_due(each, old group) { group.region } else { (old group).home(each) }
    }

    invariant every each: Size, region: Int {
      books.migrations_from(each, region) - (old books).migrations_from(each, region)
        == if each < rule { rules.due_to_leave(each, region, old group) } else { 0 }
    }

    if rules.is_migration(rule, group.region, stay) {
      migrate(edit stay, rule, group.region, group.people, rules, edit books, edit gaps)
    }
  }

  if stay.route is some(route) and not rates.can_return(route, stay.months) { stay.route = none }
  if rules.is_settled(stay) { group.stay = none }
}

// Moves the residence that one rule gives some people to the region where they're staying.
fn migrate(
  edit stay: Stay,
  rule: Size,
  region: Size,
  people: Size,
  rules: Rules,
  edit books: Books,
  edit gaps: Gaps,
) {
  proved require rules.is_coherent(stay, rules.country(region))

  claim if (old gaps).agrees_with(old books, rules) { gaps.agrees_with(books, rules) }
  claim rules.is_coherent(stay, rules.country(region))
  claim every view: View {
    is_waiting = view.is_waiting(rules, stay, rules.country(region))
    was_waiting = view.is_waiting(rules, old stay, rules.country(region))
    gaps.waiting(view) - (if is_waiting { people } else { 0 })
      == (old gaps).waiting(view) - if was_waiting { people } else { 0 }
  }

  spec earlier = stay
  from = replace(edit stay.records[rule].residence, region)
  books.add_migrations(rule, from, region, people)
  country = rules.country_of(region)
  if rules.country_of(from) != country {
    gaps.add_migration(rules, rule, country, stay, people, proof_only(earlier))
  }
}

pub fn State.add_babies(edit self, babies: [Size]) {
  claim @books.has_moves_of(old @books)
  claim @books.opens_like(old @books) and @books.has_deaths_of(old @books)
  claim every region, people in babies {
    @books.births_in(region) == (old @books).births_in(region) + people
  }

  claim total(@groups) - @books.births() == total(old @groups) - (old @books).births()
  claim if (old self).is_still() { @is_still() }

  for region, people in babies {
    invariant every each: Int {
      @books.births_in(each) == (old @books).births_in(each) + (babies[..region].get(each) else 0)
    }

    @groups.push(Group.new(region, 0, people, @months))
    @books.add_births(region, people)
  }
}

pub fn State.merge_groups(edit self) {
  // Nobody takes on another's age or stay, which could have them counted early or late.
  claim are_same_people(@groups, old @groups)
  claim if (old self).is_still() { @is_still() }
  claim total(@groups) == total(old @groups)

  @groups = merged(replace(edit @groups, []))
}
