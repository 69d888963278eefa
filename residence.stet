// Decides where the statistics have people living.
//
// A country applies its own threshold to everywhere that a person has been, and counts them if that
// puts them in one of its regions. Countries that have the same threshold and agree about everyone
// share a rule, and a stay has a record for each rule.

import ./groups { Group, no_rule }
import ./scenario { Scenario }
import ./stays { Record, Stay }

pub type Rules {
  // A rule is a position in this list. After a revision, two may have the same threshold.
  pub readonly thresholds: List<Size>,
  pub readonly threshold_by_country: List<Size>,
  pub readonly rule_by_country: List<Size>,
  pub readonly country_by_region: List<Size>,
}
  // A country's rule has its threshold.
  claim @rule_by_country.size == @threshold_by_country.size
  claim every country, rule in @rule_by_country {
    @thresholds.get(rule) == @threshold_by_country[country]
  }
  // No rule outlasts its countries, so there are never more rules than countries.
  claim every rule in 0..@thresholds.size { @rule_by_country.has(rule) }

// The scenario has to have passed its check.
pub fn Rules.new(scenario: Scenario) -> Rules {
  // A region is reported under its own country's threshold.
  claim every at, region in scenario.regions {
    if scenario.countries.get(region.country) is some(country) {
      result.thresholds[result.of_region(at)] == country.threshold
    }
  }

  claim every at, region in scenario.regions { result.country(at) == region.country }
  claim result.threshold_by_country.size == scenario.countries.size
  claim every at, country in scenario.countries {
    result.threshold_by_country[at] == country.threshold
  }

  // Nobody has moved yet, so all the countries start from the same records.
  thresholds = scenario.countries.map(country => Size(country.threshold))
  country_by_region = scenario.regions.map(region => Size(region.country))
  share_rules(country_by_region, thresholds.map(_ => Size(0)), thresholds).0
}

// Returns one rule for all the countries that have the same threshold and the same source, which is
// the earlier rule whose records they go on from. Also returns each new rule's source.
pub fn share_rules(
  country_by_region: [Size],
  sources: [Size],
  thresholds: [Size],
) -> (Rules, List<Size>) {
  spec next = result.0
  spec inherited = result.1

  claim next.threshold_by_country == thresholds and next.country_by_region == country_by_region
  claim inherited.size == next.thresholds.size
  claim every country, rule in next.rule_by_country { inherited[rule] == sources[country] }

  wanted = List.filled_by(thresholds.size, country => (sources[country], thresholds[country]))
  var kinds = wanted.sorted()
  kinds.dedup()

  rules = Rules {
    thresholds: kinds.map(kind => kind.1),
    threshold_by_country: thresholds,
    rule_by_country: wanted.map(kind => kinds.find(kind) else panic("each one is listed")),
    country_by_region,
  }

  (rules, kinds.map(kind => kind.0))
}

pub fn Rules.country_of(self, region: Size) -> Size { @country_by_region[region] }

pub spec fn Rules.country(self, region: Int) -> Int { @country_by_region.get(region) else 0 }

pub fn Rules.of_country(self, country: Size) -> Size { @rule_by_country[country] }

pub spec fn Rules.rule(self, country: Int) -> Int { @rule_by_country.get(country) else no_rule }

pub fn Rules.of_region(self, region: Size) -> Size { @of_country(@country_of(region)) }

// Says that each rule has people living in the country that they're in, or the one they came from.
pub spec fn Rules.is_coherent(self, stay: Stay, country: Int) -> Bool {
  every record in stay.records {
    @country(record.residence) == country or @country(record.residence) == record.country_before
  }
}

// Returns the stay that part of a group begins by moving. The move itself changes no residence.
pub fn Rules.begin_stay(self, group: Group, to: Size, route: Size?) -> Stay {
  claim result.records.size == @thresholds.size
  claim every rule, record in result.records { record.residence == group.home(rule) }
  claim every rule, record in result.records {
    lives_abroad = any each in result.records { @country(each.residence) != @country(to) }
    if lives_abroad and @country(to) == @country(group.region) and group.stay is some(stay) {
      stay.records.get(rule) == record
    } else {
      record.country_before == @country(record.residence)
    }
  }

  var next = Stay { route, origin: group.region, months_in_country: 0, records: [] }
  for rule in 0..@thresholds.size {
    residence = group.residence(rule)
    next.records.push(Record { residence, country_before: @country_of(residence) })
  }

  // A stay in a country goes on from one of its regions to the next, until all rules count it.
  country = @country_of(to)
  lives_abroad = next.records.any(record => record.country_before != country)
  if lives_abroad and country == @country_of(group.region) and group.stay is some(stay) {
    next.months_in_country = stay.months_in_country
    for rule, edit record in next.records {
      record.country_before = stay.records[rule].country_before
    }
  }

  next
}

// Says that a group will have stayed for a rule's threshold by the end of this month. A stay is in
// the country for people who live abroad, and in the region for those who don't.
pub spec fn Rules.is_due(self, rule: Int, group: Group) -> Bool {
  stay = group.stay else return false
  lives_abroad = @country(group.home(rule)) != @country(group.region)
  months = if lives_abroad { stay.months_in_country } else { stay.months }
  @thresholds.get(rule) is some(threshold) and months + 1 >= threshold
}

// Returns how many of a group a rule has living in a region, and due to leave it this month.
pub spec fn Rules.due_to_leave(self, rule: Int, region: Int, group: Group) -> Int {
  is_away = group.home(rule) == region and group.region != region
  if is_away and @is_due(rule, group) { group.people } else { 0 }
}

// Returns whether a rule should now move the residence of people who are staying in a region.
pub fn Rules.is_migration(self, rule: Size, region: Size, stay: Stay) -> Bool {
  residence = stay.records[rule].residence
  is_abroad = @country_of(residence) != @country_of(region)
  months = if is_abroad { stay.months_in_country } else { stay.months }
  residence != region and months >= @thresholds[rule]
}

// Returns whether a stay can be forgotten, since it has met every threshold and nobody will return.
pub fn Rules.is_settled(self, stay: Stay) -> Bool {
  stay.route is none
    and not stay.is_in_first_year()
    and @thresholds.all(threshold => stay.months >= threshold)
}
