// Keeps each region's account of the current year.

import ./groups { Group, headcount, no_rule }
import ./residence { Rules }

// One region's year so far. `closing` is `opening + births + arrivals - deaths - departures`.
pub data Account {
  opening: Int = 0,
  births: Int = 0,
  deaths: Int = 0,
  // These two include moves to and from other regions of the same country.
  arrivals: Int = 0,
  departures: Int = 0,
  closing: Int = 0,
}

pub spec fn Account.is_balanced(self) -> Bool {
  @closing == @opening + @births + @arrivals - @deaths - @departures
}

pub data RegionAccounts { actual: Account, recorded: Account }

spec data Entry { from: Int, to: Int, people: Int }

// An account for each region, under one idea of where people live.
pub type Book {
  pub readonly accounts: List<Account>,
  // The year's moves, of which the accounts only keep each region's totals.
  journal: ProofOnly<List<Entry>> = proof_only([]),
}
  claim every account in @accounts { account.is_balanced() }
  claim @accounts.sum(account => account.arrivals) == @accounts.sum(account => account.departures)
  claim every region, account in @accounts {
    account.departures == @journal.sum(entry => if entry.from == region { entry.people } else { 0 })
      and account.arrivals
        == @journal.sum(entry => if entry.to == region { entry.people } else { 0 })
  }

// Returns how many of the departures from one country's regions were arrivals in another's.
pub spec fn Book.crossings(self, rules: Rules, from: Int, to: Int) -> Int {
  @journal.sum(entry => {
    is_crossing = from != to and rules.country(entry.from) == from and rules.country(entry.to) == to
    if is_crossing { entry.people } else { 0 }
  })
}

fn Book.new(populations: [Int]) -> Book {
  Book { accounts: populations.map(people => Account { opening: people, closing: people }) }
}

fn Book.start_year(edit self) {
  @journal = proof_only([])
  for edit account in @accounts {
    account = Account { opening: account.closing, closing: account.closing }
  }
}

fn Book.add_births(edit self, region: Size, people: Size) {
  @accounts[region].births += people
  @accounts[region].closing += people
}

fn Book.add_deaths(edit self, region: Size, people: Size) {
  @accounts[region].deaths += people
  @accounts[region].closing -= people
}

fn Book.add_moves(edit self, from: Size, to: Size, people: Size) {
  @accounts[from].departures += people
  @accounts[from].closing -= people
  @accounts[to].arrivals += people
  @accounts[to].closing += people
  @journal = proof_only(@journal + [Entry { from, to, people }])
}

// The book of where people are, and a book for each rule of residence.
pub type Books { pub readonly actual: Book, pub readonly recorded: List<Book> }
  // Each rule records just the births and deaths that happened, and the births where they did.
  claim every book in @recorded {
    book.accounts.sum(account => account.deaths) == @actual.accounts.sum(account => account.deaths)
      and book.accounts.size == @actual.accounts.size
      and every region, account in book.accounts {
        account.births == @actual.accounts[region].births
      }
  }

pub spec fn Books.closing(self, rule: Int, region: Int) -> Int {
  book = @recorded.get(rule) else @actual
  book.accounts.get(region)?.closing else 0
}

pub spec fn Books.opening(self, rule: Int, region: Int) -> Int {
  book = @recorded.get(rule) else @actual
  book.accounts.get(region)?.opening else 0
}

pub spec fn Books.opens_like(self, other: Books) -> Bool {
  every rule: Int, region: Int { @opening(rule, region) == other.opening(rule, region) }
}

pub spec fn Books.opens_after(self, last_year: Books) -> Bool {
  every rule: Int, region: Int { @opening(rule, region) == last_year.closing(rule, region) }
}

// These two are the year's actual counts so far, in all the regions together.
pub spec fn Books.births(self) -> Int { @actual.accounts.sum(account => account.births) }
pub spec fn Books.deaths(self) -> Int { @actual.accounts.sum(account => account.deaths) }

pub spec fn Books.births_in(self, region: Int) -> Int {
  @actual.accounts.get(region)?.births else 0
}

pub spec fn Books.deaths_in(self, region: Int) -> Int {
  @actual.accounts.get(region)?.deaths else 0
}

pub spec fn Books.has_births_of(self, other: Books) -> Bool {
  @births() == other.births()
    and every region: Int { @births_in(region) == other.births_in(region) }
}

pub spec fn Books.has_deaths_of(self, other: Books) -> Bool {
  @deaths() == other.deaths()
    and every region: Int { @deaths_in(region) == other.deaths_in(region) }
}

pub spec fn Books.adds_only_moves_to(self, earlier: Books) -> Bool {
  @opens_like(earlier) and @has_births_of(earlier) and @has_deaths_of(earlier)
}

pub spec fn Books.migrations_from(self, rule: Int, region: Int) -> Int {
  @recorded.get(rule)?.accounts.get(region)?.departures else 0
}

// Returns the crossings in the book that a country's regions are reported from.
pub spec fn Books.recorded_by(self, country: Int, rules: Rules, from: Int, to: Int) -> Int {
  book = @recorded.get(rules.rule(country)) else return 0
  book.crossings(rules, from, to)
}

pub spec fn Books.has_no_moves(self) -> Bool {
  @actual.journal.is_empty() and every book in @recorded { book.journal.is_empty() }
}

pub spec fn Books.has_moves_of(self, other: Books) -> Bool {
  @actual.journal == other.actual.journal
    and @recorded.size == other.recorded.size
    and every rule, book in @recorded { book.journal == other.recorded[rule].journal }
}

// Returns how far a closing population is from a count of the groups.
pub spec fn Books.excess(self, groups: [Group], rule: Int, region: Int) -> Int {
  @closing(rule, region) - headcount(groups, rule, region)
}

// Opens the books on people who are all settled.
pub fn Books.new(groups: [Group], region_count: Size, rule_count: Size) -> Books {
  proved require every group in groups { group.stay is none }

  claim result.recorded.size == rule_count and result.has_no_moves()
  claim every rule in no_rule..rule_count, region: Int { result.excess(groups, rule, region) == 0 }

  var populations = List.filled(region_count, 0)
  for at, group in groups {
    invariant every rule: Int, region: Int {
      (populations.get(region) else 0) == headcount(groups[..at], rule, region)
    }

    populations[group.region] += group.people
  }

  actual = Book.new(populations)
  Books { actual, recorded: List.filled(rule_count, actual) }
}

pub fn Books.start_year(edit self) {
  claim @recorded.size == old @recorded.size
  claim every rule: Int, region: Int { @closing(rule, region) == (old self).closing(rule, region) }
  claim @opens_after(old self) and @has_no_moves()
  claim @births() == 0 and @deaths() == 0
  claim every region: Int { @births_in(region) == 0 and @deaths_in(region) == 0 }

  @actual.start_year()
  for edit book in @recorded { book.start_year() }
}

// Gives each new rule a copy of the book of the old rule that it goes on from.
pub fn Books.inherit(edit self, sources: [Size]) {
  claim identical(@actual, old @actual) and @recorded.size == sources.size
  claim every rule, source in sources {
    identical(@recorded.get(rule), (old @recorded).get(source))
  }

  @recorded = sources.map(source => @recorded[source])
}

// Babies live where they're born, under every rule.
pub fn Books.add_births(edit self, at: Size, people: Size) {
  claim @recorded.size == old @recorded.size
  claim every rule: Int, region: Int {
    @closing(rule, region)
      == (old self).closing(rule, region) + if region == at { people } else { 0 }
  }

  claim @opens_like(old self) and @has_moves_of(old self)
  claim @births() == (old self).births() + people and @has_deaths_of(old self)
  claim every region: Int {
    @births_in(region) == (old self).births_in(region) + if region == at { people } else { 0 }
  }

  @actual.add_births(at, people)
  for edit book in @recorded { book.add_births(at, people) }
}

pub fn Books.add_deaths(edit self, group: Group, people: Size) {
  claim @recorded.size == old @recorded.size
  claim every rule in no_rule..@recorded.size, region: Int {
    @closing(rule, region)
      == (old self).closing(rule, region) - if region == group.home(rule) { people } else { 0 }
  }

  claim @opens_like(old self) and @has_moves_of(old self)
  claim @deaths() == (old self).deaths() + people and @has_births_of(old self)
  claim every region: Int {
    @deaths_in(region)
      == (old self).deaths_in(region) + if region == group.region { people } else { 0 }
  }

  @actual.add_deaths(group.region, people)
  for rule, edit book in @recorded { book.add_deaths(group.residence(rule), people) }
}

pub fn Books.add_moves(edit self, from: Size, to: Size, people: Size) {
  claim @adds_only_moves_to(old self)
  claim @actual.journal == old @actual.journal + [Entry { from, to, people }]

  @actual.add_moves(from, to, people)
}

pub fn Books.add_migrations(edit self, rule: Size, from: Size, to: Size, people: Size) {
  claim @opens_like(old self)
  claim every each: Int, region: Int {
    @migrations_from(each, region)
      == (old self).migrations_from(each, region)
        + if each == rule and region == from { people } else { 0 }
  }

  @recorded[rule].add_moves(from, to, people)
}
