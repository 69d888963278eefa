// Keeps each region's account of the current year.

// One region's year so far. `closing` is `opening + births + arrivals - deaths - departures`.
pub data Account {
  opening: Int = 0,
  births: Int = 0,
  deaths: Int = 0,
  // These two include moves to and from other regions of the same country.
  arrivals: Int = 0,
  departures: Int = 0,
  closing: Int = 0,
}

pub spec fn Account.is_balanced(self) -> Bool {
  @closing == @opening + @births + @arrivals - @deaths - @departures
}

// An account for each region, under one idea of where people live.
pub type Book { pub readonly accounts: List<Account> }
  claim every account in @accounts { account.is_balanced() }
  claim @accounts.sum(account => account.arrivals) == @accounts.sum(account => account.departures)

pub fn Book.new(populations: [Int]) -> Book {
  Book { accounts: populations.map(people => Account { opening: people, closing: people }) }
}

pub fn Book.start_year(edit self) {
  for edit account in @accounts {
    account = Account { opening: account.closing, closing: account.closing }
  }
}

pub fn Book.add_births(edit self, region: Size, people: Size) {
  @accounts[region].births += people
  @accounts[region].closing += people
}

pub fn Book.add_deaths(edit self, region: Size, people: Size) {
  @accounts[region].deaths += people
  @accounts[region].closing -= people
}

pub fn Book.add_moves(edit self, from: Size, to: Size, people: Size) {
  @accounts[from].departures += people
  @accounts[from].closing -= people
  @accounts[to].arrivals += people
  @accounts[to].closing += people
}
