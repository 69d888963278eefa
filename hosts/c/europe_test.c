// Runs a projection of about the EU's size, and checks each year's accounts, exact and rounded.
// Usage: europe_test YEARS [revised]
#include "testing.h"

enum { COUNTRIES = 27, REGIONS = 54, AGES = 101, RETURN_MONTHS = 11 };
enum { ROUTES = REGIONS * (REGIONS - 1), PERCENT = populations_rate_scale / 100 };

static populations_Country countries[COUNTRIES];
static populations_Region regions[REGIONS];
static populations_Route routes[ROUTES];

static populations_Projection start_europe(void) {
  static int64_t starts[AGES], people[AGES], births[AGES], deaths[AGES];
  static int64_t abroad[AGES], inland[AGES], returns[RETURN_MONTHS];
  for (int age = 0; age < AGES; age++) {
    starts[age] = 12 * age;
    people[age] = age < 70 ? 100000 : 100000 - 3200 * (age - 70);
    births[age] = age >= 20 && age < 40 ? PERCENT / 3 : 0;
    deaths[age] = 20000 + (int64_t)age * age * age * age / 8;
    inland[age] = PERCENT / (age >= 18 && age < 35 ? 5 : 20);
    abroad[age] = inland[age] / 2 / (REGIONS - 2);
  }
  for (int month = 0; month < RETURN_MONTHS; month++) returns[month] = 3 * PERCENT;

  const int64_t thresholds[] = {12, 3, 6, 0, 12, 4};
  for (int at = 0; at < COUNTRIES; at++) countries[at].threshold = thresholds[at % 6];

  populations_Route *route = routes;
  for (int from = 0; from < REGIONS; from++) {
    regions[from] = (populations_Region){
      .country = from / 2, .people = LIST(people),
      .birth_rates = LIST(births), .death_rates = LIST(deaths),
    };
    for (int to = 0; to < REGIONS; to++) {
      if (to == from) continue;
      *route++ = (populations_Route){
        .from = from, .to = to,
        .move_rates = {from / 2 == to / 2 ? inland : abroad, AGES, 0}, .return_rates = LIST(returns),
      };
    }
  }

  return start(&(populations_Scenario){
    .age_groups = LIST(starts), .countries = LIST(countries),
    .regions = LIST(regions), .routes = LIST(routes),
  });
}

// Gives every rate, with moves and deaths lower in odd months, and changes one country's threshold.
static void revise_everything(populations_Projection *projection, int month) {
  static int64_t deaths[AGES], moves[ROUTES][AGES];
  static populations_RegionRates born[REGIONS], dying[REGIONS];
  static populations_RouteRates leaving[ROUTES], returning[ROUTES];
  for (int age = 0; age < AGES; age++) deaths[age] = regions[0].death_rates.data[age] / (1 + month % 2);
  for (int at = 0; at < REGIONS; at++) {
    born[at] = (populations_RegionRates){at, regions[at].birth_rates};
    dying[at] = (populations_RegionRates){at, LIST(deaths)};
  }
  for (int at = 0; at < ROUTES; at++) {
    for (int age = 0; age < AGES; age++) moves[at][age] = routes[at].move_rates.data[age] / (1 + month % 2);
    leaving[at] = (populations_RouteRates){at, LIST(moves[at])};
    returning[at] = (populations_RouteRates){at, routes[at].return_rates};
  }

  populations_CountryThreshold thresholds[] = {{month % COUNTRIES, 12 - month % 7}};
  revise(projection, &(populations_Revision){
    .birth_rates = LIST(born), .death_rates = LIST(dying), .move_rates = LIST(leaving),
    .return_rates = LIST(returning), .thresholds = LIST(thresholds),
  });
}

static bool is_balanced(populations_Account account) {
  return account.closing
    == account.opening + account.births + account.arrivals - account.deaths - account.departures;
}

static int64_t unmatched(populations_Tally tally) {
  return tally.waiting_at_closing - tally.waiting_at_opening + tally.returned_early + tally.moved_on
    + tally.died + tally.already_resident + tally.other_origin;
}

// Expects that accounts balance, moves don't change the total, and each gap's reasons add up to it.
static void expect_adds_up(populations_Year year) {
  EXPECT(year.regions.size == REGIONS);

  int64_t net_moves = 0;
  for (size_t at = 0; at < REGIONS; at++) {
    populations_RegionAccounts accounts = year.regions.data[at];
    EXPECT(is_balanced(accounts.actual) && is_balanced(accounts.recorded));
    net_moves += accounts.actual.arrivals - accounts.actual.departures;
  }
  EXPECT(net_moves == 0);

  for (size_t at = 0; at < year.gaps.size; at++) {
    populations_Tally out = year.gaps.data[at].departures, in = year.gaps.data[at].arrivals;
    EXPECT(out.counted - in.counted == unmatched(out) - unmatched(in));
  }
}

static void check_exact_year(const populations_Projection *projection) {
  populations_Year year = populations_Projection_year(projection);
  expect_adds_up(year);
  EXPECT(year.gaps.size == COUNTRIES * (COUNTRIES - 1));

  int64_t actual = 0, recorded = 0;
  for (size_t at = 0; at < REGIONS; at++) {
    actual += year.regions.data[at].actual.closing;
    recorded += year.regions.data[at].recorded.closing;
  }

  printf("Year %lld: %lld people, %lld recorded\n",
    (long long)year.number, (long long)actual, (long long)recorded);

  // The closing populations match the tables by age.
  populations_PopulationList rows = populations_Projection_populations(projection);
  for (size_t at = 0; at < rows.size; at++) {
    actual -= rows.data[at].actual;
    recorded -= rows.data[at].recorded;
  }
  EXPECT(actual == 0 && recorded == 0);

  populations_drop_PopulationList(&rows);
  populations_drop_Year(&year);
}

int main(int argc, char **argv) {
  int years = argc >= 2 ? atoi(argv[1]) : 0;
  EXPECT(years > 0);

  populations_Projection projection = start_europe();
  for (int month = 1; month <= 12 * years; month++) {
    if (argc > 2) revise_everything(&projection, month);
    advance(&projection, 1);
    if (month % 12 == 0) check_exact_year(&projection);
    for (int64_t unit = 10; unit <= 1000000; unit *= 10) {
      populations_Year year = rounded_year(&projection, unit);
      expect_adds_up(year);
      populations_drop_Year(&year);
    }
  }
  populations_drop_Projection(&projection);
}
