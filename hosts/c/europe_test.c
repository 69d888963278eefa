// Runs a projection of about the EU's size, and checks each year's accounts, exact and rounded.
// Usage: europe_test YEARS [revised]
#include <stdio.h>
#include <stdlib.h>
#include "populations.h"

enum { COUNTRIES = 27, REGIONS = 54, AGES = 101, RETURN_MONTHS = 11 };
enum { ROUTES = REGIONS * (REGIONS - 1), PERCENT = populations_rate_scale / 100 };

#define LIST(array) {array, sizeof(array) / sizeof *(array), 0}

static void expect(bool is_true, const char *what) {
  if (is_true) return;
  fprintf(stderr, "FAILED: %s\n", what);
  exit(1);
}

static populations_Country countries[COUNTRIES];
static populations_Region regions[REGIONS];
static populations_Route routes[ROUTES];

static populations_Projection start(void) {
  static int64_t starts[AGES], people[AGES], births[AGES], deaths[AGES];
  static int64_t abroad[AGES], inland[AGES], returns[RETURN_MONTHS];
  for (int age = 0; age < AGES; age++) {
    starts[age] = 12 * age;
    people[age] = age < 70 ? 100000 : 100000 - 3200 * (age - 70);
    births[age] = age >= 20 && age < 40 ? PERCENT / 3 : 0;
    deaths[age] = 20000 + (int64_t)age * age * age * age / 8;
    inland[age] = PERCENT / (age >= 18 && age < 35 ? 5 : 20);
    abroad[age] = inland[age] / 2 / (REGIONS - 2);
  }
  for (int month = 0; month < RETURN_MONTHS; month++) returns[month] = 3 * PERCENT;

  const int64_t thresholds[] = {12, 3, 6, 0, 12, 4};
  for (int at = 0; at < COUNTRIES; at++) countries[at].threshold = thresholds[at % 6];

  populations_Route *route = routes;
  for (int from = 0; from < REGIONS; from++) {
    regions[from] = (populations_Region){
      .country = from / 2, .people = LIST(people),
      .birth_rates = LIST(births), .death_rates = LIST(deaths),
    };
    for (int to = 0; to < REGIONS; to++) {
      if (to == from) continue;
      *route++ = (populations_Route){
        .from = from, .to = to,
        .move_rates = {from / 2 == to / 2 ? inland : abroad, AGES, 0}, .return_rates = LIST(returns),
      };
    }
  }

  populations_ProjectionOrProblem made = populations_Projection_new(&(populations_Scenario){
    .age_groups = LIST(starts), .countries = LIST(countries),
    .regions = LIST(regions), .routes = LIST(routes),
  });
  expect(made.kind == populations_ProjectionOrProblem_ok, "the scenario is accepted");
  return made.ok;
}

// Gives every rate, with moves and deaths lower in odd months, and changes one country's threshold.
static void revise(populations_Projection *projection, int month) {
  static int64_t deaths[AGES], moves[ROUTES][AGES];
  static populations_RegionRates born[REGIONS], dying[REGIONS];
  static populations_RouteRates leaving[ROUTES], returning[ROUTES];
  for (int age = 0; age < AGES; age++) deaths[age] = regions[0].death_rates.data[age] / (1 + month % 2);
  for (int at = 0; at < REGIONS; at++) {
    born[at] = (populations_RegionRates){at, regions[at].birth_rates};
    dying[at] = (populations_RegionRates){at, LIST(deaths)};
  }
  for (int at = 0; at < ROUTES; at++) {
    for (int age = 0; age < AGES; age++) moves[at][age] = routes[at].move_rates.data[age] / (1 + month % 2);
    leaving[at] = (populations_RouteRates){at, LIST(moves[at])};
    returning[at] = (populations_RouteRates){at, routes[at].return_rates};
  }

  populations_CountryThreshold thresholds[] = {{month % COUNTRIES, 12 - month % 7}};
  populations_NothingOrProblem outcome = populations_Projection_revise(projection, &(populations_Revision){
    .birth_rates = LIST(born), .death_rates = LIST(dying), .move_rates = LIST(leaving),
    .return_rates = LIST(returning), .thresholds = LIST(thresholds),
  });
  expect(outcome.kind == populations_NothingOrProblem_ok, "the revision is taken");
}

static bool is_balanced(populations_Account account) {
  return account.closing
    == account.opening + account.births + account.arrivals - account.deaths - account.departures;
}

static int64_t unmatched(populations_Tally tally) {
  return tally.waiting_at_closing - tally.waiting_at_opening + tally.returned_early + tally.moved_on
    + tally.died + tally.already_resident + tally.other_origin;
}

static void check_rounded_year(const populations_Projection *projection, int64_t unit) {
  populations_YearOrProblem year = populations_Projection_rounded_year(projection, unit);
  expect(year.kind == populations_YearOrProblem_ok && year.ok.regions.size == REGIONS, "the year is rounded");

  int64_t net_moves = 0;
  for (size_t at = 0; at < REGIONS; at++) {
    populations_RegionAccounts accounts = year.ok.regions.data[at];
    expect(is_balanced(accounts.actual) && is_balanced(accounts.recorded), "the rounded accounts balance");
    net_moves += accounts.actual.arrivals - accounts.actual.departures;
  }
  expect(net_moves == 0, "rounded moves don't change the total");

  for (size_t at = 0; at < year.ok.gaps.size; at++) {
    populations_Gap gap = year.ok.gaps.data[at];
    expect(gap.departures.counted - gap.arrivals.counted
      == unmatched(gap.departures) - unmatched(gap.arrivals), "the rounded reasons add up to the gap");
  }
  populations_drop_Year(&year.ok);
}

static void check_year(const populations_Projection *projection) {
  populations_Year year = populations_Projection_year(projection);
  int64_t actual = 0, recorded = 0, net_moves = 0;
  for (size_t at = 0; at < year.regions.size; at++) {
    populations_RegionAccounts accounts = year.regions.data[at];
    expect(is_balanced(accounts.actual) && is_balanced(accounts.recorded), "the accounts balance");
    actual += accounts.actual.closing;
    recorded += accounts.recorded.closing;
    net_moves += accounts.actual.arrivals - accounts.actual.departures;
  }
  expect(net_moves == 0, "moves don't change the total");

  expect(year.gaps.size == COUNTRIES * (COUNTRIES - 1), "every pair of countries has a row");
  for (size_t at = 0; at < year.gaps.size; at++) {
    populations_Gap gap = year.gaps.data[at];
    expect(gap.departures.counted - gap.arrivals.counted
      == unmatched(gap.departures) - unmatched(gap.arrivals), "the reasons add up to the gap");
  }

  printf("Year %lld: %lld people, %lld recorded\n",
    (long long)year.number, (long long)actual, (long long)recorded);

  populations_PopulationList rows = populations_Projection_populations(projection);
  for (size_t at = 0; at < rows.size; at++) {
    actual -= rows.data[at].actual;
    recorded -= rows.data[at].recorded;
  }
  expect(actual == 0 && recorded == 0, "the closing populations match the tables by age");

  populations_drop_PopulationList(&rows);
  populations_drop_Year(&year);
}

int main(int argc, char **argv) {
  int years = argc >= 2 ? atoi(argv[1]) : 0;
  expect(years > 0, "the number of years is given");

  populations_Projection projection = start();
  for (int month = 1; month <= 12 * years; month++) {
    if (argc > 2) revise(&projection, month);
    populations_NothingOrProblem step = populations_Projection_advance_month(&projection);
    expect(step.kind == populations_NothingOrProblem_ok, "the month runs");
    if (month % 12 == 0) check_year(&projection);
    for (int64_t unit = 10; unit <= 1000000; unit *= 10) check_rounded_year(&projection, unit);
  }
  populations_drop_Projection(&projection);
}
