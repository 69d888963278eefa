// Runs the demo's scenario twice. One run has everything revised and put back before each month,
// which mustn't change any table.
#include <string.h>

#define main run_demo
#include "batch.c"
#undef main

#define COUNT(array) (sizeof(array) / sizeof *(array))

// The tables' rows are all int64_t, so they have no padding.
#define ARE_SAME(a, b) \
  ((a).size == (b).size && ((a).size == 0 || memcmp((a).data, (b).data, (a).size * sizeof *(a).data) == 0))

static void expect(bool is_true, const char *what) {
  if (is_true) return;
  fprintf(stderr, "FAILED: %s\n", what);
  exit(1);
}

static populations_Projection start(void) {
  populations_ProjectionOrProblem made = populations_Projection_new(&(populations_Scenario){
    .age_groups = LIST(age_groups), .countries = LIST(countries),
    .regions = LIST(regions), .routes = LIST(routes),
  });
  if (made.kind == populations_ProjectionOrProblem_failed) stop(&made.failed);
  return made.ok;
}

static void check(populations_NothingOrProblem outcome) {
  if (outcome.kind == populations_NothingOrProblem_failed) stop(&outcome.failed);
}

// Gives every item, either wiped or as the demo has it.
static void revise_everything(populations_Projection *projection, bool is_wiped) {
  populations_IntList zeros = INTS(0, 0, 0, 0), empty = {0};
  populations_RegionRates born[COUNT(regions)], dying[COUNT(regions)];
  for (size_t at = 0; at < COUNT(regions); at++) {
    born[at] = (populations_RegionRates){at, is_wiped ? zeros : regions[at].birth_rates};
    dying[at] = (populations_RegionRates){at, is_wiped ? zeros : regions[at].death_rates};
  }

  populations_RouteRates moves[COUNT(routes)], returns[COUNT(routes)];
  for (size_t at = 0; at < COUNT(routes); at++) {
    moves[at] = (populations_RouteRates){at, is_wiped ? zeros : routes[at].move_rates};
    returns[at] = (populations_RouteRates){at, is_wiped ? empty : routes[at].return_rates};
  }

  populations_CountryThreshold thresholds[COUNT(countries)];
  for (size_t at = 0; at < COUNT(countries); at++) {
    thresholds[at] = (populations_CountryThreshold){at, is_wiped ? 1 : countries[at].threshold};
  }

  check(populations_Projection_revise(projection, &(populations_Revision){
    .birth_rates = LIST(born), .death_rates = LIST(dying), .move_rates = LIST(moves),
    .return_rates = LIST(returns), .thresholds = LIST(thresholds),
  }));
}

static void expect_same_tables(const populations_Projection runs[2]) {
  populations_PopulationList rows[2];
  populations_NewcomersList newcomers[2];
  populations_Year years[2];
  for (int at = 0; at < 2; at++) {
    rows[at] = populations_Projection_populations(&runs[at]);
    newcomers[at] = populations_Projection_newcomers(&runs[at]);
    years[at] = populations_Projection_year(&runs[at]);
  }

  expect(ARE_SAME(rows[0], rows[1]), "the populations are the same");
  expect(ARE_SAME(newcomers[0], newcomers[1]), "the newcomers are the same");
  expect(years[0].number == years[1].number && years[0].months == years[1].months, "the date is the same");
  expect(ARE_SAME(years[0].regions, years[1].regions), "the accounts are the same");
  expect(ARE_SAME(years[0].gaps, years[1].gaps), "the gaps are the same");

  for (int at = 0; at < 2; at++) {
    populations_drop_PopulationList(&rows[at]);
    populations_drop_NewcomersList(&newcomers[at]);
    populations_drop_Year(&years[at]);
  }
}

int main(void) {
  populations_Projection runs[] = {start(), start()};
  for (int month = 1; month <= 36; month++) {
    revise_everything(&runs[1], true);
    expect_same_tables(runs);
    revise_everything(&runs[1], false);
    for (int at = 0; at < 2; at++) check(populations_Projection_advance_month(&runs[at]));
    expect_same_tables(runs);
  }

  for (int at = 0; at < 2; at++) populations_drop_Projection(&runs[at]);
}
