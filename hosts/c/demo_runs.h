// For tests that run the demo's scenario twice, and compare the tables.
#include <string.h>

#define main run_demo
#include "batch.c"
#undef main

#define COUNT(array) (sizeof(array) / sizeof *(array))

// The tables' rows are all int64_t, so they have no padding.
#define ARE_SAME(a, b) \
  ((a).size == (b).size && ((a).size == 0 || memcmp((a).data, (b).data, (a).size * sizeof *(a).data) == 0))

static void expect(bool is_true, const char *what) {
  if (is_true) return;
  fprintf(stderr, "FAILED: %s\n", what);
  exit(1);
}

static populations_Projection start(void) {
  populations_ProjectionOrProblem made = populations_Projection_new(&(populations_Scenario){
    .age_groups = LIST(age_groups), .countries = LIST(countries),
    .regions = LIST(regions), .routes = LIST(routes),
  });
  if (made.kind == populations_ProjectionOrProblem_failed) stop(&made.failed);
  return made.ok;
}

static void check(populations_NothingOrProblem outcome) {
  if (outcome.kind == populations_NothingOrProblem_failed) stop(&outcome.failed);
}

static void expect_same_year(populations_Year one, populations_Year other) {
  expect(one.number == other.number && one.months == other.months, "the date is the same");
  expect(ARE_SAME(one.regions, other.regions), "the accounts are the same");
  expect(ARE_SAME(one.gaps, other.gaps), "the gaps are the same");
}

static void expect_same_tables(const populations_Projection runs[2]) {
  populations_PopulationList rows[2];
  populations_NewcomersList newcomers[2];
  populations_Year years[2];
  for (int at = 0; at < 2; at++) {
    rows[at] = populations_Projection_populations(&runs[at]);
    newcomers[at] = populations_Projection_newcomers(&runs[at]);
    years[at] = populations_Projection_year(&runs[at]);
  }

  expect(ARE_SAME(rows[0], rows[1]), "the populations are the same");
  expect(ARE_SAME(newcomers[0], newcomers[1]), "the newcomers are the same");
  expect_same_year(years[0], years[1]);

  for (int at = 0; at < 2; at++) {
    populations_drop_PopulationList(&rows[at]);
    populations_drop_NewcomersList(&newcomers[at]);
    populations_drop_Year(&years[at]);
  }
}
