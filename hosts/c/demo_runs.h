// For tests that run the demo's scenario twice, and compare the tables.
#include <string.h>
#include "testing.h"

// The scenario has to stay in batch.c, which users copy as one file. So the tests include all of
// that, and rename its main to make way for their own.
#define main unused_demo_main
#include "batch.c"
#undef main

// The tables' rows are all int64_t, so they have no padding.
#define ARE_SAME(a, b) \
  ((a).size == (b).size && ((a).size == 0 || memcmp((a).data, (b).data, (a).size * sizeof *(a).data) == 0))

static const populations_Scenario demo = {
  .age_groups = LIST(age_groups), .countries = LIST(countries),
  .regions = LIST(regions), .routes = LIST(routes),
};

static void expect_same_year(populations_Year one, populations_Year other) {
  EXPECT(one.number == other.number && one.months == other.months);
  EXPECT(ARE_SAME(one.regions, other.regions));
  EXPECT(ARE_SAME(one.gaps, other.gaps));
}

static void expect_same_tables(const populations_Projection runs[2]) {
  populations_PopulationList rows[2];
  populations_NewcomersList newcomers[2];
  populations_Year years[2];
  for (int at = 0; at < 2; at++) {
    rows[at] = populations_Projection_populations(&runs[at]);
    newcomers[at] = populations_Projection_newcomers(&runs[at]);
    years[at] = populations_Projection_year(&runs[at]);
  }

  EXPECT(ARE_SAME(rows[0], rows[1]));
  EXPECT(ARE_SAME(newcomers[0], newcomers[1]));
  expect_same_year(years[0], years[1]);

  for (int at = 0; at < 2; at++) {
    populations_drop_PopulationList(&rows[at]);
    populations_drop_NewcomersList(&newcomers[at]);
    populations_drop_Year(&years[at]);
  }
}
