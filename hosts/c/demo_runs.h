// For tests that run the demo's scenario twice, and compare the tables.
#include <string.h>
#include "testing.h"

// The scenario has to stay in batch.c, which users copy as one file. So the tests include all of
// that, and rename its main to make way for their own.
#define main unused_demo_main
#include "batch.c"
#undef main

// The tables' rows are all int64_t, so they have no padding.
#define ARE_SAME(a, b) \
  ((a).size == (b).size && ((a).size == 0 || memcmp((a).data, (b).data, (a).size * sizeof *(a).data) == 0))

static const populations_Scenario demo = {
  .age_groups = LIST(age_groups), .countries = LIST(countries),
  .regions = LIST(regions), .routes = LIST(routes),
};

static inline void expect_same_year(populations_Year one, populations_Year other) {
  EXPECT(one.number == other.number && one.months == other.months);
  EXPECT(ARE_SAME(one.regions, other.regions));
  EXPECT(ARE_SAME(one.gaps, other.gaps));
}

typedef struct {
  populations_PopulationList populations;
  populations_NewcomersList newcomers;
  populations_Year year;
} Tables;

static inline Tables read_tables(const populations_Projection *projection) {
  return (Tables){
    .populations = populations_Projection_populations(projection),
    .newcomers = populations_Projection_newcomers(projection),
    .year = populations_Projection_year(projection),
  };
}

static inline void drop_tables(Tables *tables) {
  populations_drop_PopulationList(&tables->populations);
  populations_drop_NewcomersList(&tables->newcomers);
  populations_drop_Year(&tables->year);
}

static inline void expect_same_tables(Tables one, Tables other) {
  EXPECT(ARE_SAME(one.populations, other.populations));
  EXPECT(ARE_SAME(one.newcomers, other.newcomers));
  expect_same_year(one.year, other.year);
}

static inline void expect_runs_agree(const populations_Projection runs[2]) {
  Tables one = read_tables(&runs[0]), other = read_tables(&runs[1]);
  expect_same_tables(one, other);
  drop_tables(&one);
  drop_tables(&other);
}
