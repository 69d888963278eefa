// Runs the demo's scenario twice. One run is asked for rounded figures after each month, which
// mustn't change any table. A third run checks 25 years of rounded births.
#include "demo_runs.h"

static void expect_rounds_to(const populations_Projection *projection, int64_t unit, populations_Year expected) {
  populations_Year year = rounded_year(projection, unit);
  expect_same_year(year, expected);
  populations_drop_Year(&year);
  populations_drop_Year(&expected);
}

static void expect_a_bad_unit_is_refused(const populations_Projection *projection) {
  populations_YearOrProblem outcome = populations_Projection_rounded_year(projection, -100);
  EXPECT(outcome.kind == populations_YearOrProblem_failed);
  EXPECT(outcome.failed.kind == populations_Problem_bad_unit && outcome.failed.bad_unit == -100);
}

static void expect_births_agree(void) {
  populations_Projection projection = start(&demo);
  for (int year = 1; year <= 25; year++) {
    advance(&projection, 12);
    for (int64_t unit = 100; unit <= 1000; unit *= 10) {
      populations_Year figures = rounded_year(&projection, unit);
      for (size_t at = 0; at < figures.regions.size; at++) {
        populations_RegionAccounts region = figures.regions.data[at];
        EXPECT(region.actual.births == region.recorded.births);
      }
      populations_drop_Year(&figures);
    }
  }
  populations_drop_Projection(&projection);
}

int main(void) {
  expect_births_agree();

  populations_Projection runs[] = {start(&demo), start(&demo)};
  for (int month = 1; month <= 36; month++) {
    for (int at = 0; at < 2; at++) advance(&runs[at], 1);
    expect_rounds_to(&runs[1], 1, populations_Projection_year(&runs[0]));
    expect_rounds_to(&runs[1], 100, rounded_year(&runs[1], 100));
    expect_a_bad_unit_is_refused(&runs[1]);
    expect_runs_agree(runs);
  }

  for (int at = 0; at < 2; at++) populations_drop_Projection(&runs[at]);
}
