// Runs the demo's scenario twice. One run has an empty region at the end of its list, which mustn't
// change any other row of any table.
#include "demo_runs.h"

int main(void) {
  populations_Region longer[COUNT(regions) + 1];
  memcpy(longer, regions, sizeof regions);
  populations_IntList zeros = INTS(0, 0, 0, 0);
  longer[COUNT(regions)] =
    (populations_Region){.country = CIRRA, .people = zeros, .birth_rates = zeros, .death_rates = zeros};

  populations_Scenario scenario = demo;
  scenario.regions = (populations_RegionList)LIST(longer);

  populations_Projection runs[] = {start(&demo), start(&scenario)};
  for (int month = 1; month <= 24; month++) {
    for (int at = 0; at < 2; at++) advance(&runs[at], 1);
    Tables plain = read_tables(&runs[0]), added = read_tables(&runs[1]);

    Tables other_rows = added;
    other_rows.populations.size -= COUNT(age_groups);
    other_rows.year.regions.size -= 1;
    expect_same_tables(plain, other_rows);

    drop_tables(&plain);
    drop_tables(&added);
  }

  for (int at = 0; at < 2; at++) populations_drop_Projection(&runs[at]);
}
