// Runs the demo's scenario twice. One run has everything revised and put back before each month,
// which mustn't change any table.
#include "demo_runs.h"

// Gives every item, either wiped or as the demo has it.
static void revise_everything(populations_Projection *projection, bool is_wiped) {
  populations_IntList zeros = INTS(0, 0, 0, 0), empty = {0};
  populations_RegionRates born[COUNT(regions)], dying[COUNT(regions)];
  for (size_t at = 0; at < COUNT(regions); at++) {
    born[at] = (populations_RegionRates){at, is_wiped ? zeros : regions[at].birth_rates};
    dying[at] = (populations_RegionRates){at, is_wiped ? zeros : regions[at].death_rates};
  }

  populations_RouteRates moves[COUNT(routes)], returns[COUNT(routes)];
  for (size_t at = 0; at < COUNT(routes); at++) {
    moves[at] = (populations_RouteRates){at, is_wiped ? zeros : routes[at].move_rates};
    returns[at] = (populations_RouteRates){at, is_wiped ? empty : routes[at].return_rates};
  }

  populations_CountryThreshold thresholds[COUNT(countries)];
  for (size_t at = 0; at < COUNT(countries); at++) {
    thresholds[at] = (populations_CountryThreshold){at, is_wiped ? 1 : countries[at].threshold};
  }

  revise(projection, &(populations_Revision){
    .birth_rates = LIST(born), .death_rates = LIST(dying), .move_rates = LIST(moves),
    .return_rates = LIST(returns), .thresholds = LIST(thresholds),
  });
}

int main(void) {
  populations_Projection runs[] = {start(&demo), start(&demo)};
  for (int month = 1; month <= 36; month++) {
    revise_everything(&runs[1], true);
    expect_runs_agree(runs);
    revise_everything(&runs[1], false);
    for (int at = 0; at < 2; at++) advance(&runs[at], 1);
    expect_runs_agree(runs);
  }

  for (int at = 0; at < 2; at++) populations_drop_Projection(&runs[at]);
}
