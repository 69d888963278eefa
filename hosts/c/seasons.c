// Revises a run as it goes. Workers leave Alda for Borea each summer, and after a year Alda shortens
// its threshold from 12 months to 3.
#include <inttypes.h>
#include <stdio.h>
#include <stdlib.h>
#include "populations.h"

#define LIST(array) {array, sizeof(array) / sizeof *(array), 0}
#define INTS(...) LIST(((int64_t[]){__VA_ARGS__}))

enum { ALDA, BOREA };
enum { ALDA_TO_BOREA, PERCENT = populations_rate_scale / 100 };

static void stop(const populations_Problem *problem) {
  populations_Text message = populations_Problem_message(problem);
  fprintf(stderr, "seasons: %.*s\n", (int)message.size, message.data);
  populations_drop_Text(&message);
  exit(1);
}

static void check(populations_NothingOrProblem outcome) {
  if (outcome.kind == populations_NothingOrProblem_failed) stop(&outcome.failed);
}

static void set_move_rate(populations_Projection *projection, int64_t rate) {
  populations_RouteRates moves[] = {{.route = ALDA_TO_BOREA, .rates = INTS(rate)}};
  check(populations_Projection_revise(projection, &(populations_Revision){.move_rates = LIST(moves)}));
}

static void set_threshold(populations_Projection *projection, int64_t country, int64_t months) {
  populations_CountryThreshold changes[] = {{.country = country, .threshold = months}};
  check(populations_Projection_revise(projection, &(populations_Revision){.thresholds = LIST(changes)}));
}

static void print_year(const populations_Projection *projection) {
  populations_Year year = populations_Projection_year(projection);
  populations_RegionAccounts alda = year.regions.data[ALDA], borea = year.regions.data[BOREA];
  printf("Year %" PRId64 ": %" PRId64 " leave Alda, which records %" PRId64 ". Borea records %" PRId64 ".\n",
    year.number, alda.actual.departures, alda.recorded.departures, borea.recorded.arrivals);
  populations_drop_Year(&year);
}

int main(void) {
  populations_Country countries[] = {[ALDA] = {.threshold = 12}, [BOREA] = {.threshold = 3}};
  populations_Region regions[] = {
    [ALDA] = {.country = ALDA, .people = INTS(100000), .birth_rates = INTS(0), .death_rates = INTS(0)},
    [BOREA] = {.country = BOREA, .people = INTS(0), .birth_rates = INTS(0), .death_rates = INTS(0)},
  };
  populations_Route routes[] = {
    [ALDA_TO_BOREA] = {
      .from = ALDA, .to = BOREA, .move_rates = INTS(0), .return_rates = INTS(0, 0, 0, 80 * PERCENT),
    },
  };

  populations_ProjectionOrProblem made = populations_Projection_new(&(populations_Scenario){
    .age_groups = INTS(0), .countries = LIST(countries), .regions = LIST(regions), .routes = LIST(routes),
  });
  if (made.kind == populations_ProjectionOrProblem_failed) stop(&made.failed);
  populations_Projection *projection = &made.ok;

  for (int year = 1; year <= 3; year++) {
    if (year == 2) set_threshold(projection, ALDA, 3);
    for (int month = 1; month <= 12; month++) {
      if (month == 6) set_move_rate(projection, PERCENT);
      if (month == 9) set_move_rate(projection, 0);
      check(populations_Projection_advance_month(projection));
    }
    print_year(projection);
  }

  populations_drop_Projection(projection);
  return fflush(stdout) == 0 && !ferror(stdout) ? 0 : 1;
}
