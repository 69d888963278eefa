// Checks that values and failures cross between C and the library intact.
#include <string.h>
#include "testing.h"

static void test_people_age(void) {
  int64_t ages[] = {0, 12}, people[] = {120, 7}, zeros[] = {0, 0};
  populations_Country countries[] = {{.threshold = 12}};
  populations_Region regions[] = {
    {.country = 0, .people = LIST(people), .birth_rates = LIST(zeros), .death_rates = LIST(zeros)},
  };
  populations_Scenario scenario = {
    .age_groups = LIST(ages), .countries = LIST(countries), .regions = LIST(regions),
  };
  populations_Projection projection = start(&scenario);

  people[0] = ages[1] = -1;  // The projection has its own copy.
  advance(&projection, 3);

  populations_PopulationList rows = populations_Projection_populations(&projection);
  EXPECT(rows.size == 2 && rows.data[0].actual == 90 && rows.data[1].actual == 37);
  populations_drop_PopulationList(&rows);
  populations_drop_Projection(&projection);
}

static void test_a_bad_number_is_a_failure(void) {
  int64_t ages[] = {0}, people[] = {-5}, zeros[] = {0};
  populations_Country countries[] = {{.threshold = 12}};
  populations_Region regions[] = {
    {.country = 0, .people = LIST(people), .birth_rates = LIST(zeros), .death_rates = LIST(zeros)},
  };
  populations_Scenario scenario = {
    .age_groups = LIST(ages), .countries = LIST(countries), .regions = LIST(regions),
  };

  populations_ProjectionOrProblem made = populations_Projection_new(&scenario);
  EXPECT(made.kind == populations_ProjectionOrProblem_failed);
  EXPECT(made.failed.kind == populations_Problem_negative_people);

  const char *expected = "region 0 has a negative number of people";
  populations_Text message = populations_Problem_message(&made.failed);
  EXPECT(message.size == strlen(expected) && memcmp(message.data, expected, message.size) == 0);
  populations_drop_Text(&message);
}

static void test_an_early_return(void) {
  const int64_t everyone = populations_rate_scale;
  int64_t ages[] = {0, 1}, zeros[] = {0, 0}, people[] = {10, 0};
  int64_t moves[] = {everyone, 0}, returns[] = {0, 0, 0, 0, everyone};
  populations_Country countries[] = {{.threshold = 12}, {.threshold = 3}};
  populations_Region regions[] = {
    {.country = 0, .people = LIST(people), .birth_rates = LIST(zeros), .death_rates = LIST(zeros)},
    {.country = 1, .people = LIST(zeros), .birth_rates = LIST(zeros), .death_rates = LIST(zeros)},
  };
  populations_Route routes[] = {
    {.from = 0, .to = 1, .move_rates = LIST(moves), .return_rates = LIST(returns)},
  };
  populations_Projection projection = start(&(populations_Scenario){
    LIST(ages), LIST(countries), LIST(regions), LIST(routes),
  });

  advance(&projection, 7);

  populations_NewcomersList newcomers = populations_Projection_newcomers(&projection);
  EXPECT(newcomers.size == 1 && newcomers.data[0].region == 0 && newcomers.data[0].origin == 1);
  EXPECT(newcomers.data[0].months_since_arrival == 2 && newcomers.data[0].people == 10);
  populations_drop_NewcomersList(&newcomers);

  populations_Year year = populations_Projection_year(&projection);
  EXPECT(year.regions.data[1].actual.closing == 0 && year.regions.data[1].recorded.closing == 10);
  EXPECT(year.gaps.size == 2 && year.gaps.data[0].departures.counted == 0);
  EXPECT(year.gaps.data[0].arrivals.counted == 10 && year.gaps.data[0].arrivals.returned_early == 10);
  populations_drop_Year(&year);
  populations_drop_Projection(&projection);
}

static void test_a_revision_is_copied_or_refused(void) {
  int64_t ages[] = {0}, people[] = {1000}, zeros[] = {0}, deaths[] = {populations_rate_scale / 2};
  populations_Country countries[] = {{.threshold = 12}};
  populations_Region regions[] = {
    {.country = 0, .people = LIST(people), .birth_rates = LIST(zeros), .death_rates = LIST(zeros)},
  };
  populations_Projection projection = start(&(populations_Scenario){
    .age_groups = LIST(ages), .countries = LIST(countries), .regions = LIST(regions),
  });

  populations_RegionRates changes[] = {{.region = 0, .rates = LIST(deaths)}};
  populations_Revision revision = {.death_rates = LIST(changes)};
  revise(&projection, &revision);

  deaths[0] = 0;
  populations_RouteRates missing[] = {{.route = INT64_MIN, .rates = LIST(zeros)}};
  revision.return_rates = (populations_RouteRatesList)LIST(missing);
  populations_NothingOrProblem refused = populations_Projection_revise(&projection, &revision);
  EXPECT(refused.kind == populations_NothingOrProblem_failed);
  EXPECT(refused.failed.kind == populations_Problem_no_such_route);
  EXPECT(refused.failed.no_such_route == INT64_MIN);

  advance(&projection, 1);
  populations_PopulationList rows = populations_Projection_populations(&projection);
  EXPECT(rows.size == 1 && rows.data[0].actual == 500);
  populations_drop_PopulationList(&rows);
  populations_drop_Projection(&projection);
}

int main(void) {
  test_people_age();
  test_an_early_return();
  test_a_bad_number_is_a_failure();
  test_a_revision_is_copied_or_refused();
}
