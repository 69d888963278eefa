// A small batch job. It projects three invented countries for two years, and prints the tables.
#include <inttypes.h>
#include <stdio.h>
#include <stdlib.h>
#include "populations.h"

enum { YEARS = 2 };

// A list that the library reads in place. A capacity of 0 says that the memory is ours.
#define LIST(array) {array, sizeof(array) / sizeof *(array), 0}
#define INTS(...) LIST(((int64_t[]){__VA_ARGS__}))

// A monthly rate, in thousandths.
#define PER_1000(n) ((int64_t)((n) * (populations_rate_scale / 1000.0) + 0.5))

enum { ALDA, BOREA, CIRRA };
static const char *country_names[] = {"Alda", "Borea", "Cirra"};
static populations_Country countries[] = {
  [ALDA] = {.threshold = 12},
  [BOREA] = {.threshold = 3},
  [CIRRA] = {.threshold = 6},
};

static const char *age_names[] = {"0-19", "20-44", "45-64", "65+"};
static int64_t age_groups[] = {0, 20 * 12, 45 * 12, 65 * 12};
static int64_t births[] = {0, PER_1000(2.6), 0, 0};
static int64_t deaths[] = {PER_1000(0.03), PER_1000(0.08), PER_1000(0.5), PER_1000(4)};

enum { ALDA_COAST, ALDA_HILLS, BOREA_ALL, CIRRA_ALL };
static const char *region_names[] = {"Alda Coast", "Alda Hills", "Borea", "Cirra"};

#define REGION(in, ...) \
  {.country = in, .people = INTS(__VA_ARGS__), .birth_rates = LIST(births), .death_rates = LIST(deaths)}

static populations_Region regions[] = {
  [ALDA_COAST] = REGION(ALDA, 210000, 330000, 270000, 190000),
  [ALDA_HILLS] = REGION(ALDA, 80000, 110000, 120000, 90000),
  [BOREA_ALL] = REGION(BOREA, 450000, 700000, 520000, 330000),
  [CIRRA_ALL] = REGION(CIRRA, 130000, 190000, 160000, 120000),
};

// Seasonal workers mostly go back after four or five months. A few of the others do each month.
static int64_t seasonal[] = {0, 0, PER_1000(50), PER_1000(300), PER_1000(300), PER_1000(50)};
static int64_t steady[] = {PER_1000(20), PER_1000(20), PER_1000(20), PER_1000(20), PER_1000(20)};

// Young adults move at the given rate, and the other age groups less.
#define ROUTE(origin, destination, rate, returns) { \
  .from = origin, .to = destination, .return_rates = LIST(returns), \
  .move_rates = INTS(PER_1000(rate / 4), PER_1000(rate), PER_1000(rate / 3), PER_1000(rate / 10)), \
}

static populations_Route routes[] = {
  ROUTE(ALDA_HILLS, ALDA_COAST, 2.0, steady),
  ROUTE(ALDA_HILLS, BOREA_ALL, 4.0, seasonal),
  ROUTE(ALDA_COAST, BOREA_ALL, 1.0, steady),
  ROUTE(BOREA_ALL, ALDA_COAST, 0.3, steady),
  ROUTE(BOREA_ALL, CIRRA_ALL, 0.8, steady),
  ROUTE(CIRRA_ALL, BOREA_ALL, 1.5, seasonal),
};

static void stop(const populations_Problem *problem) {
  populations_Text message = populations_Problem_message(problem);
  fprintf(stderr, "batch: %.*s\n", (int)message.size, message.data);
  populations_drop_Text(&message);
  exit(1);
}

static void print_account(const char *region, const char *kind, populations_Account account) {
  printf("%-11s%-9s%9" PRId64 "%8" PRId64 "%8" PRId64 "%10" PRId64 "%12" PRId64 "%9" PRId64 "\n",
    region, kind, account.opening, account.births, account.deaths, account.arrivals,
    account.departures, account.closing);
}

static void print_reason(const char *reason, int64_t in_departures, int64_t in_arrivals) {
  int64_t difference = in_departures - in_arrivals;
  if (difference != 0) printf("  %+6" PRId64 "  %s\n", difference, reason);
}

static void print_gap(populations_Gap gap) {
  populations_Tally out = gap.departures, in = gap.arrivals;
  printf("\n%s to %s: %" PRId64 " moves, %" PRId64 " departures, %" PRId64 " arrivals, gap %+" PRId64 "\n",
    country_names[gap.from], country_names[gap.to], gap.moves, out.counted, in.counted,
    out.counted - in.counted);

  print_reason("counted by one country before this year", -out.waiting_at_opening, -in.waiting_at_opening);
  print_reason("not yet at the longer threshold", out.waiting_at_closing, in.waiting_at_closing);
  print_reason("returned early", out.returned_early, in.returned_early);
  print_reason("moved on to a third country", out.moved_on, in.moved_on);
  print_reason("died", out.died, in.died);
  print_reason("already living there, by one threshold", out.already_resident, in.already_resident);
  print_reason("from a third country, by one threshold", out.other_origin, in.other_origin);
}

static void print_year(const populations_Projection *projection) {
  populations_Year year = populations_Projection_year(projection);
  printf("Year %-15" PRId64 "  opening  births  deaths  arrivals  departures  closing\n", year.number);
  for (size_t at = 0; at < year.regions.size; at++) {
    print_account(region_names[at], "actual", year.regions.data[at].actual);
    print_account("", "recorded", year.regions.data[at].recorded);
  }

  for (size_t at = 0; at < year.gaps.size; at++) print_gap(year.gaps.data[at]);
  printf("\n");
  populations_drop_Year(&year);
}

static void print_populations(const populations_Projection *projection) {
  populations_PopulationList rows = populations_Projection_populations(projection);
  printf("At the end          actual  recorded\n");
  for (size_t at = 0; at < rows.size; at++) {
    populations_Population row = rows.data[at];
    printf("%-11s%-6s%9" PRId64 "%10" PRId64 "\n",
      region_names[row.region], age_names[row.age_group], row.actual, row.recorded);
  }
  populations_drop_PopulationList(&rows);
}

int main(void) {
  populations_Scenario scenario = {
    .age_groups = LIST(age_groups),
    .countries = LIST(countries),
    .regions = LIST(regions),
    .routes = LIST(routes),
  };

  populations_ProjectionOrProblem made = populations_Projection_new(&scenario);
  if (made.kind == populations_ProjectionOrProblem_failed) stop(&made.failed);
  populations_Projection *projection = &made.ok;

  for (int month = 1; month <= 12 * YEARS; month++) {
    populations_NothingOrProblem step = populations_Projection_advance_month(projection);
    if (step.kind == populations_NothingOrProblem_failed) stop(&step.failed);
    if (month % 12 == 0) print_year(projection);
  }

  print_populations(projection);
  populations_drop_Projection(projection);
  return fflush(stdout) == 0 && !ferror(stdout) ? 0 : 1;
}
