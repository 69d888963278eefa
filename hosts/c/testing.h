// What the C tests share. batch.c and seasons.c do without it, so that users can copy either alone.
#pragma once
#include <stdio.h>
#include <stdlib.h>
#include "populations.h"

#define COUNT(array) (sizeof(array) / sizeof *(array))
#define LIST(array) {array, sizeof(array) / sizeof *(array), 0}

// Ends the test if the condition is false, and says which it was.
#define EXPECT(condition) expect(condition, #condition, __FILE__, __LINE__)

static inline void expect(bool is_true, const char *condition, const char *file, int line) {
  if (is_true) return;
  fprintf(stderr, "%s:%d: FAILED: %s\n", file, line, condition);
  exit(1);
}

static inline void fail_with(const populations_Problem *problem) {
  populations_Text message = populations_Problem_message(problem);
  fprintf(stderr, "FAILED: %.*s\n", (int)message.size, message.data);
  exit(1);
}

// The rest make the library's calls, and end the test if one is refused.
static inline populations_Projection start(const populations_Scenario *scenario) {
  populations_ProjectionOrProblem made = populations_Projection_new(scenario);
  if (made.kind != populations_ProjectionOrProblem_ok) fail_with(&made.failed);
  return made.ok;
}

static inline void revise(populations_Projection *projection, const populations_Revision *revision) {
  populations_NothingOrProblem outcome = populations_Projection_revise(projection, revision);
  if (outcome.kind != populations_NothingOrProblem_ok) fail_with(&outcome.failed);
}

static inline void advance(populations_Projection *projection, int months) {
  for (int month = 0; month < months; month++) {
    populations_NothingOrProblem outcome = populations_Projection_advance_month(projection);
    if (outcome.kind != populations_NothingOrProblem_ok) fail_with(&outcome.failed);
  }
}

static inline populations_Year rounded_year(const populations_Projection *projection, int64_t unit) {
  populations_YearOrProblem outcome = populations_Projection_rounded_year(projection, unit);
  if (outcome.kind != populations_YearOrProblem_ok) fail_with(&outcome.failed);
  return outcome.ok;
}
