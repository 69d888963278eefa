// Whom a month takes from each group, for the tests that follow a run from the outside.

import ./groups { Group }
import ./populations { Projection }
import ./rates { Move }
import ./residence { Rules }

// A group as the month began, and the parts of it that died or left.
pub data Fate { group: Group, deaths: Size, moves: List<Move> }

// The births to people of one age group and month of a stay.
pub data Parents { region: Size, age_group: Size, month: Size, babies: Size }

// `babies` is by region, and `rules` are those that the groups' records are for.
pub data Draws { babies: List<Size>, parents: List<Parents>, fates: List<Fate>, rules: Rules }

// Runs a month, and returns whom it took. Its steps are first taken on a copy, to see that.
pub fn watch_month(edit projection: Projection) -> Draws {
  var steps = copy projection.state
  if steps.months % 12 == 0 {
    steps.start_year()
    steps.rejoin_rules()
  }

  steps.adopt_thresholds(projection.thresholds)

  groups = steps.groups
  pools = steps.rates.pooled(steps.groups)
  var parents = List<Parents>(), births = copy steps.rates.births, drawn = copy pools
  for region, edit own in drawn {
    births[region].draw(edit own)
    for each in own.portions {
      (age_group, month) = (each.age_group, each.month)
      parents.push(Parents { region, age_group, month, babies: each.share.parts })
    }
  }

  babies = steps.draw_births(pools)
  steps.remove_dead(pools)
  var rates = copy steps.rates, plan = rates.plan_moves(steps.groups), fates = List<Fate>()
  for at, survivors in steps.groups {
    deaths = groups[at].people - survivors.people
    fates.push(Fate { group: groups[at], deaths, moves: plan.draw(survivors, rates) })
  }

  // What was seen has to be what happens.
  expect babies == drawn.map(own => own.portions.sum(each => each.share.parts))
  steps.move_people()
  expect steps.groups[fates.size..].map(group => (group.region, group.people)).sorted()
    == fates.flat_map(fate => fate.moves.map(move => (move.to, move.people))).sorted()

  steps.add_babies(babies)
  projection.advance_month()
  expect projection.state.books.actual.accounts == steps.books.actual.accounts
  Draws { babies, parents, fates, rules: steps.rules }
}
