// Searches for the lowest ceiling where there are limits.
//
// Each limit is one more way to look up its table, so there are too many choices to try in turn.
// But if one of several groups has to be covered, then the weights that count toward any of them
// add up to at least 1. Such a condition is called a cut. Cuts nearly always lead to the best
// weights by themselves, so this only branches on a choice whose cut is met already.
part of covers

fn Search.cheapest_by_cuts(self) -> Fractions {
  var best: Fractions? = none
  @cut_and_branch(Tableau(@tables.size, []), [], edit best)
  best else panic("covering every key is always a choice")
}

// Improves `best` with the covers that meet the tableau's conditions. Those that include a group in
// `tried` have been seen already.
fn Search.cut_and_branch(
  self,
  take tableau: Tableau,
  take tried: List<GroupId>,
  edit best: Fractions?,
) {
  sizes = @tables.map(each => each.rows)
  loop {
    weights = tableau.solve(sizes)
    if best is some(rival) and not simplex.is_cheaper(sizes, weights, rival) { return }

    // The groups with the least weight on them are the likeliest to make a cut that isn't met.
    order = @group_ids().sorted_by(id => -weights.total(@groups[id].holders))
    all_choices = @next_choices(@covered_by(weights), order) else {
      best = weights
      return
    }

    choices = all_choices.filter(id => not tried.has(id))
    if choices.is_empty() { return }
    cut = List.filled_by(@tables.size, at => choices.any(id => @groups[id].holders[at]))
    if not weights.add_up(cut) {
      tableau.add_column(cut)
      continue
    }

    for id in choices {
      var narrower = tableau
      narrower.add_column(@groups[id].holders)
      @cut_and_branch(narrower, copy tried, edit best)
      tried.push(id)
    }

    return
  }
}

fn Search.covered_by(self, weights: Fractions) -> List<GroupId> {
  @group_ids().filter(id => weights.add_up(@groups[id].holders))
}

// The ceiling for weights on the tables and then their limits. The limits whose weight is 0 are
// left out, so that no reason can rely on one. If the tables' weights cover such a limit's place,
// they cover its table's key too.
fn ceiling_with_limits(tables: [Table], offered: [Place], weights: Fractions) -> Ceiling {
  claim result.tables == tables

  var used = List<Place>(), numerators = copy weights.numerators[..tables.size]
  for at, numerator in weights.numerators[tables.size..] {
    if numerator == 0 { continue }
    used.push(offered[at])
    numerators.push(numerator)
  }

  kept = Fractions { ..weights, numerators }
  factors = places.factors_of(tables, used)
  search = Search(factors)
  cover = search.cover_for(kept, search.needed_among(search.covered_by(kept)))
  Ceiling.checked(copy tables, cover, used) else panic("the search's weights aren't a cover")
}

// Leaves to the keys each group that the others determine, starting with those that have the most
// holders.
fn Search.needed_among(self, covered: [GroupId]) -> List<GroupId> {
  var needed = copy covered
  for id in covered.sorted_by(id => -@groups[id].holders.count(holds => holds)) {
    rest = needed.filter(other => other != id)
    if @is_complete(closure_of(@tables, @column_count, @columns_in(rest))) { needed = rest }
  }

  needed
}
