// Lemmas for privacy.stet. If two stores have the same rows for a voyage, then whatever else is in
// them, walking or counting that voyage's rows gives the same answer.
part of privacy

proof fn same_walk<V: Copy + Owned, By: Indexes<(Text, Int), V>>(
  a: Table<(Text, Int), V, InMemory, By>,
  b: Table<(Text, Int), V, InMemory, By>,
  id: Text,
) {
  require agree_under(a, b, id)
  claim if a.all().under(id).to_list() returns xs and b.all().under(id).to_list() returns ys {
    identical(xs, ys)
  }

  if a.all().under(id).to_list() returns xs and b.all().under(id).to_list() returns ys {
    same_members_sorted(xs, ys, (x, y) => x.0.1 < y.0.1)
  }
}

// This is ordinary code, since a lemma would have to show that `keys_in` returns.
fn same_count<K: SavedKey + Ordered, V: Copy + Owned>(
  a: Table<(Text, K), V>,
  b: Table<(Text, K), V>,
  id: Text,
) {
  proved require agree_under(a, b, id)
  claim a.count_in(:under(id)) == b.count_in(:under(id))

  (xs, ys) = (a.keys_in(:under(id)), b.keys_in(:under(id)))
  proof same_members_sorted(xs, ys, (x, y) => x.1 < y.1)
}

fn same_counts(a: State, b: State, id: Text) {
  proved require agree_on(a, b, id)
  claim a.weather.count_under(id) == b.weather.count_under(id)
  claim a.reports.count_under(id) == b.reports.count_under(id)
  claim a.runs.count_under(id) == b.runs.count_under(id)

  same_count(a.weather, b.weather, id)
  same_count(a.reports, b.reports, id)
  same_count(a.runs, b.runs, id)
}

proof fn same_figures(a: State, b: State, pass: Pass) {
  require agree_on(a, b, pass.id)
  claim if pass.figures(a) returns x and pass.figures(b) returns y { identical(x, y) }

  if pass.figures(a) returns x and pass.figures(b) returns y {
    same_members_sorted(x.days, y.days, (earlier, later) => earlier.date < later.date)
    same_members_sorted(x.revisions, y.revisions, (earlier, later) => earlier.date < later.date)
  }
}

spec fn are_listed_alike(a: State, b: State, pass: Pass) -> Bool {
  if voyages.listed(a, pass) returns x and voyages.listed(b, pass) returns y { identical(x, y) }
}

fn same_listing(a: State, b: State, pass: Pass) {
  proved require agree_on(a, b, pass.id) and identical(a.names, b.names)
  claim are_listed_alike(a, b, pass)

  same_counts(a, b, pass.id)
  proof same_figures(a, b, pass)
  (x, y) = (voyages.listed(a, pass), voyages.listed(b, pass))
  prove x.has_message == y.has_message
  prove identical(x, y)
}

spec fn have_same_line(a: State, b: State, shown: Pass, ship: Str, pass: Pass) -> Bool {
  if other_voyages.line_for(a, shown, ship, pass) returns x
      and other_voyages.line_for(b, shown, ship, pass) returns y {
    identical(x, y)
  }
}

fn same_lines(a: State, b: State, shown: Pass, passes: [Pass]) {
  proved require agree_on(a, b, shown.id) and every pass in passes { agree_on(a, b, pass.id) }
  claim if other_voyages.all_lines(a, shown, passes) returns xs
      and other_voyages.all_lines(b, shown, passes) returns ys {
    identical(xs, ys)
  }

  (ship, other_ship) = (other_voyages.ship_key(a, shown), other_voyages.ship_key(b, shown))
  prove every pass in passes { have_same_line(a, b, shown, ship, pass) } by {
    same_figures(a, b, pass)
  }

  lines = passes.map(pass => other_voyages.line_for(a, shown, ship, pass))
  other_lines = passes.map(pass => other_voyages.line_for(b, shown, other_ship, pass))
  prove every i in 0..passes.size { identical(lines[i], other_lines[i]) }
}
