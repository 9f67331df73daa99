// The rules that every change to the village has to follow. Each is a function of the village
// before and after, and is followed here by its helpers.
part of village

pub Village is saved_state.Stored {
  // This runs after every change, and nothing is saved if a rule is broken.
  fn rules(before: Village, after: Village, edit tx: saved_state.Tx) {
    actor = actor_of(tx)

    natures_last = keeps_natures(before, after)
    tx.guard_rule("a goat's name, age, charms and tastes never change", natures_last)

    owners_last = keeps_owners(before, after, actor)
    tx.guard_rule("a firm's goat stays its own, unless that firm sells it", owners_last)

    sales_count = remembers_sellers(before, after)
    tx.guard_rule("a goat counts as its firm's own in a fee, even once it's sold", sales_count)

    parish_stocks = only_parish_stocks(before, after, actor)
    tx.guard_rule(
      "only the parish brings in a goat, or withdraws one of the dealer's",
      parish_stocks,
    )

    owners_send = only_owners_send(before, after, actor)
    tx.guard_rule("only its owner sends a goat out, and only from home", owners_send)

    jobs_finish = Address.all.all(address => ends_only_when_done(before, after, address))
    tx.guard_rule("a job ends only when every goat that it names has left", jobs_finish)

    jobs_are_real = Address.all.all(address => is_posted_fairly(before, after, actor, address))
    tx.guard_rule("only the parish posts a job, which is true to the garden's goats", jobs_are_real)

    leave_fairly = Address.all.all(address => goats_leave_fairly(before, after, actor, address))
    tx.guard_rule("a goat leaves only behind its favorite, or at its owner's call", leave_fairly)

    home_in_time = Address.all.all(address => goats_near_home(before, after, address))
    tx.guard_rule("a goat that's sent out is home within 60 bells", home_in_time)

    firms_last = keeps_firms(before, after)
    tx.guard_rule("every firm starts alike, never closes, and keeps its key", firms_last)

    is_paid_right = are_accounts_right(before, after, actor)
    tx.guard_rule("a firm's coins and score change by just what's due", is_paid_right)

    hurdles_are_fair = are_hurdles_fair(before, after, actor)
    tx.guard_rule(
      "a hurdle is paid for, moves no goat, and lasts two bells at most",
      hurdles_are_fair,
    )

    news_is_limited = is_news_limited(before, after)
    tx.guard_rule("the news tells of 30 moves between bells, and of finished jobs", news_is_limited)

    // No change in the program can break one of them. Only the tests that do so on purpose skip
    // this.
    if not tx.skips_proof {
      proved require if before.is_valid() { after.is_valid() }
      proved require if before.is_valid() { natures_last }
      proved require if before.is_valid() { owners_last }
      proved require if before.is_valid() { sales_count }
      proved require if before.is_valid() { parish_stocks }
      proved require if before.is_valid() { owners_send }
      proved require if before.is_valid() { jobs_finish }
      proved require if before.is_valid() { jobs_are_real }
      proved require if before.is_valid() { leave_fairly }
      proved require if before.is_valid() { home_in_time }
      proved require if before.is_valid() { firms_last }
      proved require if before.is_valid() { is_paid_right }
      proved require if before.is_valid() { hurdles_are_fair }
      proved require if before.is_valid() { news_is_limited }
    }
  }
}

// Who a change is made for. The parish rings the bell and registers new firms.
pub fn actor_of(tx: saved_state.Tx) -> Owner {
  if FirmName.of(tx.user_id) is some(name) { :firm(name) } else { :parish }
}

// ## Goats and their owners

pub fn keeps_natures(before: Village, after: Village) -> Bool {
  after.goats.all_changes(before.goats, (_, was, now) => match (was, now) {
    (some(a), some(b)) =>
      a.id == b.id and a.name == b.name and a.charms == b.charms and a.tastes == b.tastes
    else => true
  })
}

// A goat changes hands only when the acting firm buys or sells it, and a new one is a firm's only
// if that firm is new too.
fn keeps_owners(before: Village, after: Village, actor: Owner) -> Bool {
  after.goats.all_changes(before.goats, (_, was, now) => match (was, now) {
    (some(a), some(b)) => a.owner == b.owner
      or (a.owner is :dealer and b.owner == actor)
      or is_sold_in_garden(a, b, actor)
    (some(a), none) => a.owner is not :firm(_) or (a.place is :home and a.owner == actor)
    (none, some(b)) => b.owner is not :firm(_) or is_starter(before, b)
    (none, none) => true
  })
}

// Whether the acting firm's own goat has become the farm's, and is still in the same garden.
fn is_sold_in_garden(was: Goat, now: Goat, actor: Owner) -> Bool {
  actor is :firm(_)
    and was.owner == actor
    and now.owner is :farm
    and was.place is :garden(_)
    and now.place == was.place
}

// Whether a new goat is one that a new firm finds in its yard.
fn is_starter(before: Village, goat: Goat) -> Bool {
  goat.place is :home and goat.owner is :firm(name) and not before.firms.has(name)
}

// Only a purchase changes whose own a goat counts as.
fn remembers_sellers(before: Village, after: Village) -> Bool {
  after.goats.all_changes(before.goats, (_, was, now) => match (was, now) {
    (some(a), some(b)) => a.owner is :dealer or a.counts_for() == b.counts_for()
    else => true
  })
}

// The rule on pay counts on this, as it takes any change in the dealer's stock for a purchase.
fn only_parish_stocks(before: Village, after: Village, actor: Owner) -> Bool {
  after.goats.all_changes(before.goats, (_, was, now) => match (was, now) {
    (none, some(_)) => actor is :parish
    (some(a), none) => a.owner is not :dealer or actor is :parish
    else => true
  })
}

fn only_owners_send(before: Village, after: Village, actor: Owner) -> Bool {
  after.goats.all_changes(before.goats, (_, was, now) => match (was, now) {
    (some(a), some(b)) if a.place != b.place and b.place is :garden(_) =>
      a.place is :home and a.owner == actor
    else => true
  })
}

// ## Jobs

pub fn ends_only_when_done(before: Village, after: Village, address: Address) -> Bool {
  job = ended_job(before, after, address) else return true
  job.named.all(named => not after.is_in_garden(named.id, address))
}

// Returns the garden's job if this change ends it, or replaces it with one for other goats.
fn ended_job(before: Village, after: Village, address: Address) -> Job? {
  :removal(job) = before.garden(address).phase else return none
  if after.garden(address).phase is :removal(now) and now.named == job.named { return none }
  job
}

// This is what keeps a job that has been paid for from coming back, and a firm from being paid for
// a goat that counts as its own.
fn is_posted_fairly(before: Village, after: Village, actor: Owner, address: Address) -> Bool {
  :removal(job) = after.garden(address).phase else return true
  if before.garden(address).phase is :removal(was) and was.named == job.named { return true }
  actor is :parish and job.named.all(named => after.has_as_named(named, address))
}

// ## Leaving a garden

// Either no goat leaves the garden, or just those do that come out when the acting firm calls.
pub fn goats_leave_fairly(before: Village, after: Village, actor: Owner, address: Address) -> Bool {
  // The three ways to pass.
  claim if before.has_sound_ids()
      and (every id: GoatId {
        if before.is_in_garden(id, address) { after.is_in_garden(id, address) }
      }) {
    result
  }

  claim if before.has_sound_ids()
      and actor is :parish
      and before.garden(address).is_out_of_time()
      and (every id: GoatId { not after.is_in_garden(id, address) }) {
    result
  }

  claim if actor is not :parish and before.has_sound_ids() {
    seen = before.herd_at(address)
    line = following.procession(seen, before.garden(address).behind_hurdle(), actor)
    if after.has_let_out(before, seen, line) { result }
  }

  // This spares most changes from reading the herd.
  if after.goats.all_old_rows(before.goats, goat => goat.place != :garden(address)) { return true }

  herd = before.herd_at(address)
  if herd.all(goat => after.is_in_garden(goat.id, address)) { return true }

  // The champion comes and goes within one change, so all that shows is a herd that has left.
  if actor is :parish {
    return before.garden(address).is_out_of_time()
      and herd.all(goat => not after.is_in_garden(goat.id, address))
  }

  leavers = following.procession(herd, before.garden(address).behind_hurdle(), actor)
  for at, goat in herd {
    if after.is_in_garden(goat.id, address) == leavers.has(at) { return false }
  }

  true
}

// Each bell takes at least one off the wait of a goat that stays, and nothing adds to it.
pub fn goats_near_home(before: Village, after: Village, address: Address) -> Bool {
  (was, now) = (before.garden(address), after.garden(address))
  bells = after.bells_rung - before.bells_rung
  if bells < 0 { return false }
  if bells == 0 and now == was { return true }

  before.herd_at(address).all(goat => {
    not after.is_in_garden(goat.id, address)
      or longest_wait(now, goat.id) <= longest_wait(was, goat.id) - bells
  })
}

// The most bells that a goat in this garden may have to wait, whatever the firms do. A job that
// doesn't name it may be finished just before its deadline, and the next then runs in full.
pub fn longest_wait(garden: Garden, id: GoatId) -> Int {
  claim if garden.has_sound_deadline() { 1 <= result <= 60 }

  match garden.phase {
    :blooming => 1 + 30
    :brambles(_) => max(5 - garden.hired, 0) + 1 + 30
    :removal(job) => job.bells_left + if job.named.any(named => named.id == id) { 0 } else { 30 }
  }
}

// ## Firms and their money

fn keeps_firms(before: Village, after: Village) -> Bool {
  after.firms.all_changes(before.firms, (_, was, now) => match (was, now) {
    (some(a), some(b)) => b.has_key_of(a)
    (none, some(b)) => b.coins == firms.starting_coins and b.fees == 0
    (_, none) => false
  })
}

fn are_accounts_right(before: Village, after: Village, actor: Owner) -> Bool {
  match actor {
    :firm(name) => is_firm_paid_right(before, after, name)
    else => are_wages_right(before, after)
  }
}

// The acting firm gets the fee for a job that it ends, pays for the dealer's goats that it takes
// and for its hurdle, and is paid for its own goats that go to the farm. No other firm's account
// changes.
//
// Trades aren't listed, but read from two totals over all the goats. A purchase lowers the total of
// `asking_price` by what it cost, and a sale lowers that of `farm_price` by what it fetched.
// Nothing else that a firm may do changes either.
pub fn is_firm_paid_right(before: Village, after: Village, name: FirmName) -> Bool {
  if not after.firms.all_changes(before.firms, (changed, _, _) => changed == name) { return false }

  fee = fees_due(before, after, name)
  spent = -after.goats.total_change(before.goats, asking_price)
  fetched = -after.goats.total_change(before.goats, farm_price)
  (was, now) = (before.firm(name), after.firm(name))
  for_hurdle = if has_taken_hurdle(before, after, :firm(name)) { 10 } else { 0 }
  now.fees - was.fees == fee and now.coins - was.coins == fee + fetched - spent - for_hurdle
}

fn fees_due(before: Village, after: Village, name: FirmName) -> Size {
  claim if (every address: Address { ended_job(before, after, address) is none }) { result == 0 }
  claim every address: Address {
    if ended_job(before, after, address) is some(job)
        and (every other: Address { other == address or ended_job(before, after, other) is none }) {
      result == job.fee(:firm(name), before.garden(address).roses)
    }
  }

  var total: Size = 0
  for address in Address.all {
    job = ended_job(before, after, address) else continue
    total += job.fee(:firm(name), before.garden(address).roses)
  }

  total
}

// What the dealer wants for the goat, which is 0 once it has been bought.
fn asking_price(goat: Goat) -> Int {
  if goat.owner is :dealer { goat.price() } else { 0 }
}

// What the farm may yet pay for the goat. It's 0 for the farm's own, so a sale counts at once even
// in a garden, and doesn't count again when the goat is led out. The parish's are never sold, and
// leave the same way. It isn't 0 for the dealer's, or buying one would look like a sale in reverse.
fn farm_price(goat: Goat) -> Int {
  if goat.owner is :parish | :farm { 0 } else { goat.resale_price() }
}

// The parish pays nothing but wages, so a job that ends at its deadline earns nobody a fee.
fn are_wages_right(before: Village, after: Village) -> Bool {
  workers = if after.bells_rung > before.bells_rung { before.workers() } else { [] }
  after.firms.all_changes(before.firms, (name, was, now) => match (was, now) {
    (some(a), some(b)) => b.fees == a.fees
      and b.coins - a.coins == gardens.wage * workers.count(goat => goat.owner == :firm(name))
    else => true
  })
}

// ## Hurdles

pub fn are_hurdles_fair(before: Village, after: Village, actor: Owner) -> Bool {
  if has_taken_hurdle(before, after, actor) { return is_hurdle_put_up(before, after) }
  Address.all.all(address => hurdle_runs_down(before, after, address))
}

// Whether the acting firm has used its hurdle for this bell. The rule on pay charges it for that.
fn has_taken_hurdle(before: Village, after: Village, actor: Owner) -> Bool {
  :firm(name) = actor else return false
  after.firm(name).last_hurdle == before.bells_rung
    and before.firm(name).last_hurdle != before.bells_rung
}

// One garden has a hurdle with two bells to go. No other garden has changed, and no goat.
fn is_hurdle_put_up(before: Village, after: Village) -> Bool {
  after.bells_rung == before.bells_rung
    and after.goats.all_changes(before.goats, (_, was, now) => was == now)
    and Address.all.any(address => {
      after.garden(address).hurdle()?.bells_left == 2
        and Address.all.all(
          other => other == address or after.garden(other) == before.garden(other)
        )
    })
}

// A hurdle was there before, has gained no goat, and has lost a bell for each that has rung.
fn hurdle_runs_down(before: Village, after: Village, address: Address) -> Bool {
  now = after.garden(address).hurdle() else return true
  was = before.garden(address).hurdle() else return false
  bells = after.bells_rung - before.bells_rung
  now.bells_left > 0
    and now.bells_left == was.bells_left - bells
    and now.behind.all(id => was.behind.has(id))
}

// ## News

// Between bells, each item of news counts toward the 30, apart from the two about a finished job.
// Only a bell lowers the count.
pub fn is_news_limited(before: Village, after: Village) -> Bool {
  if after.bells_rung > before.bells_rung { return true }

  items = after.news.latest - before.news.latest
  counted = after.news.told_moves.size - before.news.told_moves.size
  if Address.all.any(address => ended_job(before, after, address) is not none) {
    return counted == 0 and items <= 2
  }

  items == counted and (counted == 0 or (counted == 1 and after.news.told_moves.size <= 30))
}
