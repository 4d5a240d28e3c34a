// Does the same random work on the server and on the model, and compares what they show.
import json
import random { Rng }
import server/scenarios { Reply }
import ./decisions { NewGround, SetByAppeal }
import ./grounds { Ground }
import ./history { Reopened }
import ./model { Amounts, Model, ModelDecision, ModelRuling, Reliance }
import ./office { Appeal, Correction, Desk, decision_body }
import ./periods { Period, Rate }
import ./samples { ground, month, quoting, rate }

pub type Comparison {
  desks: List<Desk>,  // One for each case.
  rng: Rng,
  model: Model = Model {},
  versions_read: Map<Int, Int> = Map(),
  rulings_shown: List<Text> = [],
  pub readonly outcomes: Set<Text> = Set(),  // Each kind of ruling and of refusal that has come up.
}

// Starts with two cases, whose decisions' ids are mixed.
pub fn Comparison.new(seed: u64) -> Comparison {
  desk = Desk()
  var comparison = Comparison { desks: [desk, desk.with_new_case()], rng: random.new(seed) }
  while comparison.model.decisions.size < 8 { comparison.record() }
  comparison
}

pub fn Comparison.take_step(edit self) {
  match @rng.below(14) {
    0 => @record()
    1..=3 => @appeal()
    4..=5 => @correct()
    6..=7 => @confirm_all()
    else => @review()
  }

  for desk in @desks { @compare_queue(desk) }
  queued = @model.decisions.keys().filter(id => @model.is_queued(id))
  under_review = sorted_once(queued.map(id => @model.decisions[id].case_id))
  expect @desks[0].cases(under_review: true) == under_review
  expect @desks[0].cases(under_review: false)
    == @desks.map(desk => desk.case_id).filter(id => not under_review.has(id))
}

pub fn Comparison.compare_decisions(self) {
  for id, _ in @model.decisions { @compare_decision(id) }
}

pub fn Comparison.compare_old_rulings(self) {
  for at, shown in @rulings_shown {
    expect @desks[0].reviewer.get("/rulings/{at + 1}").body == shown
  }
}

// ## Choosing what to do

fn Comparison.ids(self, is_wanted: fn(ModelDecision) -> Bool) -> List<Int> {
  @model.decisions.keys().filter(id => is_wanted(@model.decisions[id]))
}

// Chooses from `usual` nine times in ten, so that most requests are accepted.
fn Comparison.choose(edit self, usual: [Int], others: [Int]) -> Int {
  choices = if usual.is_empty() or @rng.chance(0.1) { others } else { usual }
  choices[@rng.below(choices.size)]
}

// Its months may run over a gap in the award, or past its end.
fn Comparison.some_reliance(edit self, in_case: [Int]) -> Reliance {
  on = @choose(in_case, @model.decisions.keys())
  months = @model.decisions[on].kroner.keys()
  from = months[@rng.below(months.size)]
  var through = from
  while @rng.chance(if months.has(through + 1) { 0.8 } else { 0.05 }) { through += 1 }
  lags: List<Size> = [0, 0, 0, 1, 1, 2, 5, 12, 13]
  Reliance { on, from, through, lag: lags[@rng.below(lags.size)] }
}

// There are only three amounts, so a month often gets the one that it has, or one that it had.
fn Comparison.some_amounts(edit self, months: [Int]) -> Amounts {
  Map.of(months, number => (number, @rng.between(-1, 1)))
}

fn Comparison.new_amounts(edit self, id: Int, usual: [Int]) -> Amounts {
  months = @model.decisions[id].kroner.keys()
  outside = months.map(number => number + 1).filter(number => not months.has(number))
  others = if @rng.chance(0.5) { outside } else { months }
  @some_amounts(usual.filter(_ => @rng.chance(0.7)) + [@choose(usual, others)])
}

// The appeals that a review has to name, though now and then with too few, or with one more ruling.
fn Comparison.some_overrides(edit self, id: Int, amounts: Amounts) -> List<Int> {
  decision = @model.decisions[id]
  needed = decision.appeals_changed_by(amounts).keys()
  any_ruling = @rng.between(0, @model.ruling_count + 1)
  match @rng.below(10) {
    0..=1 => needed.filter(_ => @rng.chance(0.5))
    2 => [@choose(decision.set_by_appeal.values(), [any_ruling])] + needed
    else => needed
  }
}

// ## Doing it on both

// People go by the version that they last read, which now and then was some time ago.
fn Comparison.usually_read(edit self, id: Int) {
  if @rng.chance(0.8) {
    @versions_read[id] = @desks[0].version(id)
    @model.mark_as_read(id)
  }
}

fn Comparison.quote(edit self, relies: [Reliance]) -> List<NewGround> {
  for each in relies { @usually_read(each.on) }
  relies.map(each => quoting(@versions_read[each.on], as_ground(each)))
}

fn Comparison.record(edit self) {
  desk = @desks[@rng.below(@desks.size)]
  earlier = @ids(each => each.case_id == desk.case_id)
  relies = List.filled_by(min(earlier.size * 2, @rng.between(1, 3)), _ => @some_reliance(earlier))

  // The months around a new year, and nearly all of those that the grounds lead to.
  first = @rng.between(8, 14)
  linked = relies.flat_map(each => each.months().map(number => number + each.lag))
  months = List.filled_by(@rng.between(1, 5), n => first + n) + linked.filter(_ => @rng.chance(0.9))
  new = ModelDecision { case_id: desk.case_id, kroner: @some_amounts(months), relies }

  reply = desk.send_decision(decision_body(as_award(new.kroner), @quote(relies)))
  @model.check_new(new) catch refused { return @compare_refusal("decision", reply, refused.codes) }
  @model.decisions[reply.int_at("id")] = new
  @versions_read[reply.int_at("id")] = reply.int_at("version")
  @compare_decision(reply.int_at("id"))
}

fn Comparison.appeal(edit self) {
  relied_on = @model.decisions.values().flat_map(each => each.relies.map(reliance => reliance.on))
  id = @choose(relied_on, @model.decisions.keys())
  @usually_read(id)
  amounts = @new_amounts(id, @model.decisions[id].kroner.keys())
  reply = @desks[0].send_appeal(Appeal(id, @versions_read[id], as_award(amounts)))
  ruling = @model.overturn(id, amounts) catch refused {
    return @compare_refusal("appeal", reply, refused.codes)
  }

  @compare_ruling(reply, id, "overturned", ruling)
}

fn Comparison.review(edit self) {
  id = @choose(@ids(each => not each.reopened_by.is_empty()), @model.decisions.keys())
  @usually_read(id)
  reopened = @model.decisions[id].reopened_by.keys()
  amounts: Amounts = if @rng.chance(0.3) { Map() } else { @new_amounts(id, reopened) }
  outcome = if amounts.is_empty() { "confirmed" } else { "amended" }
  overrides = @some_overrides(id, amounts)
  reply = @desks[0].review(id, @versions_read[id], outcome, as_award(amounts), overrides)
  ruling = @model.review(id, amounts, overrides) catch refused {
    return @compare_refusal("review", reply, refused.codes)
  }

  @compare_ruling(reply, id, outcome, ruling)
}

// Sends most of a queue in any order, and now and then one more decision from anywhere.
fn Comparison.confirm_all(edit self) {
  desk = @desks[@rng.below(@desks.size)]
  queued = @model.in_order(desk.case_id).filter(id => @model.is_queued(id))
  var listed = queued.filter(_ => @rng.chance(0.7))
  if listed.is_empty() or @rng.chance(0.2) { listed.push(@choose([], @model.decisions.keys())) }
  @rng.shuffle(edit listed)
  for id in listed { @usually_read(id) }

  waiting = desk.queue().filter(entry => entry.status == :waiting).map(entry => entry.decision_id)
  reply = desk.send_confirmations(listed.map(id => (id, @versions_read[id])))
  rulings = @model.confirm_all(desk.case_id, listed) catch refused {
    return @compare_refusal("list", reply, refused.codes)
  }

  expect reply.status() == 201 and reply.int_at("items.size") == rulings.size
  for at, (id, ruling) in rulings {
    shown = desk.reviewer.get("/rulings/{@rulings_shown.size + 1}")
    expect reply.json_at("items.{at}") == shown.body
    @compare_shown_ruling(shown, id, "confirmed", ruling)
    @outcomes.add(if waiting.has(id) { "listed while waiting" } else { "listed while ready" })
  }

  if rulings.size < listed.size { @outcomes.add("listed while only at risk") }
}

// Keeps most of a decision's grounds, and adds some from anywhere in its case.
fn Comparison.correct(edit self) {
  id = @choose([], @model.decisions.keys())
  decision = @model.decisions[id]
  in_case = @ids(each => each.case_id == decision.case_id)
  drawn = List.filled_by(@rng.between(0, 8), _ => @some_reliance(in_case))
  fitting = drawn.filter(each => {
    each.months().all(number => decision.kroner.has(number + each.lag))
      and (each.on != id or @rng.chance(0.1))
  })

  added = if @rng.chance(0.15) { drawn } else { fitting }
  relies = added + decision.relies.filter(_ => @rng.chance(0.7))
  @usually_read(id)
  relied_on = @quote(relies)
  reply = @desks[0].send_correction(Correction(id, @versions_read[id], relied_on))
  ruling = @model.correct(id, relies) catch refused {
    return @compare_refusal("correction", reply, refused.codes)
  }

  @compare_ruling(reply, id, "corrected", ruling)
  if not ruling.reopened.is_empty() { @outcomes.add("corrected and reopened") }
  if relies.any(each => each.on > id) { @outcomes.add("corrected to a later ground") }
}

// ## Comparing

fn Comparison.compare_refusal(edit self, request: Str, reply: Reply, codes: [Text]) {
  expect reply.status() != 201
  code = reply.text_at("code")
  is_malformed = code is "unknown_ground" | "outside_award" | "unknown_month"
    or code is "unknown_decision" | "repeated_decision"
  expect codes.has(code) and reply.status() == if is_malformed { 400 } else { 409 }
  @outcomes.add("{request}: {code}")
}

fn Comparison.compare_ruling(edit self, reply: Reply, id: Int, kind: Str, ruling: ModelRuling) {
  expect reply.status() == 201 and reply.int_at("id") == @model.ruling_count
  @compare_shown_ruling(reply, id, kind, ruling)
  @outcomes.add(if ruling.overrides.is_empty() { "{kind}" } else { "{kind} over an appeal" })
}

fn Comparison.compare_shown_ruling(
  edit self,
  reply: Reply,
  id: Int,
  kind: Str,
  ruling: ModelRuling,
) {
  expect reply.int_at("decision_id") == id and reply.text_at("kind") == kind
  expect amounts_in(json.decode<List<Rate>>(reply.json_at("before"))) == ruling.before
  expect amounts_in(json.decode<List<Rate>>(reply.json_at("after"))) == ruling.after
  expect amounts_in(json.decode<List<Rate>>(reply.json_at("unchanged"))) == ruling.unchanged
  expect months_in(json.decode<List<Period>>(reply.json_at("settled")))
    == ruling.settled.keys().sorted()
  expect reply.json_at("follows") == json.encode(ruling.follows.keys().sorted())
  expect reply.json_at("grounds_before") == json.encode(ruling.relied_before.map(as_ground))
  expect reply.json_at("grounds_after") == json.encode(ruling.relies_after.map(as_ground))
  expect reply.json_at("overrides") == json.encode(ruling.overrides.keys().sorted())

  reopened = json.decode<List<Reopened>>(reply.json_at("reopened"))
  expect reopened.flat_map(each => months_in(each.months).map(number => (each.decision_id, number)))
    == ruling.reopened.keys().sorted()
  @compare_decision(id)
  @rulings_shown.push(reply.body)
}

fn Comparison.compare_decision(self, id: Int) {
  shown = @desks[0].reviewer.get("/decisions/{id}")
  expect amounts_in(json.decode<List<Rate>>(shown.json_at("award"))) == @model.decisions[id].kroner
  expect shown.int_at("version") == @model.decisions[id].version
  expect shown.json_at("grounds") == json.encode(@model.decisions[id].relies.map(as_ground))

  appeals = @model.decisions[id].set_by_appeal
  expect json.decode<List<SetByAppeal>>(shown.json_at("set_by_appeal"))
      .map(each => (each.ruling_id, months_in(each.months)))
    == sorted_once(appeals.values())
      .map(appeal => (appeal, appeals.keys().filter(number => appeals[number] == appeal).sorted()))
}

fn Comparison.compare_queue(self, desk: Desk) {
  var entries = desk.queue()
  for id in @model.in_order(desk.case_id) {
    decision = @model.decisions[id]
    unsettled = decision.kroner.keys().filter(number => @model.may_change(id, number)).sorted()
    if unsettled.is_empty() { continue }
    entry = entries.remove(0)
    waits_for = sorted_once(unsettled.flat_map(number => @model.waits_for(id, number)))
    expect entry.decision_id == id and entry.version == decision.version
    expect months_in(entry.reopened) == decision.reopened_by.keys().sorted()
    expect entry.reopened_by == rulings_in(decision.reopened_by)
    expect months_in(entry.at_risk) == unsettled.filter(each => not decision.reopened_by.has(each))
    expect entry.waiting_for == waits_for
    expect (entry.status == :ready) == waits_for.is_empty()
  }

  expect entries.is_empty()
}

fn sorted_once(ids: [Int]) -> List<Int> { Set.of(ids).keys().sorted() }

fn rulings_in(reopened_by: Map<Int, List<Int>>) -> List<Int> {
  sorted_once(reopened_by.values().flat_map(rulings => rulings))
}

fn as_ground(reliance: Reliance) -> Ground {
  ground(reliance.on, reliance.from, reliance.through, reliance.lag)
}

fn as_award(amounts: Amounts) -> List<Rate> {
  amounts.map((number, kroner) => rate(number, number, kroner))
}

fn months_in(shown: [Period]) -> List<Int> {
  shown
    .flat_map(period => period.from.through(period.through))
    .map(each => month(0).months_until(each))
}

fn amounts_in(award: [Rate]) -> Amounts {
  Map.of_pairs(award.flat_map(each => {
    months_in([Period { from: each.from, through: each.through }]).map(n => (n, each.kroner))
  }))
}
