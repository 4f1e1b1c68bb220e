// Makes random changes through the server's routes and to a model's world alike, and compares their
// estimates. So a row that's saved, loaded or removed wrongly shows up as a wrong estimate.
import json
import random
import server/scenarios { Reply, TestClient }
import ../estimate { Estimate }
import ../model { Entry, Link, Ruling, World, outside }
import ./requests
import ./setup { add_account, join, sign_in, with_server }

with scenarios

test "the server agrees with the model after every change" (seed: u32) {
  set_time_limit(5m)
  with_server(() => {
    var played = Mirror(seed)
    for has_details in [false, true] { played.play_round(has_details) }
  })
}

test "the server's worlds reach every kind of case and change" {
  set_time_limit(5m)
  with_server(() => {
    var played = Mirror(1)
    for round in 0..18 { played.play_round(has_details: round >= 12) }

    expect "{model.kinds} {model.detailed_kinds}".words().filter(kind => not played.seen.has(kind))
      == []
    expect Change.all.filter(change => not played.seen.has(change.name)) == []
  })
}

// One of the model's facts, and the id of its row.
data Saved<T> { id: Int, fact: T }

type Applicant {
  id: Int,
  client: TestClient,
  lines: List<Entry> = [],
  transfers: List<Saved<(Int, Int)>> = [],
  approvals: List<Saved<Ruling>> = [],
}

type Mirror {
  rng: random.Rng,
  office: TestClient,
  prof: TestClient,
  applicants: List<Applicant>,
  has_details: Bool = false,  // Whether this round's records have the optional fields.
  listed: List<Int> = [0, 0, 0],
  minimums: List<Text?> = [none, none, none],
  links: List<Link> = [],
  refusals: List<Saved<(Int, Int)>> = [],
  // The kinds of case that have come up, and the changes that have altered an estimate.
  seen: Set<Text> = Set(),
}

type Change =
  | relist
  | add_link
  | remove_link
  | refuse
  | lift
  | enter
  | put_details
  | remove_line
  | transfer
  | remove_transfer
  | approve
  | withdraw

fn Mirror.new(seed: u32) -> Mirror {
  applicants = ["ann", "bo"].map(name => {
    id = add_account(name, :applicant)
    Applicant { id, client: sign_in(name, id) }
  })

  (office, prof) = (join("office", :admissions), join("prof", :faculty))
  Mirror { rng: random.new(seed), office, prof, applicants }
}

// Makes a new world, and then each kind of change to it.
fn Mirror.play_round(edit self, has_details: Bool) {
  @has_details = has_details
  @clear()
  for at in 0..3 { @relist(at) }
  for _ in 0..16 { @add_link() }
  for who in 0..@applicants.size {
    for _ in 0..4 { @enter(who) }
  }

  var changes = copy Change.all[..], before = @compare()
  @rng.shuffle(edit changes)
  for change in [Change.approve, :refuse, :transfer] + changes {
    for who in 0..@applicants.size { @make(change, who) }
    after = @compare()
    if after != before { @seen.add(change.name) }
    before = after
  }
}

fn Mirror.clear(edit self) {
  while not @links.is_empty() { @make(:remove_link, 0) }
  while not @refusals.is_empty() { @make(:lift, 0) }
  for who in 0..@applicants.size {
    while not @applicants[who].approvals.is_empty() { @make(:withdraw, who) }
    while not @applicants[who].lines.is_empty() { @make(:remove_line, who) }
  }
}

fn Mirror.world(self, who: Int) -> World {
  applicant = @applicants[who]
  World {
    listed: @listed,
    minimums: @minimums,
    lines: applicant.lines,
    transfers: applicant.transfers.map(each => each.fact),
    links: @links,
    refusals: @refusals.map(each => each.fact),
    approvals: applicant.approvals.map(each => each.fact).reversed(),
  }
}

// Checks what each applicant and faculty are shown, and returns the estimates.
fn Mirror.compare(edit self) -> List<Text> {
  var bodies = List<Text>(), waiting = List<(Int, List<Int>)>()
  for who in 0..@applicants.size {
    (applicant, world) = (@applicants[who], @world(who))
    body = applicant.client.get("/estimate").body
    expect @prof.get("/applicants/{applicant.id}/estimate").body == body
    estimate = json.decode<Estimate>(body)
    @seen.extend(model.compare(world, estimate))
    bodies.push(body)

    ids = estimate.courses.filter(each => each.outcome == :referred).map(each => each.line.value.id)
    if not ids.is_empty() { waiting.push((applicant.id, ids)) }
  }

  queue = @prof.get("/referrals")
  expect waiting == List.filled_by(
    queue.int_at("items.size"),
    at => (
      queue.int_at("items.{at}.applicant.id"),
      json.decode<List<Int>>(queue.json_at("items.{at}.waiting_course_ids")),
    ),
  )

  bodies
}

fn Mirror.make(edit self, change: Change, who: Int) {
  match change {
    :relist => @relist(@rng.below(3))
    :add_link => @add_link()
    :remove_link => if take_any(edit @links, edit @rng) is some(link) {
      expect @office.delete("/equivalents/{link.id}").status() == 204
    }
    :refuse => @refuse()
    :lift => if take_any(edit @refusals, edit @rng) is some(refusal) {
      expect @prof.delete("/refusals/{refusal.id}").status() == 204
    }
    :enter => @enter(who)
    :put_details => if @has_details { @put_details(who) }
    :remove_line => @remove_line(who)
    :transfer => @transfer(who)
    :remove_transfer => if take_any(edit @applicants[who].transfers, edit @rng) is some(transfer) {
      expect @applicants[who].client.delete("/transfers/{transfer.id}").status() == 204
    }
    :approve => @approve(who)
    :withdraw => if take_any(edit @applicants[who].approvals, edit @rng) is some(approval) {
      expect @prof.delete("/approvals/{approval.id}").status() == 204
    }
  }
}

fn take_any<T>(edit items: List<T>, edit rng: random.Rng) -> T? {
  if items.is_empty() { none } else { items.remove(rng.below(items.size)) }
}

// The model's courses and equivalents are sent whole, since an estimate has to show them whole.
fn as_new<T: json.Json>(record: T) -> Text { json.encode(record).replace(`"id":0,`, "") }

// Returns the new row's id, if it should have been added.
fn added(reply: Reply, status: Int) -> Int? {
  expect reply.status() == status
  if status == 201 { reply.int_at("id") } else { none }
}

fn Mirror.relist(edit self, at: Int) {
  @listed[at] = model.random_credits(edit @rng)
  @minimums[at] = if @has_details { model.random_minimum(edit @rng) } else { none }
  (code, credits) = (model.code(outside + at), model.credits(@listed[at]))
  expect requests.list_course(@office, "{code}", credits, @minimums[at]).status() == 204
}

fn Mirror.add_link(edit self) {
  var link = model.random_link(edit @rng, 0)
  if @has_details { link = link.with_random_years(edit @rng) }
  is_sound = link.second != link.first and not link.needs().has(link.to)
  is_new = @links.all(each => each.to != link.to or each.needs() != link.needs())
  reply = @office.post("/equivalents", as_new(link.equivalent()))
  id = added(reply, if not is_sound { 400 } else if is_new { 201 } else { 409 }) else return
  @links.push(Link { ..link, id })
}

fn Mirror.refuse(edit self) {
  fact = (@rng.below(outside), outside + @rng.below(3))
  course = model.course(fact.0)
  reply = requests.refuse(@prof, "{course.code}", "{model.code(fact.1)}", "{course.college}")
  id = added(reply, if @refusals.any(each => each.fact == fact) { 409 } else { 201 }) else return
  @refusals.push(Saved { id, fact })
}

fn Mirror.enter(edit self, who: Int) {
  var entry = Entry { id: 0, course: @rng.below(6), credits: model.random_credits(edit @rng) }
  if @has_details { entry = entry.with_random_details(edit @rng) }
  edit applicant = @applicants[who]
  reply = applicant.client.post("/courses", as_new(entry.line()))
  id = added(
    reply,
    if applicant.lines.any(line => line.course == entry.course) { 409 } else { 201 },
  ) else return
  applicant.lines.push(Entry { ..entry, id })
}

fn Mirror.put_details(edit self, who: Int) {
  edit applicant = @applicants[who]
  if applicant.lines.is_empty() { return }
  edit entry = applicant.lines[@rng.below(applicant.lines.size)]
  entry = entry.with_random_details(edit @rng)
  body = json.object().put("grade", entry.grade).put("year", entry.year).put("system", entry.system)
  expect requests.put_details(applicant.client, entry.id, body.finish()).status() == 204
}

fn Mirror.remove_line(edit self, who: Int) {
  edit applicant = @applicants[who]
  id = @rng.choice(applicant.lines)?.id else return
  is_source = applicant.transfers.any(each => each.fact.0 == id)
  expect applicant.client.delete("/courses/{id}").status() == if is_source { 409 } else { 204 }
  if is_source { return }
  applicant.lines.retain(line => line.id != id)
  applicant.transfers.retain(each => each.fact.1 != id)
}

fn Applicant.leads(self, from: Int, to: Int) -> Bool {
  from == to or @transfers.any(each => each.fact.0 == from and @leads(each.fact.1, to))
}

fn Mirror.transfer(edit self, who: Int) {
  edit applicant = @applicants[who]
  from = @rng.choice(applicant.lines)?.id else return
  to = @rng.choice(applicant.lines)?.id else return
  is_refused = applicant.leads(to, from) or applicant.transfers.any(each => each.fact == (from, to))
  id = added(requests.transfer(applicant.client, from, to), if is_refused { 409 } else { 201 })
    else return
  applicant.transfers.push(Saved { id, fact: (from, to) })
}

// Tries one trail of any kind, and then one that's referred.
fn Mirror.approve(edit self, who: Int) {
  for is_any in [true, false] {
    expected = @world(who).expected()
    referred = expected.referrals.map(((_, option)) => (option.classes, option.end))
    all = expected.options.map(option => (option.classes, option.end))
    (classes, end) = copy (@rng.choice(if is_any { all } else { referred }) else return)
    shown = json.decode<Estimate>(@applicants[who].client.get("/estimate").body).referrals
    reply = requests.approve(@prof, @applicants[who].id, "{model.code(end)}", classes.reversed())
    id = added(reply, if referred.has((classes, end)) { 201 } else { 409 }) else continue

    // The model allows any of the equally good trails, so this has to see which one was shown.
    trail = shown
      .map(each => each.valuation.value)
      .filter(each => {
        each.catalog == model.code(end) and each.classes.map(class => class.id).sorted() == classes
      })[0]

    fact = Ruling { end, classes, links: trail.steps.map(step => step.id) }
    @applicants[who].approvals.push(Saved { id, fact })
  }
}
