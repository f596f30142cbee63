// The server and the plain model in src/model.tests take the same steps, and have to agree.
import server/scenarios { Peers, kill, start, wait }
import /src/main { with_server }
import /src/model { Archive, Band, Sound, in_units }
import ./helpers/requests {
  add_items, admin, check_two_lists, counts_under, enter_spec, fields_of, find, item, lines_of,
  listed, preview_spec, reading, withdraw, write_off,
}

with main

type Slot = Int where 0 <= it <= 3  // The server asks for four measurements at once.

type Action =
  | enter(Band)
  | withdraw
  | add(Sound)
  | measure([Sound?; 4])  // The meter's answer to each program, or none for a failure.
  | outage
  | retry(Slot)
  | retry_all
  | write_off(Slot, Loss)

type Loss = erased | mislaid

type Actions = List<Action> where it.size <= 10
type FewActions = List<Action> where it.size <= 5

fn enter_both(edit archive: Archive, band: Band) {
  (target, tolerance) = (in_units(band.target), in_units(band.tolerance))
  previewed = preview_spec(target, tolerance, in_units(band.ceiling))
  entered = enter_spec(target, tolerance, in_units(band.ceiling), name: band.name)
  queued_before = archive.queue_size()
  expect entered.int_at("requeued") == archive.enter(band)
  expect previewed.int_at("requeued") == entered.int_at("requeued")
  expect previewed.json_at("verdicts") == counts_under(entered.int_at("id"))
  expect previewed.int_at("new_measurements") == archive.queue_size() - queued_before
  expect previewed.int_at("would_pass") == archive.count_passing(band)
}

fn withdraw_both(edit archive: Archive) {
  reply = withdraw(archive.id_in_force())
  if archive.withdraw() is some(cancelled) {
    expect reply.int_at("cancelled") == cancelled and reply.int_at("id") == archive.id_in_force()
  } else {
    expect reply.status() == 409
  }

  page = admin().get("/specs")
  expect archive.history() == List.filled_by(page.int_at("items.size"), at => {
    fields_of(page, ["items.{at}.withdrawn", "items.{at}.restores"])
  })

  for band in Band.all {
    named = find("spec_name = '{band.name}'")
    if archive.standing_ids(band) is [id] {
      expect named.body == find("spec_id = {id}").body
      expect find("spec_name = '{band.name}' or spec_id = 2").body
        == find("spec_id in ({id}, 2)").body
    } else {
      expect named.status() == 400
    }
  }
}

fn add_both(edit archive: Archive, sound: Sound) {
  new = item("p{archive.size()}", in_units(sound.loudness), in_units(sound.peak))
  expect add_items([new]).status() == 201
  archive.add(sound)
}

// Each program in the queue gets one try. At other times the meter keeps its callers waiting, and
// the next restart cuts those tries short.
fn measure_both(edit archive: Archive, answers: [Sound?; 4]) {
  kill()
  wait(5h)
  var due = List<Text>()
  for at in 0..archive.size() {
    if archive.measure(at, answers[at]) { due.push("p{at}") }
    if answers[at] is some(sound) {
      Peers.answer("p{at}", reading(in_units(sound.loudness), in_units(sound.peak)))
    } else {
      Peers.answer("p{at}", "", status: 500)
    }
  }

  Peers.orders.clear()
  start([])
  wait(2s)
  expect Peers.orders.map(order => order.text_at("reference")).sorted() == due
  Peers.answers.clear()
}

fn results() -> List<Text> {
  lines_of(find("spec_id >= 1"), ["id", "spec_id", "verdict", "was_requeued", "reading.loudness"])
}

fn play(edit archive: Archive, action: Action) {
  match action {
    :enter(band) => enter_both(edit archive, band)
    :withdraw => withdraw_both(edit archive)
    :add(sound) => if archive.size() < 4 { add_both(edit archive, sound) }
    :measure(answers) => measure_both(edit archive, answers)
    :outage => for _ in 0..6 { measure_both(edit archive, [none; 4]) }
    :retry(at) => {
      status = admin().post("/given-up/{at + 1}/retry", "").status()
      expect status == if archive.retry(at) { 200 } else { 404 }
    }
    :retry_all => {
      retried = admin().post("/given-up/retry", "").int_at("retried")
      expect retried == archive.retry_all()
    }
    :write_off(at, loss) => {
      status = write_off(at + 1, loss.name).status()
      expect status == if archive.write_off(at, loss.name) { 200 } else { 404 }
    }
  }

  expect results() == archive.results()
  expect listed(admin().get("/given-up"), "id")
    == archive.reported().map(at => "{at + 1}").join(" ")
  expect lines_of(admin().get("/written-off"), ["id", "reason"]) == archive.written_off()
  check_two_lists()
}

fn play_all(actions: [Action]) {
  with_server(() => {
    var archive = Archive()
    opening: [Action] = [:enter(:house), :add(:loud), :add(:soft), :add(:faint), :enter(:quiet)]
    for action in opening + actions { play(edit archive, action) }
  })
}

test "the server agrees with a plain model, whatever happens in whatever order" (actions: Actions) {
  set_time_limit(5m)
  play_all(actions)
}

// Drawn actions seldom withdraw an entry that restores one which restores another.
test "the model agrees when a spec is restored twice, whatever happened under the mistakes" {
  set_time_limit(5m)
  meanwhile = each<List<Action>>(
    [],
    [:add(:near_edge)],
    [:measure([Sound.faint, none, Sound.loud, none])],
    [:outage, :retry(2)],
    [:outage, :enter(:house), :withdraw],
    [:outage, :retry_all, :measure([Sound.soft; 4])],
  )

  again: List<Action> = [:withdraw, :enter(:wide), :withdraw, :withdraw, :withdraw]
  play_all([Action.enter(:wide)] + meanwhile + again)
}

// Drawn actions seldom write off a program that's given up, and then go on to much else.
test "the model agrees on whatever follows a write-off" (actions: FewActions) {
  set_time_limit(5m)
  opening: List<Action> = [:outage, :write_off(0, :erased), :write_off(1, :mislaid)]
  play_all(opening + actions)
}

// ## Searches that are under way

// `rest` is each result after the first page, as its id and its spec, when those were last read.
data OpenSearch { filter: Text, more: Text, rest: List<Text> = [] }

// Whatever was still to come still is, in the same order. Anything else is under `new_spec`.
fn OpenSearch.check_rest(edit self, new_spec: Int) {
  now = lines_of(find(@filter, @more), ["id", "spec_id"])
  expect now.filter(line => not line.ends_with(" {new_spec}")) == @rest
  @rest = now
}

// What specs and their measurements do. A retry may move a result, so that's left out.
type Recheck = enter(Band) | withdraw | measure([Sound?; 4]) | outage
type Rechecks = List<Recheck> where it.size <= 6

fn check_open_searches(earlier: [Action], rechecks: [Recheck]) {
  with_server(() => {
    var archive = Archive()
    opening: [Action] = [:enter(:house), :add(:loud), :add(:soft), :add(:faint), :enter(:quiet)]
    for action in opening + earlier { play(edit archive, action) }

    // So may a measurement that's already waiting.
    if archive.queue_size() > 0 { play(edit archive, :outage) }

    var searches = List<OpenSearch>()
    for filter in ["", "spec_id = 1", "spec_id in (1, 2)", "spec_id >= 1"] {
      for sort in ["verdict", "-verdict", "loudness", "-measured_on,verdict"] {
        more = "&sort={sort}&after={find(filter, "&sort={sort}&limit=1").text_at("next")}"
        rest = lines_of(find(filter, more), ["id", "spec_id"])
        searches.push(OpenSearch { filter, more, rest })
      }
    }

    for step in rechecks {
      next_id = archive.id_in_force() + 1
      play(edit archive, match step {
        :enter(band) => :enter(band)
        :withdraw => :withdraw
        :measure(answers) => :measure(answers)
        :outage => :outage
      })

      for edit open in searches { open.check_rest(new_spec: next_id) }
    }
  })
}

test "no spec or withdrawal moves a result in any search, and nor does what it has measured" (
  earlier: FewActions,
  rechecks: Rechecks,
) {
  set_time_limit(5m)
  check_open_searches(earlier, rechecks)
}

// Drawn steps seldom give a program up twice, or cancel it under a spec that a search has taken in.
test "no result moves under the specs that a search takes in, however their measurements end" {
  set_time_limit(5m)
  earlier = each<List<Action>>([], [:outage, :enter(:house)], [:measure([Sound.loud; 4])])
  ending = each<Recheck>(:withdraw, :outage, :measure([Sound.soft, none, Sound.loud, none]))
  last: Recheck = :measure([Sound.faint, Sound.loud, Sound.soft, none])
  check_open_searches(earlier, [:enter(:wide), :enter(:wide), ending, :enter(:streaming), last])
}
