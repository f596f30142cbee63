// What the tests in src/scenes/ run on: the real server beside an empty database and a fake
// meter, on a simulated network and clock. A file gets these providers by saying `with main`.
import keys { FakeKeys }
import sql
import server/db { Schema }
import server/scenarios { FakeResponse, PeerRequest, Peers, kill, peer_address, start, wait }
import server/test_db

with scenarios

pub const admin_token: Str = "the admin's token for tests"

// The test database accepts any client, so its password is empty.
with Keys, KeyChecks =
  FakeKeys.with_keys([("DATABASE_URL", "".bytes), ("ADMIN_TOKEN", admin_token.bytes)])

// ## The meter

// It answers as the test says, and takes an hour over a program that the test hasn't mentioned. If
// it `repeats`, a key that it has answered gets the same answer again.
pub shared type FakeMeter {
  pub answers: Map<Text, FakeResponse> = Map(),
  pub orders: List<PeerRequest> = [],
  pub repeats: Bool = false,
  pub answered: Map<Text, FakeResponse> = Map(),
}

pub FakeMeter is Peers {
  fn respond(edit self, request: PeerRequest) -> FakeResponse {
    expect request.route is ["POST", "measurements"]
    expect request.header("authorization") == "Bearer meter-token"
    @orders.push(request)
    if @repeats and @answered.get(key_of(request)) is some(earlier) { return earlier }
    answer = @answers.get(request.text_at("reference"))
      else return FakeResponse { delay_ms: 3_600_000 }
    @answered[key_of(request)] = answer
    answer
  }
}

with Peers = FakeMeter {}

pub fn FakeMeter.answer(
  edit self,
  reference: Str,
  body: Str,
  status: Int = 200,
  delay: Duration = 0s,
) {
  @answers[reference] = FakeResponse { status, body, delay_ms: delay.ms() }
}

pub fn key_of(order: PeerRequest) -> Text {
  order.header("idempotency-key") else panic("every call has a key")
}

pub fn keys_for(reference: Str) -> List<Text> {
  Peers.orders.filter(order => order.text_at("reference") == reference).map(key_of)
}

// The key of each call so far, numbered in the order that they first came.
pub fn key_numbers() -> List<Int> {
  var numbers = Map<Text, Int>()
  Peers.orders.map(order => numbers.get_or_insert(key_of(order), numbers.size + 1))
}

pub fn tries_of(reference: Str) -> Int {
  Peers.orders.count(order => order.text_at("reference") == reference)
}

// ## The server

pub fn with_server(
  meter_timeout: Duration = 1h,
  more_settings: [Str] = [],
  inserts: [Sql] = [],
  scene: fn(),
) {
  settings: [Str] = [
    "METER_URL={peer_address("meter")}",
    "METER_TOKEN=meter-token",
    "METER_TIMEOUT={meter_timeout.seconds()}s",
  ]

  test_db.run(
    main,
    database.Migrations.steps,
    settings: settings + more_settings,
    inserts: inserts,
    scene,
  )
}

// Earlier builds, each named for what it lacked, with how many of the migrations it had.
pub table Build              | migrations: Int {
  before_row_rules           | 9
  before_answers_ended_keys  | 23
  before_withdrawals         | 27
  before_keys_had_references | 39
  before_tidying             | 41
}

// The server starts on a database where that build has left these rows.
pub fn with_upgrade(build: Build, stored: Sql, scene: fn()) {
  earlier = database.Migrations.steps[..build.migrations]
  settings: [Str] = ["METER_URL={peer_address("meter")}", "METER_TOKEN=meter-token"]
  test_db.run(main, earlier, settings: settings, inserts: [stored], scene)
}

// Time passes quickest while the server is off.
pub fn restart_after(pause: Duration) {
  kill()
  wait(pause)
  start([])
}

// Lets the five tries that follow the first fall due.
pub fn wait_out_the_delays() {
  for _ in 0..5 {
    wait(2s)
    restart_after(5h)
  }
}
