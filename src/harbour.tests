// Helpers for the scenes, which run the real server beside an empty database, on a simulated
// network and clock. The clock starts on 2027-03-01, just after 09:00 UTC.
import json
import keys { FakeKeys }
import sql
import server/db { Schema }
import server/scenarios { Reply, TestClient, as_user, kill, start, wait }
import server/test_db
import ./allowance { Daily, DutyRate, Terms }
import ./database
import ./main
import ./packs { Packs }
import ./units { BaseUnit, Unit }

const admin_token: Str = "the admin's token for tests"

// The test database accepts any client, so its password is empty.
pub fn test_keys() -> FakeKeys {
  FakeKeys.with_keys([("DATABASE_URL", "".bytes), ("ADMIN_TOKEN", admin_token.bytes)])
}

// Every scene starts with one officer, whose id is clear of those that `enrol` gives.
pub const officer_id = 900

const add_officer: Sql = """
  insert into account (id, name, role, token_hash)
  values (900, 'duty officer', 'officer', sha256('the token of the duty officer'))
  """

// The island is four hours behind UTC.
pub fn with_server(scene: fn()) {
  test_db.run(
    main.main,
    database.Migrations.steps,
    settings: ["TZ=AST4"],
    inserts: [add_officer],
    scene,
  )
}

// Earlier builds, each named for the first migration that it didn't have, with the number that it
// did. Steps are only added at the end, so these numbers never change.
pub table Before                     | steps: Int {
  accepted_entry_has_books           | 42
  assessment_follows_books_and_count | 52
  add_found_seals                    | 57
  index_entry_by_spelling            | 68
}

// Starts on the rows that an earlier build saved. The server runs the later migrations as it
// starts.
pub fn with_upgrade(before: Before, saved: Sql, scene: fn()) {
  steps = database.Migrations.steps[..before.steps]
  test_db.run(main.main, steps, inserts: [add_officer, saved], scene)
}

// Sends statements straight to the scene's database, in one transaction. To read from it, use
// `test_db.rows`.
pub fn commit(statements: [sql.Statement]) {
  with db.Pool = db.new_pool(), db.Db = test_db.of_scene() {
    db.transaction(tx => for statement in statements { tx.execute(statement) })
  }
}

// Time passes quickest while the server is off.
pub fn skip(time: Duration) {
  kill()
  wait(time)
  start([])
}

fn with_token(name: Str, token: Str) -> TestClient {
  as_user(name).with_header("authorization", "Bearer {token}")
}

pub fn admin() -> TestClient { with_token("admin", admin_token) }

pub fn officer() -> TestClient { with_token("duty officer", "the token of the duty officer") }

pub data Account { id: Int, client: TestClient }

pub fn enrol(name: Str, role: Str) -> Account {
  body = json.object().put("name", name).put("role", role).finish()
  id = admin().post("/accounts", body).int_at("id")
  token = admin().post("/accounts/{id}/token", "").text_at("token")
  Account { id, client: with_token(name, token) }
}

// Returns the status and the code of a refusal, as in "409 name_taken".
pub fn refusal(reply: Reply) -> Text { "{reply.status()} {reply.text_at("code")}" }

// The body of the refusal that a captain gets for a person who's aboard already.
pub const already_aboard: Str =
  `{"error":"that person is already aboard a yacht on one of those days","code":"already_aboard"}`

// The body that an officer gets instead.
pub fn already_aboard_in(stay_id: Int, visit_id: Int) -> Text {
  already_aboard.replace("those days", "those days, in stay {stay_id} of visit {visit_id}")
}

// ## The office's tables

// The ids of the categories that `add_categories` adds.
pub const wine = 1
pub const cigars = 2

pub fn with_categories(scene: fn()) {
  with_server(() => {
    add_categories()
    scene()
  })
}

pub fn add_categories() {
  expect post_category("wine", :ml, terms(500, guest: 750)).status() == 201
  expect post_category("cigars", :piece, terms(1, guest: 2, duty: 350)).status() == 201
}

pub fn terms(crew: Daily, guest: Daily = 0, child: Daily = 0, duty: DutyRate = 4) -> Terms {
  Terms { crew, guest, child, duty_per_1000: duty }
}

pub fn post_category(
  name: Str,
  base_unit: BaseUnit,
  first: Terms,
  by: TestClient = admin(),
) -> Reply {
  body = json.object().put("name", name).put("base_unit", base_unit).put("terms", first)
  by.post("/categories", body.finish())
}

// Setting a rate from this day corrects a category's first terms.
pub const earliest: Str = "2000-01-01"

pub fn put_rate(category_id: Int, starts_on: Str, new: Terms, by: TestClient = admin()) -> Reply {
  by.put("/categories/{category_id}/rates/{starts_on}", json.encode(new))
}

// ## Visits

// A visit, and a client who's signed in as its captain.
pub type Yacht { pub readonly id: Int, pub readonly path: Text, pub readonly captain: TestClient }

pub fn Yacht.new(id: Int, take captain: TestClient) -> Yacht {
  Yacht { id, path: "/visits/{id}", captain }
}

// Returns the body that opens a visit. The yacht's name is also its registration's number.
pub fn arrival(
  name: Str,
  captain_id: Int,
  arrived_on: Str? = none,
  departs_on: Str = "2027-03-10",
  country: Str = "CYM",
) -> json.Writer {
  body = json.object()
    .put("yacht", name)
    .object("registration", json.object().put("country", country).put("number", name))
    .put("captain_id", captain_id)
    .put("departs_on", departs_on)
  if arrived_on is some(day) { body.put("arrived_on", day) } else { body }
}

pub fn open_visit(take body: json.Writer, by: TestClient = officer()) -> Reply {
  by.post("/visits", body.finish())
}

// Opens a visit that has nobody and nothing aboard. By default the yacht arrives today, plans to
// leave on 10 March, and has a captain of its own.
pub fn arrive(
  name: Str,
  arrived_on: Str? = none,
  departs_on: Str = "2027-03-10",
  captain: Account? = none,
) -> Yacht {
  account = captain else enrol("captain of {name}", "captain")
  Yacht(open_visit(arrival(name, account.id, arrived_on, departs_on)).int_at("id"), account.client)
}

// The same, for a yacht that has had one crew member since it arrived, and has declared its wine.
pub fn arrive_stocked(name: Str, arrived_on: Str = "2027-03-01", ml: Int = 9_000) -> Yacht {
  yacht = arrive(name, arrived_on)
  _ = yacht.board(person(name).put("first_day", arrived_on), by: officer())
  _ = yacht.declare([line(wine, ml)])
  yacht
}

pub fn Yacht.replan(self, client: TestClient, day: Str) -> Reply {
  client.put("{@path}/departure", json.object().put("departs_on", day).finish())
}

pub fn Yacht.depart_on(self, day: Str) -> Reply { @replan(@captain, day) }

pub fn Yacht.move_arrival(self, day: Str, client: TestClient = officer()) -> Reply {
  client.put("{@path}/arrival", json.object().put("arrived_on", day).finish())
}

// ## People

// Returns the body that declares a person, whose name is also their passport's number.
pub fn person(name: Str, capacity: Str = "crew", country: Str = "GBR") -> json.Writer {
  json.object()
    .put("name", name)
    .object("passport", json.object().put("country", country).put("number", name))
    .put("capacity", capacity)
}

// The yacht's captain declares them, unless `by` is given.
pub fn Yacht.board(self, take who: json.Writer, by: TestClient? = none) -> Reply {
  (by else @captain).post("{@path}/stays", who.finish())
}

pub fn move_person(
  stay_id: Int,
  to: Yacht,
  first_day: Str? = none,
  capacity: Str? = none,
  by: TestClient = officer(),
) -> Reply {
  var body = json.object().put("to_visit_id", to.id)
  if first_day is some(day) { body = body.put("first_day", day) }
  if capacity is some(name) { body = body.put("capacity", name) }
  by.post("/stays/{stay_id}/transfer", body.finish())
}

pub fn end_stay(client: TestClient, id: Int, last_day: Str) -> Reply {
  client.put("/stays/{id}/last-day", json.object().put("last_day", last_day).finish())
}

// ## Stores

// A line of goods. By default it's in the base unit of wine or of cigars.
pub fn line(category_id: Int, quantity: Int, unit: Unit? = none) -> Packs {
  Packs {
    category_id,
    count: quantity,
    unit: unit else if category_id == wine { :ml } else { :piece },
  }
}

pub fn goods(lines: List<Packs>) -> json.Writer { json.object().put("goods", lines) }

pub fn Yacht.declare(self, lines: List<Packs>) -> Reply {
  @captain.post("{@path}/declarations", goods(lines).finish())
}

pub fn Yacht.deliver(self, lines: List<Packs>, by: TestClient, note: Str? = none) -> Reply {
  body = if note is some(text) { goods(lines).put("note", text) } else { goods(lines) }
  by.post("{@path}/deliveries", body.finish())
}

// Returns the pending entry's id.
pub fn Yacht.report_loss(self, lines: List<Packs>) -> Int {
  @captain.post("{@path}/losses", goods(lines).finish()).int_at("id")
}

// Has an officer accept, reject or void an entry.
pub fn rule_on(id: Int, verb: Str) -> Reply { officer().post("/entries/{id}/{verb}", "") }

pub fn Yacht.send(self, to_visit_id: Int, lines: List<Packs>) -> Reply {
  @captain.post("{@path}/transfers", goods(lines).put("to_visit_id", to_visit_id).finish())
}

// Returns what a visit has of a category under seal, as the database has it.
pub fn sealed(visit_id: Int, category_id: Int = wine) -> Int {
  found = test_db.rows("""
    select declared + delivered + transferred_in - transferred_out - released - lost from stock
    where visit_id = {visit_id} and category_id = {category_id}
    """)
  found[0][0]?.to_int() else panic("it's a number")
}

// Returns a field of the statement's first line.
pub fn Yacht.figure(self, field: Str) -> Int {
  @captain.get("{@path}/statement").int_at("lines.0.{field}")
}

pub fn Yacht.is_breached(self) -> Bool {
  @captain.get("{@path}/statement").json_at("breached") == "true"
}

// ## Lockers

// Returns the body of an entry for a locker, without its goods.
pub fn at_locker(name: Str, found: Str? = none, new_seal: Str? = none) -> json.Writer {
  var body = json.object().put("locker", name)
  if found is some(number) { body = body.put("found_seal", number) }
  if new_seal is some(number) { body = body.put("new_seal", number) }
  body
}

// Has an officer record an unsealing, with a body from `at_locker`.
pub fn Yacht.unseal(self, take locker: json.Writer, lines: List<Packs> = []) -> Reply {
  officer().post("{@path}/unsealings", locker.put("goods", lines).finish())
}

// These two are unsealings for a scene that isn't about seals. They find no seal on the locker
// "aft", and leave none.
pub fn Yacht.release(self, lines: List<Packs>) -> Reply { @unseal(at_locker("aft"), lines) }
pub fn Yacht.inspect(self) -> Reply { @release([]) }

// Has an officer record a sealing. Its lines are the stores that are put back.
pub fn Yacht.seal(self, take locker: json.Writer, lines: List<Packs> = []) -> Reply {
  body = if lines.is_empty() { locker } else { locker.put("goods", lines) }
  officer().post("{@path}/sealings", body.finish())
}

// Returns the captain's list, as in ["aft: A-1", "fore: none"].
pub fn Yacht.lockers(self) -> List<Text> {
  listed = json.parse(@captain.get("{@path}/lockers").body)
  listed.at("lockers").items().map(item => {
    "{item.at("locker").text()}: {item.at("seal").opt_text() else "none"}"
  })
}

// ## Clearances

pub fn count(lines: List<Packs>) -> json.Writer { json.object().put("counted", lines) }

pub fn Yacht.clear(self, take counted: json.Writer) -> Reply {
  officer().post("{@path}/clearance", counted.finish())
}

pub fn Yacht.preview(self, take counted: json.Writer) -> Reply {
  @captain.post("{@path}/clearance/preview", counted.finish())
}

// ## Spellings

// The characters that don't matter in a locker's name or a seal's number, as runs of code points.
// The first ten are Unicode's white space.
const ignored_runs: List<(u32, u32)> = [
  (0x9, 0xd),
  (0x20, 0x20),
  (0x85, 0x85),
  (0xa0, 0xa0),
  (0x1680, 0x1680),
  (0x2000, 0x200a),
  (0x2028, 0x2029),
  (0x202f, 0x202f),
  (0x205f, 0x205f),
  (0x3000, 0x3000),
  (0x2d, 0x2e),
  (0xad, 0xad),
  (0x200b, 0x2015),
  (0x2060, 0x2060),
  (0x2212, 0x2212),
  (0xfeff, 0xfeff),
]

fn text_of(code: u32) -> Text { "{Char.of(code) else panic("it isn't a surrogate")}" }

pub fn ignored_chars() -> List<Text> {
  ignored_runs.flat_map(((low, high)) => List.filled_by(high - low + 1, n => text_of(low + u32(n))))
}

// Those on either side of each run, and some other blanks, dashes and dots. All of them matter.
pub fn near_misses() -> List<Text> {
  others: List<Text> = ["_", "\\", "\u{b7}", "\u{180e}", "\u{2043}", "\u{2800}", "\u{ff0d}"]
  beside = ignored_runs.flat_map(((low, high)) => [text_of(low - 1), text_of(high + 1)])
  Set.of(others + beside).difference(Set.of(ignored_chars())).keys()
}
