// What the scenes share. A helper that just one file needs is in that file.
import json
import server/scenarios { Reply, TestClient, anonymous, as_user, start }
import /src/levels { Level }

// ## People

pub data Person { id: Text, client: TestClient }

pub fn join(name: Str) -> Person {
  joined = anonymous().post("/join", "name={name}&password={name}+password", :form)
  Person { id: id_of(joined), client: as_user(name).with_login(joined) }
}

pub fn log_in(name: Str) -> Person {
  logged_in = anonymous().post("/login", "name={name}&password={name}+password", :form)
  Person { id: id_of(logged_in), client: as_user(name).with_login(logged_in) }
}

pub fn admin() -> TestClient { log_in("boss").client }

pub fn is_admin(client: TestClient) -> Bool {
  status = client.get("/people").status()
  expect status is 200 | 403
  status == 200
}

// With "", the server starts with no ADMIN_NAME.
pub fn start_with_admin(name: Str) {
  start(["ADMIN_NAME={name}", "ADMIN_PASSWORD={name.lower_ascii()} password"])
}

pub fn on_team(name: Str) -> Text { json.object().put("team", name).finish() }
pub fn up_to(level: Level) -> Text { json.object().put("reviews_up_to", level).finish() }

pub fn give_role(boss: TestClient, person: Person, role: Str) {
  expect boss.put("/people/{person.id}/role", role).status() == 204
}

pub fn appoint(boss: TestClient, name: Str, role: Str) -> Person {
  person = join(name)
  give_role(boss, person, role)
  person
}

// Two teams, and a reviewer for the lightest level and one for the deepest.
pub data Bank {
  boss: TestClient,
  cards: TestClient,
  loans: TestClient,
  junior: TestClient,
  senior: TestClient,
}

pub fn open_bank() -> Bank {
  boss = admin()
  Bank {
    boss,
    cards: appoint(boss, "cat", on_team("cards")).client,
    loans: appoint(boss, "lou", on_team("loans")).client,
    junior: appoint(boss, "jun", up_to(:light)).client,
    senior: appoint(boss, "sen", up_to(:deep)).client,
  }
}

// ## Reading a reply

pub fn id_of(reply: Reply) -> Text { reply.text_at("id") }
pub fn ids_of(replies: [Reply]) -> Text { json.encode(replies.map(reply => id_of(reply))) }

pub fn is_refused(reply: Reply, status: Int, code: Str) -> Bool {
  reply.status() == status and reply.text_at("error") == code
}

// True if the reply is a 400 that names this query parameter.
pub fn is_refused_for(reply: Reply, parameter: Str) -> Bool {
  is_refused(reply, 400, "bad_request")
    and json.parse(reply.body).at("message").text().contains("`{parameter}`")
}

pub fn stands(reply: Reply, status: Str, unread_lines: Int) -> Bool {
  reply.text_at("status") == status and reply.int_at("unread_lines") == unread_lines
}

// True if the answer has this status and this `use_instead`, which is sent even when it's null.
pub fn advises(reply: Reply, status: Str, release: Text?) -> Bool {
  reply.text_at("status") == status and reply.json_at("use_instead") == json.encode(release)
}

// Each link of a chain or a queue as "from>to must_fix known".
pub fn links_at(reply: Reply, list: Str) -> List<Text> {
  json.parse(reply.body).at(list).items().map(item => {
    link = "{item.at("from").opt_text() else ""}>{item.at("to").text()}"
    "{link} {item.at("must_fix").json()} {item.at("known").json()}"
  })
}

// ## Writes

data Difference is json.Json { from: Text, lines: Int }

pub fn ask(
  team: TestClient,
  release: Str,
  level: Str,
  differences: [(Text, Int)] = [],
  package: Str = "zlib",
  lines: Int = 1000,
) -> Reply {
  body = json.object()
    .put("package", package)
    .put("release", release)
    .put("level", level)
    .put("lines", lines)
    .put("differences", differences.map(((from, size)) => Difference { from, lines: size }))
  team.post("/requests", body.finish())
}

// `from` is "" for a full review. The body has no `fixes` unless they're given.
pub fn review(
  reviewer: TestClient,
  from: Str,
  to: Str,
  level: Str,
  verdict: Str = "pass",
  package: Str = "zlib",
  fixes: List<Text>? = none,
) -> Reply {
  origin: Text? = if from.is_empty() { none } else { from }
  var body = json.object()
    .put("package", package)
    .put("from", origin)
    .put("to", to)
    .put("level", level)
    .put("verdict", verdict)
    .put("note", "a {verdict}")
  if fixes is some(ids) { body = body.put("fixes", ids) }
  reviewer.post("/reviews", body.finish())
}

pub fn withdraw(client: TestClient, given: Reply, reason: Str = "a mistake") -> Reply {
  client.post("/reviews/{id_of(given)}/withdrawal", json.object().put("reason", reason).finish())
}

// ## Reads

pub fn look_up(bank: Bank, asked: Reply) -> Reply { bank.boss.get("/requests/{id_of(asked)}") }
pub fn status_of(bank: Bank, asked: Reply) -> Text { look_up(bank, asked).text_at("status") }

// One field of each item in a list, with "" for null.
pub fn column(bank: Bank, list: Str, field: Str) -> List<Text> {
  json.parse(bank.boss.get(list).body)
    .at("items")
    .items()
    .map(item => item.at(field).opt_text() else "")
}

// Each offer as "from>to lines level xrequests".
pub fn offers(reviewer: TestClient) -> List<Text> {
  json.parse(reviewer.get("/queue?limit=200").body).at("items").items().map(item => {
    link = "{item.at("from").opt_text() else ""}>{item.at("to").text()}"
    "{link} {item.at("lines").int()} {item.at("level").text()} x{item.at("requests").int()}"
  })
}

// Each offer as "package from>to". Every page but the last has to be full, and only an empty queue
// has an empty page.
pub fn paged_queue(reviewer: TestClient, limit: Int = 1) -> List<Text> {
  var offered = List<Text>(), cursor = ""
  loop {
    page = json.parse(reviewer.get("/queue?limit={limit}&cursor={cursor}").body)
    items = page.at("items").items().map(item => {
      "{item.at("package").text()} {item.at("from").opt_text() else ""}>{item.at("to").text()}"
    })

    expect cursor.is_empty() or not items.is_empty()
    offered.extend(items)
    cursor = page.at("next").opt_text() else return offered
    expect items.size == limit
  }
}

// ## Every kind of write

// Every write but joining, logging in and logging out.
pub type Write =
  | gives_role
  | takes_role
  | requests
  | cancels
  | reviews
  | withdraws
  | corrects
  | removes_link

// A bank in which each write can be made. Al has just been given a role.
pub data Desk { bank: Bank, al: Person, asked: Reply, given: Reply }

pub fn open_desk() -> Desk {
  bank = open_bank()
  asked = ask(bank.cards, "2", "deep", [("1", 10)])
  given = review(bank.senior, "", "2", "light")
  Desk { bank, al: appoint(bank.boss, "al", up_to(:light)), asked, given }
}

pub fn Desk.send(self, write: Write, key: Str) -> Reply {
  [boss, cards, senior] = [@bank.boss, @bank.cards, @bank.senior].map(
    client => client.with_header("idempotency-key", key)
  ) else panic("there are three")
  match write {
    :gives_role => boss.put("/people/{@al.id}/role", up_to(:deep))
    :takes_role => boss.delete("/people/{@al.id}/role")
    :requests => ask(cards, "3", "deep")
    :cancels => cards.delete("/requests/{id_of(@asked)}")
    :reviews => review(senior, "", "2", "deep")
    :withdraws => withdraw(senior, @given)
    :corrects => senior.put("/links", `{"package":"zlib","from":null,"to":"2","lines":5}`)
    :removes_link => senior.delete("/links?package=zlib&from=1&to=2")
  }
}

// All that's stored, as the lists show it.
pub fn Desk.records(self) -> List<Text> {
  ["/people", "/requests", "/reviews", "/links?package=zlib"].map(list => @bank.boss.get(list).body)
}

// ## Values for generated tests

// Names that JSON escapes, that look like a message's placeholders, and that are as long as can be.
pub const odd_names: List<Text> = [`"\<&`, `{from}{to}{0}%s`, "a".repeat(200), "b".repeat(200)]

// With only two, steps often name the same one.
pub type Release = Int where 0 <= it <= 1
