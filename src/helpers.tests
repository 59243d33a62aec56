// The steps that the tests share. Most make the call that the page would, as `Server.FILE.NAME(…)`.
// A client's `send` sends that and returns the result, or fails as it would on the page, and its
// `post_call` returns the whole reply. A helper that ends in "ing" makes a call to send later.
import calls { Edit, Seen }
import test_tabs { BrowserTab, css }
import time { Date }
import server/scenarios {
  Checkpoint, TestClient, anonymous, as_user, becomes_true, checkpoint, last_as_reply,
}
import ../share/points { Answer, Percent }
import ./account { UserName }
import ./forecasts
import ./leaderboard { Leaderboard }
import ./main
import ./moderation { Basis }
import ./people
import ./questions
import ./reset
import ./roles { Role }
import ./rows { Note, Outcome, Placement, SeasonName, Title, Weight, Wording }
import ./season_results { SeasonPage }
import ./seasons { Naming }

// ## Scenes and their days

// Starts the real server on a simulated network, disk and clock, and runs a scene.
pub fn play(scene: fn()) { play_with(main.main, scene) }

// The same, for a `program` that does something first, such as saving older data.
pub fn play_with(program: concurrent fn() -> u8, scene: fn()) {
  settings: [Str] = [
    "ADMIN_EMAIL=admin@example.com",
    "ADMIN_PASSWORD=a-password",
    "SMTP={scenarios.mail_relay_address("smtp")}",
    "MAIL_FROM=app@example.com",
    "SITE_URL=https://app.example",
  ]

  scenarios.run(program, settings: settings, scene)
}

pub fn skip_days(count: Int) { scenarios.wait(24h * count) }

// Scenes start on March 1, 2027. The count goes on past the month's ends, so day 32 is April 1.
pub fn march(day: Int) -> Date {
  Date { year: 2027, month: 3, day: 1 }.plus_days(day - 1) else panic("that's too far off")
}

// ## People

// The settings in `play` add an admin, who is `signed_in("admin")`.
pub fn signed_in(name: Str) -> TestClient {
  signing_in = Server.account.sign_in("{name}@example.com", "a-password")
  as_user(name).with_login(anonymous().post_call(signing_in))
}

// Returns someone whom the admin has invited, and their account's id.
pub fn invited(name: Str, role: Role = :forecaster) -> (TestClient, Text) {
  (admin, since) = (signed_in("admin"), checkpoint())
  admin.send(Server.people.invite(name, "{name}@example.com", role))
  anonymous().send(Server.reset.set_password(mailed_code(name, since), "a-password"))
  (signed_in(name), id_of(admin, name))
}

// The same, for a forecaster whose id isn't needed.
pub fn joined(name: Str) -> TestClient { invited(name).0 }

// Returns the code that ends the link in the newest mail to them.
pub fn mailed_code(name: Str, since: Checkpoint) -> Text {
  to_them: Text = "MAIL {name.lower_ascii()}@example.com"
  expect becomes_true(20s, () => not since.outgoing_calls(to_them).is_empty())
  line = copy last_as_reply(since.outgoing_calls(to_them)).body.lines()[0]
  Text(line.cut('#').1 else panic("it starts with a link"))
}

pub fn sign_in_by_form(tab: BrowserTab, name: Str, password: Str) {
  tab.type("Email", "{name}@example.com")
  tab.type("Password", password)
  tab.click("Sign in")
}

pub fn id_of(staff: TestClient, name: Str) -> Text {
  everyone = staff.send(Server.people.list())
  copy (everyone.first_where(it => it.email == "{name}@example.com") else panic("not listed")).id
}

pub fn own_id(person: TestClient) -> Text { person.send(Server.account.me()).id }

pub fn own_name(person: TestClient) -> UserName { person.send(Server.account.me()).name }

pub fn rename_to(person: TestClient, name: UserName) {
  _ = person.send(Server.account.rename(Edit.of(own_name(person), name)))
}

// ## Questions and forecasts

pub fn worded(title: Title) -> Wording { Wording { title, details: "", expected_on: march(20) } }

pub fn worded_in(season_id: Str, weight: Weight, title: Title) -> Wording {
  Wording { ..worded(title), placement: Placement { season_id, weight } }
}

// Posts a question whose days are UTC's, and returns its id.
pub fn posted(moderator: TestClient, title: Title = "Will the office open?") -> Text {
  moderator.send(Server.moderation.post(worded(title), "UTC"))
}

pub fn posted_in(moderator: TestClient, season_id: Str, weight: Weight, title: Title) -> Text {
  moderator.send(Server.moderation.post(worded_in(season_id, weight, title), "UTC"))
}

pub fn reword_to(moderator: TestClient, id: Str, wording: Wording) {
  was = moderator.send(Server.questions.one(id)).summary.wording
  _ = moderator.send(Server.moderation.reword(id, Edit.of(was, wording)))
}

pub fn entering(
  person: TestClient,
  id: Str,
  percent: Percent,
  reason: Note = "",
) -> calls.ExportCall<()> {
  wording = person.send(Server.questions.one(id)).summary.wording
  Server.forecasts.enter(id, Seen.of(wording), percent, reason)
}

pub fn forecast(person: TestClient, id: Str, percent: Percent, reason: Note = "") {
  person.send(entering(person, id, percent, reason))
}

// What a moderator who opened the question's page now would be ruling on.
pub fn basis(viewer: TestClient, id: Str) -> Seen<Basis> {
  page = viewer.send(Server.questions.one(id))
  Seen.of(Basis {
    id,
    wording: page.summary.wording,
    clarification_count: page.clarifications.size,
    ruling_count: page.rulings.size,
  })
}

// `known` is a day of March.
pub fn resolving(
  moderator: TestClient,
  id: Str,
  answer: Answer,
  known: Int,
  note: Note = "",
) -> calls.ExportCall<()> {
  Server.moderation.rule(basis(moderator, id), Outcome { answer, known_on: march(known) }, note)
}

pub fn resolve(moderator: TestClient, id: Str, answer: Answer, known: Int, note: Note = "") {
  moderator.send(resolving(moderator, id, answer, known, note))
}

pub fn cancel(moderator: TestClient, id: Str, note: Note = "It was unclear.") {
  moderator.send(Server.moderation.rule(basis(moderator, id), none, note))
}

// ## Seasons and standings

// Starts a season, and returns its id.
pub fn started(moderator: TestClient, name: SeasonName) -> Text {
  moderator.send(Server.seasons.start(name))
}

pub fn rename_season(moderator: TestClient, id: Str, name: SeasonName) {
  listed = moderator.send(Server.seasons.list())
  was = listed.first_where(it => it.id == id) else panic("it isn't listed")
  _ = moderator.send(Server.seasons.rename(id, Edit.of(Naming { name: was.name }, Naming { name })))
}

pub fn season_page(viewer: TestClient, id: Str, picked_id: Text? = none) -> SeasonPage {
  viewer.send(Server.season_results.one(id, picked_id))
}

// The call that the season's page would make, if it were opened now.
pub fn finishing(viewer: TestClient, id: Str) -> calls.ExportCall<()> {
  Server.seasons.finish(Seen.of(season_page(viewer, id).basis))
}

pub fn finish_season(admin: TestClient, id: Str) { admin.send(finishing(admin, id)) }

// Each person's rank, name, and points in hundredths.
pub fn places(board: Leaderboard) -> List<Text> {
  board.standings.map(it => "{it.rank else 0} {it.name} {it.points}")
}

pub fn all_time(viewer: TestClient) -> List<Text> {
  places(viewer.send(Server.leaderboard.current()))
}

// ## Reading the page

// Reads back the elements that match `selector`, which have to be all of their parent's children.
// Each one's own children are joined by " | ".
pub fn rows_of(tab: BrowserTab, selector: Str) -> List<Text> {
  List.filled_by(
    tab.count(css(selector)),
    i => tab.texts(css("{selector}:nth-child({i + 1}) > *")).join(" | "),
  )
}

pub fn standings_in(tab: BrowserTab) -> List<Text> { rows_of(tab, ".standings tbody tr") }

pub fn questions_in(tab: BrowserTab) -> List<Text> { rows_of(tab, ".season-questions tbody tr") }

// Returns whether the mark with this tip is drawn there, in percentages of the chart's size.
pub fn has_mark(tab: BrowserTab, tip: Str, left: Int, bottom: Int) -> Bool {
  style = tab.attribute(css(".mark[data-tip='{tip}']"), "style") else return false
  style.contains("left: {left}%") and style.contains("bottom: {bottom}%")
}
