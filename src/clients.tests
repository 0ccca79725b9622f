// The server, the callers and the checks that scenes on several subjects share.
import json
import server/scenarios { Reply, TestClient, as_user }
import ./main

// Runs the real server on a simulated network, disk and clock.
pub fn with_server(scene: fn()) { scenarios.run(main.main, settings: token_settings(), scene) }

pub fn token_settings() -> List<Text> {
  moderators = ["ann", "bo", "cy"].map(name => "{name}:{token_of(name)}").join(",")
  ["FORUM_TOKENS=forum:{token_of("forum")}", "MODERATOR_TOKENS={moderators}"]
}

fn token_of(name: Str) -> Text { "{name}-0123456789abcdef" }

pub fn client(name: Str) -> TestClient {
  as_user(name).with_header("authorization", "Bearer {token_of(name)}")
}

pub fn forum() -> TestClient { client("forum") }

pub const pills = "Buy cheap pills now at our online store"
pub const threat = "I know where you live, and I will find you"
pub const insult = "Only a complete idiot could believe that"

pub fn report(
  post: Str,
  text: Str = pills,
  reporter: Str = "rita",
  reason: Str = "spam",
  views: Int = 0,
  revision: Int? = none,
) -> Reply {
  var body = json.object().put("post", post).put("text", text).put("reporter", reporter)
  if revision is some(number) { body = body.put("revision", number) }
  forum().post("/reports", body.put("reason", reason).put("views", views).finish())
}

// The ids of the open cases, most pressing first.
pub fn queue() -> List<Int> {
  listed = client("ann").get("/cases")
  List.filled_by(listed.int_at("cases.size"), i => listed.int_at("cases.{i}.id"))
}

pub fn priority_of(case: Int) -> Int { client("ann").get("/cases/{case}").int_at("priority") }

// Returns the id of the case that the moderator is given, if any.
pub fn claim_as(moderator: Str) -> Int? {
  reply = client(moderator).post("/claims", "")
  if reply.status() == 204 { none } else { reply.int_at("id") }
}

pub fn hand_over(sender: Str, case: Int, to: Str) -> Reply {
  client(sender).post("/cases/{case}/handover", json.object().put("to", to).finish())
}

// Who holds each open case, most pressing first, with "" for nobody.
pub fn holders() -> List<Text> {
  listed = client("ann").get("/cases")
  List.filled_by(listed.int_at("cases.size"), i => {
    is_free = listed.json_at("cases.{i}.claimed") == "null"
    if is_free { "" } else { listed.text_at("cases.{i}.claimed.moderator") }
  })
}

pub fn decide(
  moderator: Str,
  case: Int,
  verdict: Str,
  confirmed: List<Int> = [],
  different: List<Int> = [],
) -> Reply {
  body =
    json.object().put("verdict", verdict).put("confirmed", confirmed).put("different", different)
  client(moderator).post("/cases/{case}/decision", body.finish())
}

// The verdict on a post's text, as JSON.
pub fn verdict_on(post: Str) -> Text { forum().get("/posts/{post}").json_at("verdict") }

// The actions after the first `after`, each written as "hide p1" or "restore p1".
pub fn actions(after: Int = 0) -> List<Text> {
  listed = json.parse(forum().get("/actions?after={after}&limit=1000").body)
  var all = List<Text>()
  for item in listed.at("actions").items() {
    all.push("{item.at("action").text()} {item.at("post").text()}")
  }

  all
}

// Has the moderator claim the next case and decide it.
pub fn review_next(moderator: Str, verdict: Str) {
  case = claim_as(moderator) else panic("there's no case to review")
  expect decide(moderator, case, verdict).status() == 200
}

// How many of the reporter's reports were upheld and dismissed, and their reliability.
pub fn record_of(reporter: Str) -> (Int, Int, Int) {
  reply = forum().get("/reporters/{reporter}")
  (reply.int_at("upheld"), reply.int_at("dismissed"), reply.int_at("reliability"))
}

pub fn reliability_of(reporter: Str) -> Int { record_of(reporter).2 }

pub fn appeal(post: Str, statement: Str = "") -> Reply {
  forum().post("/appeals", json.object().put("post", post).put("statement", statement).finish())
}

pub fn is_conflict(reply: Reply, code: Str) -> Bool {
  reply.status() == 409 and reply.text_at("error") == code
}

// Whether the most pressing case is an appeal, and whether it was reopened.
pub fn first_entry() -> (Bool, Bool) {
  listed = client("ann").get("/cases")
  (listed.json_at("cases.0.is_appeal") == "true", listed.json_at("cases.0.is_reopened") == "true")
}

// Which of its flags are set in the forum's view of a post.
pub fn flags_of(post: Str) -> List<Text> {
  shown = forum().get("/posts/{post}")
  flags: List<Text> = ["is_hidden", "is_under_appeal", "is_reopened", "is_final"]
  flags.filter(flag => json.parse(shown.body).at(flag).bool())
}
