// The steps that scenes take, as a camera, a clerk or an administrator, and with the clock.
import json
import time
import server/scenarios { Reply, TestClient, as_user, move_clock, wait }
import ../main { token }

pub fn client(name: Str) -> TestClient {
  as_user(name).with_header("authorization", "Bearer {token(name)}")
}

pub fn jpeg(contents: Str) -> List<u8> {
  start_of_image: List<u8> = [0xff, 0xd8, 0xff, 0xe0]
  concat([start_of_image, "a picture of {contents}"])
}

pub const at_the_gate = "taken=2027-03-01T08:30:00Z&lane=3&container=MSCU1234565"

// Sends one picture, with its query as it's written here.
pub fn upload(query: Str, contents: Str = "a truck") -> Reply {
  client("gate").call_with_bytes("POST", "/pictures?{query}", jpeg(contents))
}

// Uploads a picture for each of these lanes, and returns their ids.
pub fn upload_lanes(first: Int, last: Int, date: Str = "2027-03-01") -> List<Text> {
  List.filled_by(last - first + 1, at => {
    upload("taken={date}T08:30:00Z&lane={first + at}&container=MSCU1234565").text_at("id")
  })
}

pub fn picture_url(sent: Reply) -> Text { "/pictures/{sent.text_at("id")}" }

pub fn correct(sent: Reply, container: Str, by: Str = "clerk") -> Reply {
  body = json.object().put("container", container).finish()
  client(by).put("{picture_url(sent)}/container", body)
}

pub fn open(url: Str) -> Reply { client("clerk").get(url) }

// Returns a field of each item in one of a reply's lists.
pub fn column(reply: Reply, list: Str, field: Str) -> List<Text> {
  List.filled_by(reply.int_at("{list}.size"), at => reply.text_at("{list}.{at}.{field}"))
}

// Opens a URL, and follows `next` to the end.
pub fn pages(url: Str) -> List<Reply> {
  page = open(url)
  if page.json_at("next") == "null" { [page] } else { [copy page] + pages(page.text_at("next")) }
}

// Returns the ids in one of a reply's lists, through all its pages. Unlike `browse`, it opens no
// subfolders.
pub fn listed(url: Str, list: Str) -> List<Text> {
  pages(url).flat_map(page => column(page, list, "id"))
}

// Returns the id of each picture that a client finds from a URL, through its pages and subfolders.
pub fn browse(url: Str) -> List<Text> {
  page = open(url)
  var ids = column(page, "pictures", "id")
  for subfolder in column(page, "folders", "url") { ids.append(browse(subfolder)) }
  if page.json_at("next") != "null" { ids.append(browse(page.text_at("next"))) }
  ids
}

pub fn configure(
  limit: Int,
  ways: [Str] = ["date", "lane", "container"],
  keep_days: Int = 90,
  expire_now: Bool? = none,
) -> Reply {
  var body = json.object().put("limit", limit).put("ways", ways).put("keep_days", keep_days)
  if expire_now is some(said) { body = body.put("expire_now", said) }
  client("admin").put("/settings", body.finish())
}

pub fn is_settled() -> Bool {
  client("admin").get("/settings").json_at("pending") == "null"
}

pub fn expect_would_expire(reply: Reply, pictures: Int) {
  expect reply.status() == 409 and reply.text_at("error") == "would_expire"
  expect reply.text_at("message").words().filter_map(word => word.to_int()) == [pictures]
}

pub fn hold(
  claim_number: Str,
  container: Str = "MSCU1234565",
  from: Str? = none,
  to: Str? = none,
) -> Reply {
  var body = json.object().put("claim", claim_number).put("container", container)
  if from is some(bound) { body = body.put("from", bound) }
  if to is some(bound) { body = body.put("to", bound) }
  client("clerk").post("/holds", body.finish())
}

pub fn hold_url(held: Reply) -> Text { "/holds/{held.text_at("id")}" }

pub fn release(held: Reply) -> Reply { client("clerk").delete(hold_url(held)) }

// Moves the date on, and gives the server time to notice.
pub fn pass(time: Duration) {
  move_clock(time)
  wait(5s)
}

pub fn noon(date: Str) -> Moment { time.parse("{date}T12:00:00Z") else panic("that's a date") }

// Sets the server's clock, which only moves by whole milliseconds.
pub fn go_to(moment: Moment) { move_clock(moment - Clock.now().round_down(1ms)) }

pub fn time_at(reply: Reply, path: Str) -> Moment {
  time.parse(reply.text_at(path)) else panic("that's a time")
}

// A request takes a few of the simulated clock's milliseconds.
pub fn is_noon_on(reply: Reply, path: Str, date: Str) -> Bool {
  noon(date) <= time_at(reply, path) < noon(date) + 1s
}
