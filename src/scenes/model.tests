// Compares the server with a plain list of pictures. The list shares no code with the server, so it
// spells out keys and folders' names for itself.
import random
import time
import server/scenarios { day, power_loss, start, wait }
import ../main { with_server }
import ./steps {
  browse, client, column, configure, correct, expect_would_expire, hold, hold_url, listed, open,
  pass, time_at, upload,
}

with scenarios

data Shot {
  id: Text,
  date: Text,
  time: Text,
  lane: Int,
  container: Text,
  corrections: List<Text> = [],
  age_in_days: Int = 0,
}

fn Shot.number(self) -> Text { @corrections.last() else @container }

fn Shot.key(self, order: Str) -> Text {
  fields: List<Text> = order.char_list().map(letter => match letter {
    'd' => copy @date
    'l' => @lane.zero_pad(4)
    else => @container.pad_end(11, '-')
  })

  (fields + [@time, @id]).join("_")
}

// A hold on one container's pictures, from a day on. `days_left` is none until it's released.
data Kept { url: Text, container: Text, from: Text, days_left: Int? = none }

fn Kept.covers(self, shot: Shot) -> Bool { shot.number() == @container and shot.date >= @from }

type Model {
  shots: List<Shot> = [],
  holds: List<Kept> = [],
  limit: Int = 4,
  order: Text = "dlc",
  keep_days: Int = 2,
}

fn Model.is_due(self, shot: Shot, keep_days: Int) -> Bool {
  shot.age_in_days >= keep_days and not @holds.any(kept => kept.covers(shot))
}

// Checks each hold, with its lookup and when each of its pictures expires.
fn Model.expect_holds(self) {
  expect listed("/holds", "holds").map(id => "/holds/{id}")
    == @holds.map(it => copy it.url).sorted()
  for kept in @holds {
    shots = @shots.filter(shot => kept.covers(shot)).sorted_by(shot => shot.key("d"))
    shown = open(kept.url)
    expect shown.int_at("picture_count") == shots.size
    expect listed(shown.text_at("lookup"), "pictures") == shots.map(shot => copy shot.id)
    for shot in shots {
      details = open("/pictures/{shot.id}")
      ends = @holds.filter(it => it.covers(shot)).map(it => it.days_left)
      if ends.has(none) {
        expect details.json_at("expires") == "null"
      } else {
        days_left = ends.filter_map(it => it) + [@keep_days - shot.age_in_days]
        expect (time_at(details, "expires") + 1h - Clock.now()).seconds() / 86_400
          == days_left.max()
      }
    }
  }
}

// Returns the pictures that a folder's URL stands for, in order.
fn Model.shots_in(self, url: Str) -> List<Shot> {
  [order, start, end] = url.trim_prefix("/folders/").split('~').list() else panic("it has 3 parts")
  @shots
    .filter(shot => start <= shot.key(order) and (end.is_empty() or shot.key(order) < end))
    .sorted_by(shot => shot.key(order))
}

// Checks all that a folder shows but its labels, and returns its subfolders.
fn Model.expect_folder(self, url: Str) -> List<Text> {
  shots = @shots_in(url)
  ids = shots.map(shot => copy shot.id)
  folder = open(url)
  expect folder.text_at("url") == url and folder.int_at("picture_count") == ids.size
  expect browse("{url}/pictures") == ids

  subfolders = column(folder, "folders", "url")
  expect folder.json_at("next") == "null" and subfolders.size <= @limit
  if ids.size <= @limit {
    expect subfolders.is_empty() and column(folder, "pictures", "id") == ids
    expect column(folder, "pictures", "taken").map(taken => time.parse(taken))
      == shots.map(shot => time.parse("{shot.date}T{shot.time}Z"))
    expect column(folder, "pictures", "lane") == shots.map(shot => "{shot.lane}")
    expect column(folder, "pictures", "container") == shots.map(shot => shot.number())
    expect column(folder, "pictures", "read_as") == shots.map(shot => copy shot.container)
  } else {
    expect folder.int_at("pictures.size") == 0
    expect subfolders.flat_map(inner => @shots_in(inner)) == shots
  }

  for list in ["folders", "parents"] {
    expect column(folder, list, "picture_count")
      == column(folder, list, "url").map(link => "{@shots_in(link).size}")
  }

  subfolders
}

// Checks a folder that's reached through `parents`, and all under it. Returns their URLs.
fn Model.expect_tree(self, url: Str, parents: [Text]) -> List<Text> {
  expect column(open(url), "parents", "url") == parents
  var urls: List<Text> = [url]
  for inner in @expect_folder(url) {
    expect not @shots_in(inner).is_empty()
    urls.append(@expect_tree(inner, parents + [urls[0]]))
  }

  urls
}

fn Model.upload_any(edit self, edit rng: random.Rng) {
  date = ["2026-12-31", "2027-01-01", "2027-01-02"][rng.below(3)]
  time = ["00:00:00.000", "23:59:59.999"][rng.below(2)]
  lane = [0, 9, 10][rng.below(3)]
  container = ["", "MSCU", "TGHU7654321"][rng.below(3)]
  reply = upload("taken={date}T{time}Z&lane={lane}&container={container}", "{rng.below(1 << 60)}")
  expect reply.status() == 201
  @shots.push(Shot { id: reply.text_at("id"), date, time, lane, container })
}

// A clerk who goes through the whole tree in small pages, while other things happen.
type Clerk { to_open: List<Text> = ["/folders?size=2"], seen: List<Text> = [] }

fn Clerk.read_a_page(edit self) {
  page = open(@to_open.pop() else return)
  @seen.append(column(page, "pictures", "id"))
  if page.json_at("next") != "null" { @to_open.push(page.text_at("next")) }
  @to_open.append(column(page, "folders", "url").map(url => "{url}?size=2"))
}

table Preference | ways: List<Str>               | order: Str {
  usual          | ["date", "lane", "container"] | "dlc"
  by_lane        | ["lane"]                      | "ld"
  by_container   | ["container", "date"]         | "cd"
}

type SmallLimit = Int where 4 <= it <= 7
type FewDays = Int where 1 <= it <= 3

type Action =
  | uploads
  | next_day
  | next_week
  | set(SmallLimit, Preference, FewDays)
  | hold
  | release
  | corrections
  | power_failure

type Actions = List<Action> where it.size <= 6

fn Model.act(edit self, action: Action, edit rng: random.Rng) {
  match action {
    :uploads => for _ in 0..6 { @upload_any(edit rng) }
    :next_day | :next_week => {
      days = if action is :next_day { 1 } else { 7 }
      pass(day * days)
      for edit shot in @shots { shot.age_in_days += days }
      for edit kept in @holds { kept.days_left = kept.days_left.map(left => left - days) }
      @holds.retain(kept => (kept.days_left else 1) > 0)
    }
    :hold => {
      container = ["MSCU", "TGHU7654321"][rng.below(2)]
      from = ["2026-12-31", "2027-01-02"][rng.below(2)]
      reply = hold("C-1", container, from)
      is_known = @holds.any(it => it.container == container and it.from == from)
      expect reply.status() == if is_known { 200 } else { 201 }
      @holds.retain(it => it.url != hold_url(reply))
      @holds.push(Kept { url: hold_url(reply), container, from })
    }
    :release => if not @holds.is_empty() {
      edit kept = @holds[rng.below(@holds.size)]
      expect client("clerk").delete(kept.url).status() == 200
      kept.days_left = kept.days_left else 7
    }
    :corrections => for edit shot in @shots {
      if rng.below(3) != 0 { continue }
      number = ["", "MSCU", "TGHU7654321"][rng.below(3)]
      by = ["clerk", "admin"][rng.below(2)]
      renumbered = Shot { ..shot, corrections: [number] }
      may_move = by == "admin" and @holds.any(it => it.days_left is none and it.covers(renumbered))
      is_refused =
        number != shot.number() and @holds.any(kept => kept.covers(shot)) and not may_move
      expect correct(open("/pictures/{shot.id}"), number, by).status()
        == if is_refused { 409 } else { 200 }
      if not is_refused { shot.corrections.push(number) }
    }
    :set(limit, preference, keep_days) => {
      too_old = @shots.count(shot => @is_due(shot, keep_days))
      if too_old > 0 {
        expect_would_expire(configure(limit, preference.ways, keep_days), too_old)
      }

      expect configure(limit, preference.ways, keep_days, expire_now: too_old > 0).status() == 200
      self = Model { ..self, limit, order: preference.order, keep_days }
      wait(5s)
    }
    :power_failure => {
      power_loss()
      start([])
    }
  }

  @shots = @shots.filter(shot => not @is_due(shot, @keep_days))
}

test "folders, bookmarks and a long listing agree with a plain list" (seed: u64, actions: Actions) {
  set_time_limit(120s)
  with_server(() => {
    var rng = random.new(seed), model = Model {}, clerk = Clerk {}, bookmarks = List<Text>()
    _ = configure(model.limit, keep_days: model.keep_days)
    for action in [Action.uploads, :hold, :release, :uploads, :next_day, :hold, :uploads] {
      model.act(action, edit rng)
    }

    at_first = model.shots.map(shot => copy shot.id)

    for action in actions {
      for _ in 0..2 { clerk.read_a_page() }
      model.act(action, edit rng)
      model.expect_holds()

      root = "/folders/{model.order}~~"
      expect open("/folders").body == open(root).body
      current = model.expect_tree(root, [])
      bookmarks.push(current[rng.below(current.size)])
      for url in bookmarks {
        _ = model.expect_folder(url)
        expect open(url).json_at("is_current") == "{current.has(url)}"
      }
    }

    while not clerk.to_open.is_empty() { clerk.read_a_page() }
    expect Set.of(clerk.seen).size == clerk.seen.size
    expect model.shots.all(shot => clerk.seen.has(shot.id) or not at_first.has(shot.id))
  })
}

// These are at the ends of months, years and the calendar, and just past them.
const edge_dates: List<Text> = [
  "0000-01-01", "2027-01-09", "2027-01-10", "2027-01-31", "2027-02-01", "2027-02-02", "2027-02-28",
  "2027-12-31", "2028-01-01", "2028-02-28", "2028-02-29", "2028-03-01", "9999-12-30", "9999-12-31",
]

fn edge_shots() -> List<Shot> {
  var shots = List<Shot>()
  for date in edge_dates {
    for (lane, container) in [(3, "MSCU"), (3, "TGHU7654321"), (10, ""), (10, "MSCU")] {
      for time in ["00:00:00.000", "23:59:59.999"] {
        shots.push(Shot { id: "", date, time, lane, container })
      }
    }
  }

  shots
}

// Reads a whole label as a clerk would. If its far end names a day, a month or a year, this returns
// that, after the lane or container that comes before it, as the start of a key.
fn last_date_in(label: Str, first_key: Str, last_key: Str, order: Str) -> Text? {
  fields = last_key.split('_').list()[..order.find('d') else panic("every order has the date")]
  before_date = fields.map(field => "{field}_").join("")

  // What's the same at both ends is only said once, before the dash.
  is_one_day = first_key.starts_with(last_key[..before_date.size + 10])
  far_end = if is_one_day { label } else { label.cut_text("–").1 else label }
  date = try far_end.words()
    .first_where(word => edge_dates.any(date => { word.size >= 4 and date.starts_with(word) }))

  "{before_date}{date}"
}

// Checks which pictures would ever be in a folder's bookmark, and in those under it. `next_start`
// is where the next folder starts, and `outer_dates` are the last dates of its parents' labels.
fn Model.expect_dates(self, url: Str, next_start: Str, outer_dates: [Text]) {
  folder = open(url)
  expect folder.json_at("is_current") == "true"
  keys = @shots_in(url).map(shot => shot.key(@order))
  var dates = copy outer_dates
  if last_date_in(folder.text_at("label"), keys[0], keys[keys.size - 1], @order) is some(date) {
    dates.push(date)
  }

  // It reaches to the next folder, but not past any of those dates.
  start = start_of(url)
  uncut_url = "/folders/{@order}~{start}~{next_start}"
  future = Model { shots: edge_shots() }
  expect future.shots_in(url) == future.shots_in(uncut_url)
    .filter(shot => { dates.all(date => shot.key(@order)[..date.size] <= date) })

  // Stopping there changes no label.
  uncut = open(uncut_url)
  expect folder.text_at("label") == uncut.text_at("label")
  expect column(folder, "folders", "label") == column(uncut, "folders", "label")

  subfolders = column(folder, "folders", "url")
  for at, inner in subfolders {
    inner_next = if at + 1 < subfolders.size { start_of(subfolders[at + 1]) } else { next_start }
    @expect_dates(inner, inner_next, dates)
  }
}

fn start_of(url: Str) -> Str { url.split('~').get(1) else panic("it has 3 parts") }

test "in every order of ways, a bookmark reaches its label's last date and no further" (seed: u64) {
  set_time_limit(120s)
  with_server(() => {
    var rng = random.new(seed), ways: List<Text> = ["date", "lane", "container"]
    rng.shuffle(edit ways)
    ways.truncate(rng.below(4))
    ways.push_unique("date")
    var model = Model { order: ways.map(way => copy way[..1]).join("") }
    _ = configure(model.limit, ways.map(way => way[..]))

    // The fewer kinds of picture there are, the further down the labels go.
    var kinds = edge_shots()
    rng.shuffle(edit kinds)
    kinds.truncate(1 + rng.below(16))
    for number in 0..24 {
      shot = kinds[rng.below(kinds.size)]
      query = "taken={shot.date}T{shot.time}Z&lane={shot.lane}&container={shot.container}"
      model.shots.push(Shot { ..shot, id: upload(query, "truck {number}").text_at("id") })
    }

    root = "/folders/{model.order}~~"
    _ = model.expect_tree(root, [])
    model.expect_dates(root, "", [])
  })
}
