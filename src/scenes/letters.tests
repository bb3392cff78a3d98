// Pictures whose contents are a letter each, so that a scene can say which it expects as "abd".
import server/scenarios { Reply, wait }
import ../main { with_server }
import ./steps { browse, column, configure, go_to, hold, jpeg, noon, open, pages, upload }

// The pictures a to h, which the tests of lookups and holds begin with. The limit is 4.
const eight: List<(Text, Text, Int)> = [
  ("MSCU1234565", "2027-01-06T10:00:00Z", 7),
  ("MSCU1234565", "2027-01-07T00:00:00.000Z", 9),
  ("MSCU1234565", "2027-01-07T10:00:00Z", 2),
  ("MSCU1234565", "2027-01-07T23:59:59.999Z", 1),
  ("MSCU1234565", "2027-01-08T00:00:00.000Z", 3),
  ("MSCU123456", "2027-01-07T10:00:00Z", 2),
  ("MSCU1234566", "2027-01-07T10:00:00Z", 2),
  ("", "2027-01-07T10:00:00Z", 2),
]

// Runs a scene after they've been uploaded at noon on 2027-01-09. Each has its letter as contents.
pub fn with_eight(scene: fn()) {
  with_server(() => {
    _ = configure(4)
    go_to(noon("2027-01-09"))
    for at, (container, taken, lane) in eight {
      _ = upload("taken={taken}&lane={lane}&container={container}", "abcdefgh"[at..at + 1])
    }

    scene()
  })
}

// Holds MSCU1234565's pictures of 7 January.
pub fn hold_the_seventh() -> Reply { hold("c-1", from: "2027-01-07", to: "2027-01-07") }

// Tells pictures by the bytes that they're served with.
pub fn letters_of(ids: [Text]) -> Text {
  ids
    .map(id => {
      image = open("/pictures/{id}/image").bytes()
      letter = image.last_items(1).utf8_lossy()
      expect image == jpeg(letter)
      letter
    })
    .join("")
}

pub fn letters_on(page: Reply) -> Text { letters_of(column(page, "pictures", "id")) }

pub fn letters_by_page(url: Str) -> List<Text> { pages(url).map(page => letters_on(page)) }

pub fn letters_for(container: Str) -> Text { letters_on(open("/pictures?container={container}")) }

// Returns the letters of all the pictures that browsing finds, once the server has had time.
pub fn letters_at(moment: Moment) -> Text {
  go_to(moment)
  wait(5s)
  letters_of(browse("/folders"))
}
