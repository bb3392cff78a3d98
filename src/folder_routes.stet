// The routes for browsing.
import error
import json { Json }
import server/http { Request }
import server/verbs { Verbs }
import ./bookmark { Bookmark }
import ./callers { Reader }
import ./label { Spine }
import ./listing { Cursor }
import ./order { Order, id_in }
import ./picture_routes { PictureView }
import ./range { Range, everything }
import ./state { State, database }
import ./tree { Tree, picture_level }

pub fn add_routes(edit router: http.Router<Text>) {
  router.read("GET /folders", open_root)
  router.read("GET /folders/:name", open)
  router.read("GET /folders/:name/pictures", open_flat)
}

type PageSize = Int where it >= 1
data FirstPage is http.Query { size: PageSize? }
data AnyPage is http.Query { size: PageSize?, cursor: Text? }

data FolderLink { label: Text, url: Text, picture_count: Int }

data FolderView {
  label: Text,
  url: Text,
  picture_count: Int,
  is_current: Bool,  // whether one can still get here from the root
  parents: List<FolderLink>,
  folders: List<FolderLink>,
  pictures: List<PictureView>,
  next: Text?,
}

FolderView is Json { writes_null = true }

fn open_root(_: Reader, request: Request, wanted: FirstPage) -> FolderView {
  database.read(request, state => {
    view(state, Bookmark { order: state.layout.order, range: everything }, none, wanted.size)
  })
}

fn open(_: Reader, request: Request, name: Str, wanted: AnyPage) -> FolderView {
  folder = error.found(Bookmark.parse(name))
  cursor: Cursor? = if wanted.cursor is some(text) {
    error.check_field("cursor", folder.parse_cursor(text), "isn't a place in this folder")
  } else {
    none
  }

  database.read(request, state => view(state, folder, cursor, wanted.size))
}

// Lists the pictures of a folder and all its subfolders.
fn open_flat(_: Reader, request: Request, name: Str, wanted: FirstPage) -> FolderView {
  folder = error.found(Bookmark.parse(name))
  cursor = Cursor { kind: :pictures, start: folder.range.start }
  database.read(request, state => view(state, folder, cursor, wanted.size))
}

fn view(state: State, folder: Bookmark, cursor: Cursor?, size: PageSize?) -> FolderView {
  Bookmark { order, range } = folder
  if not state.orders.has(order) { fail error.not_found() }

  tree = state.tree
  limit = state.layout.limit
  place = cursor else listing.first_cursor(tree, order, range, limit)
  page = listing.page(tree, order, range, limit, place, min(size else limit, limit))
  size_query = if size is some(entries) { "&size={entries}" } else { "" }

  trail = listing.trail(tree, order, range, limit)
  own_spine = spine(tree, order, range)
  FolderLink { label, url, picture_count } = link(tree, order, range, Spine {})
  FolderView {
    label,
    url,
    picture_count,
    is_current: order == state.layout.order and trail.has(range),
    parents: trail
      .filter(parent => parent != range)
      .map(parent => link(tree, order, parent, Spine {})),
    folders: page.folders.map(subfolder => link(tree, order, subfolder, own_spine else Spine {})),
    pictures: page.keys.map(key => {
      id = id_in(key)
      PictureView.of(id, state.pictures.get(id) else panic("a filed picture is stored"))
    }),
    next: page.next.map(next => "{folder.page_url(next)}{size_query}"),
  }
}

fn link(tree: Tree, order: Order, range: Range, parent: Spine) -> FolderLink {
  FolderLink {
    label: spine(tree, order, range)?.label(order, parent) else "No pictures",
    url: Bookmark { order, range }.url(),
    picture_count: tree.count(order, picture_level, range),
  }
}

// Returns none for a range whose pictures are all gone.
fn spine(tree: Tree, order: Order, range: Range) -> Spine? {
  if range == everything { return Spine {} }
  (first, last) = try tree.first_and_last(order, range)
  Spine.of(order, range, first, last)
}
