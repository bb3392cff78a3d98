// The routes for browsing.
import error
import json { Json }
import server/http { Request }
import server/verbs { Verbs }
import ./bookmark { Bookmark }
import ./callers { Clerk }
import ./folder { Folder, has_none_from, is_trimmed }
import ./label { Spine }
import ./listing { Cursor }
import ./order { Order, id_in }
import ./paging { PageSize, page_size, size_query }
import ./picture { id_size }
import ./picture_routes { PictureView }
import ./range { Range, everything }
import ./state { State, database }
import ./tree { Tree, largest_count, picture_level, walks_keep_bounds }

pub fn add_routes(edit router: http.Router<Text>) {
  router.read("GET /folders", open_root)
  router.read("GET /folders/:name", open)
  router.read("GET /folders/:name/pictures", open_flat)
}

data FirstPage is http.Query { size: PageSize? }
data AnyPage is http.Query { size: PageSize?, cursor: Text? }

data FolderLink { label: Text, url: Text, picture_count: Int }

data FolderView {
  label: Text,
  url: Text,
  picture_count: Int,
  is_current: Bool,  // whether one can still get here from the root
  parents: List<FolderLink>,
  folders: List<FolderLink>,
  pictures: List<PictureView>,
  next: Text?,
}

FolderView is Json { writes_null = true }

fn open_root(_: Clerk, request: Request, wanted: FirstPage) -> FolderView {
  now = Clock.now()
  database.read(request, state => {
    view(state, Bookmark { order: state.layout.order, range: everything }, none, wanted.size, now)
  })
}

fn open(_: Clerk, request: Request, name: Str, wanted: AnyPage) -> FolderView {
  folder = error.found(Bookmark.parse(name))
  cursor: Cursor? = if wanted.cursor is some(text) {
    error.check_field("cursor", folder.parse_cursor(text), "isn't a place in this folder")
  } else {
    none
  }

  now = Clock.now()
  database.read(request, state => view(state, folder, cursor, wanted.size, now))
}

// Lists the pictures of a folder and all its subfolders.
fn open_flat(_: Clerk, request: Request, name: Str, wanted: FirstPage) -> FolderView {
  folder = error.found(Bookmark.parse(name))
  cursor = Cursor { kind: :pictures, start: folder.range.start }
  now = Clock.now()
  database.read(request, state => view(state, folder, cursor, wanted.size, now))
}

fn view(
  state: State,
  folder: Bookmark,
  cursor: Cursor?,
  size: PageSize?,
  now: Moment,
) -> FolderView {
  claim fails == not state.orders.has(folder.order)
  claim if succeeds {
    result.pictures.size + result.folders.size <= state.layout.limit
  }

  // Unless a smaller page is asked for, a folder that's opened is all there.
  claim if succeeds and walks_keep_bounds() and cursor is none {
    result.next is none or size is some(entries) and entries < state.layout.limit
  }

  // The reply is a page of this folder, from the cursor or else from its start, with nothing added
  // or left out.
  claim if succeeds {
    any listing.page(tree, order, range, _, place, _) returned page {
      identical(tree, state.tree)
        and order == folder.order
        and range == folder.range
        and place.start == (cursor?.start else folder.range.start)
        and place.kind == (cursor?.kind else place.kind)
        and result.shows(page, tree, folder)
    }
  }

  Bookmark { order, range } = folder
  if not state.orders.has(order) { fail error.not_found() }

  tree = state.tree
  limit = state.layout.limit
  place = cursor else listing.first_cursor(tree, order, range, limit)
  page = listing.page(tree, order, range, limit, place, page_size(size, limit))

  // The URL is that of a folder in the tree, or else of a range that stands by itself.
  trail = Folder.trail(tree, order, range, limit)
  in_tree = trail.last_where(it => it.range == range)
  own = in_tree else Folder(tree, order, range, range.end)
  prove every piece in page.folders { has_none_from(own.range.end, piece, tree, order) }
  subfolders = page.folders.map(piece => own.subfolder(tree, order, piece, range.end))
  links = subfolders.map(subfolder => link(tree, order, subfolder, own.spine else Spine {}))
  FolderView {
    label: own.label(order),
    url: folder.url(),
    picture_count: tree.count(order, picture_level, range),
    is_current: order == state.layout.order and in_tree is not none,
    parents: trail
      .filter(parent => parent.whole != own.whole)
      .map(parent => link(tree, order, parent, Spine {})),
    folders: links,
    pictures: PictureView.of_all(state, page.keys.map(key => copy id_in(key)), now),
    next: page.next.map(next => "{folder.page_url(next)}{size_query(size)}"),
  }
}

spec fn FolderView.shows(self, page: listing.Page, tree: Tree, folder: Bookmark) -> Bool {
  @pictures.size == page.keys.size
    and @folders.size == page.folders.size
    and (@next is none) == (page.next is none)
    and @url == folder.url()
    and is_count_of(@picture_count, tree, folder.order, folder.range)
    and every at, key in page.keys { @pictures[at].id == key[key.size - id_size..] }
    and every at, range in page.folders { @folders[at].leads_to(range, tree, folder.order) }
}

// The link's range may end sooner than the piece of the listing does, but it has the same pictures.
spec fn FolderLink.leads_to(self, piece: Range, tree: Tree, order: Order) -> Bool {
  any range: Range {
    @url == Bookmark { order, range }.url()
      and is_count_of(@picture_count, tree, order, range)
      and is_trimmed(range, piece, tree, order)
  }
}

spec fn is_count_of(count: Int, tree: Tree, order: Order, range: Range) -> Bool {
  if walks_keep_bounds() {
    count == min(tree.pictures_in(order, range), largest_count)
  } else {
    true
  }
}

fn link(tree: Tree, order: Order, folder: Folder, parent: Spine) -> FolderLink {
  claim result.url == Bookmark { order, range: folder.range }.url()
  claim is_count_of(result.picture_count, tree, order, folder.range)

  FolderLink {
    label: folder.label(order, parent),
    url: Bookmark { order, range: folder.range }.url(),
    picture_count: tree.count(order, picture_level, folder.range),
  }
}
