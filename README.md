# Folders That Divide Themselves

An HTTP photo store for a container terminal's gate cameras, written in Stet. A folder that gets
crowded divides at a natural boundary, into ranges with labels such as `2027-01-03 lanes 1–4` or
`MAEU–MSCU`, and sparse folders rejoin as old pictures expire. A folder's URL spells out its range,
so a bookmark keeps working after the folder is gone.

## Running it

Build it with `stet build`. Each list of tokens is `name:token` pairs, with commas between them.

```sh
export CAMERA_TOKENS=gate:[REDACTED]
export STAFF_TOKENS=clerk:[REDACTED]
export ADMIN_TOKENS=admin:[REDACTED]
tmp/main
```

It listens on `HOST` and `PORT` (127.0.0.1:8080), and saves to the folder `DATA` (data). Then, with a
JPEG in truck.jpg:

```sh
curl -H 'authorization: Bearer [REDACTED]' -X PUT 127.0.0.1:8080/settings \
  --json '{"limit": 50, "ways": ["date", "lane", "container"], "keep_days": 180}'

curl -H 'authorization: Bearer [REDACTED]' --data-binary @truck.jpg \
  '127.0.0.1:8080/pictures?taken=2027-01-09T10:02:12Z&lane=3&container=MSCU1234565'

curl -H 'authorization: Bearer [REDACTED]' 127.0.0.1:8080/folders
curl -H 'authorization: Bearer [REDACTED]' 127.0.0.1:8080/folders/dlc~2027-01~2027-02
```

## Routes

| Route | Who | What it does |
|-|-|-|
| `POST /pictures?taken=&lane=&container=` | cameras | Stores a JPEG, PNG or WebP of up to 32 MiB. The container is optional. It answers 201, or 200 if the same upload is already there, so a retry is safe |
| `GET /pictures/ID`, `GET /pictures/ID/image` | staff, admins | A picture's details, or the picture |
| `GET /folders` | staff, admins | The root folder |
| `GET /folders/NAME` | staff, admins | A folder, or the range that one used to have |
| `GET /folders/NAME/pictures` | staff, admins | All the pictures under a folder, without its subfolders |
| `GET /settings`, `PUT /settings` | admins | The `limit` on a folder's entries (4 to 10,000), the `ways` to divide (any of `date`, `lane` and `container`, best first), and `keep_days` |

A folder has a `label`, a `url` to bookmark, a `picture_count`, its `parents`, and either `folders`
or `pictures`. `is_current` is false if it can no longer be reached from the root. A folder fits on
one page, unless you ask for smaller ones with `?size=`. Follow `next` until it's null.

A new limit or new ways take a while in a large store. The `PUT` then answers 202, and the settings
show them as `pending` while the old folders go on being served.

## What's proved, checked and tested

**Proved**

- No page of a listing has more entries than the page size. That the size is within the limit is
  checked on every call.
- The subfolders that a page is made from never overlap, and together have every key from its cursor
  to the next page's. Each picture that's fetched for a page is on it once, or else comes at or after
  the next page's cursor. That what's fetched from the store is in order and in range is checked on
  every call. That the fetch misses nothing, and that only empty subfolders are left out, are only
  tested.
- A boundary that's made between two pictures separates them.
- Each cut uses the most preferred way that the folder can be divided by. If that way can leave a
  quarter of the entries on each side, it's the roundest cut that does, and otherwise the most even.
  Working out a boundary's way and roundness is only tested.
- No route or job edits a picture, or removes one that's younger than `keep_days`.
- No route or job drops an order of ways that bookmarks may use.

The last two take the store's word for how its tables work.

**Checked at every change,** which is refused if it breaks one: each order's tree has one key for
each picture, and no folder that was added to or widened is over the limit. Folders are stored only as
the cuts between them, so there's no way to store a gap or an overlap (src/tree.stet).

**Only tested:** browsing from the root finds each picture once; whole listings repeat and skip
nothing while folders divide and rejoin; bookmarks keep their ranges; a lowered limit reaches every
folder; rejoining; labels; who may call what; and crashes, power failures and a full disk.

## Size

Pictures are files, and their details are kept in memory. On four cores, 300,000 pictures took about
210 MB, arrived at 900 a second, and took 4 seconds to load at a restart. A change of limit or ways
took one or two minutes. Memory grows with the pictures that are kept, and once three quarters of it
is in use, uploads get 507 until some expire.
