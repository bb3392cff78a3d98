# Folders That Divide Themselves

An HTTP photo store for a container terminal's gate cameras, written in Stet. A folder that gets
crowded divides at a natural boundary, into ranges with labels such as `2027-01-03 lanes 1–4` or
`MAEU–MSCU`, and sparse folders rejoin as old pictures expire. A folder's URL spells out its range,
so a bookmark keeps working after the folder is gone. Claims staff can also look up a container, hold
its pictures so that they don't expire, and correct a number that a camera misread.

## Running it

Build it with `stet build`. Each list of tokens is `name:token` pairs, with commas between them.

```sh
export CAMERA_TOKENS=gate:[REDACTED]
export STAFF_TOKENS=clerk:[REDACTED]
export ADMIN_TOKENS=admin:[REDACTED]
tmp/main
```

It listens on `HOST` and `PORT` (127.0.0.1:8080), and saves to the folder `DATA` (data). Then, with a
JPEG in truck.jpg:

```sh
curl -H 'authorization: Bearer [REDACTED]' -X PUT 127.0.0.1:8080/settings \
  --json '{"limit": 50, "ways": ["date", "lane", "container"], "keep_days": 180}'

curl -H 'authorization: Bearer [REDACTED]' --data-binary @truck.jpg \
  '127.0.0.1:8080/pictures?taken=2027-01-09T10:02:12Z&lane=3&container=MSCU1234565'

curl -H 'authorization: Bearer [REDACTED]' 127.0.0.1:8080/folders
curl -H 'authorization: Bearer [REDACTED]' 127.0.0.1:8080/folders/dlc~2027-01~2027-02

curl -H 'authorization: Bearer [REDACTED]' '127.0.0.1:8080/pictures?container=MSCU1234565'
curl -H 'authorization: Bearer [REDACTED]' 127.0.0.1:8080/holds \
  --json '{"claim": "C-1", "container": "MSCU1234565", "from": "2027-01-09", "to": "2027-01-09"}'
curl -H 'authorization: Bearer [REDACTED]' -X PUT 127.0.0.1:8080/pictures/ID/container \
  --json '{"container": "MSCU1234565"}'
```

## Routes

| Route | Who | What it does |
|-|-|-|
| `POST /pictures?taken=&lane=&container=` | cameras | Stores a JPEG, PNG or WebP of up to 32 MiB. The container is optional. It answers 201, or 200 if the same upload is already there, so a retry is safe |
| `GET /pictures/ID`, `GET /pictures/ID/image` | staff, admins | A picture's details, or the picture |
| `PUT /pictures/ID/container` | staff, admins | Corrects a picture's `container`, and answers with its details |
| `GET /pictures?container=&from=&to=` | staff, admins | A container's `pictures` in order of `taken` and then id, with their `picture_count` |
| `POST /holds` | staff, admins | Holds a `container`'s pictures for a `claim`, with the same `from` and `to`. It answers 201, or 200 if that hold is already there |
| `GET /holds?claim=`, `GET /holds/ID` | staff, admins | The holds in order of claim and then id, or one claim's, or one hold |
| `DELETE /holds/ID` | staff, admins | Releases a hold, which `ends` seven days later |
| `GET /folders` | staff, admins | The root folder |
| `GET /folders/NAME` | staff, admins | A folder, or the range that one used to have |
| `GET /folders/NAME/pictures` | staff, admins | All the pictures under a folder, without its subfolders |
| `GET /settings`, `PUT /settings` | admins | The `limit` on a folder's entries (4 to 10,000), the `ways` to divide (any of `date`, `lane` and `container`, best first), and `keep_days` |

A folder has a `label`, a `url` to bookmark, a `picture_count`, its `parents`, and either `folders`
or `pictures`. `is_current` is false if browsing from the root no longer gives that URL. A folder fits
on one page, unless you ask for smaller ones with `?size=`. Follow `next` until it's null.

If a folder's label, read with its parents', ends at a day, a month or a year, its link stops at the
end of that, unless the folder ends sooner. So a bookmark to the newest folder takes late pictures
for its dates, and none for later ones. A label such as `All pictures` or `lane 4` goes on taking new
days, and the oldest folder has no start.

A new limit or new ways take a while in a large store. The `PUT` then answers 202, and the settings
show them as `pending` while the old folders go on being served.

A lookup matches a whole container number, whatever its case, spaces and hyphens. `from` and `to` are
optional, and both included. Each is a time, or a UTC day such as `2027-01-09`, which is taken whole.
Lookups and the list of holds come in pages of the limit, or of `?size=` if that's smaller.

A hold covers every picture that its `lookup` finds, now or later, and a covered picture doesn't
expire. A claim is 1 to 40 letters, digits and hyphens, and may have several holds. A hold can't be
edited. To take back a release, post the hold again before it `ends`. From then on it's gone, and its
pictures expire as usual, which is at once if they're overdue and no other hold covers them. A
picture's `expires` says when it will go, and is null while an unreleased hold covers it.

A correction's number is written as for a lookup, and an empty one makes the picture unread. The
picture then goes by that number in its details, in lookups and in holds. `read_as` is what the camera
sent, which still decides the picture's folder, and whether an upload is a retry. While a hold covers
a picture, another number gets 409 with the code `held`. The number that it has always gets 200.

A lower `keep_days` that some uncovered pictures have already reached gets 409, with their number, and
changes nothing. To delete them, send it again with `"expire_now": true`, for that request alone.

A picture is kept for `keep_days` from its upload, by the server's clock, so keep that right. If it
jumps ahead, the pictures that then seem old enough go at once, and putting it right brings none
back. If it jumps back, pictures stay that much longer. One that's uploaded while the clock is wrong
keeps the wrong time, so once that's put right, it goes early if the clock was behind, and late if
it was ahead. A released hold's seven days go by the same clock.

## What's proved, checked and tested

The proofs are about calls that return, and take the store's word for how its tables work.

**Proved of listings** (src/listing.stet, src/folder.stet and src/folder_routes.stet)

- A listing that's followed to its end has each picture that was in its range throughout just once,
  by itself or in one subfolder, however the folders, the limit and the page size change meanwhile.
- No reply has more entries than the limit, and a folder that's opened at that size has no next page.
- A page's subfolders never overlap, and stay inside its range.
- A reply has its page's pictures and a link to each of its subfolders, and the `picture_count` of
  the folder and of each subfolder is the number of pictures filed in its range.
- A subfolder's link may stop before the subfolder does, but it leaves out none of the pictures that
  are there. That it stops at its label's last date is only tested, in all 11 orders of ways.

These suppose that the store compares a walk's bounds with its keys as tuples. The prover can't
derive that for keys like ours, so it's tested. That the keys which the store returns are in order
and in range is checked on every call, and so is that a label's last date takes in its last picture.
The proofs start from a range and a cursor, so writing those in a URL and reading them back is only
tested, and so is giving each picture the right key.

**Proved of dividing** (src/division.stet and src/order.stet)

- The cuts that are chosen for a crowded folder leave no part over the limit, and a folder that fits
  isn't cut. That the stored folders then fit is checked at every change, as below.
- A boundary that's made between two pictures separates them.
- The best cut uses the most preferred way that the folder can be divided by. If that way can leave
  a quarter of the entries on each side, it's the roundest cut that does, and otherwise the most
  even. Working out a boundary's way and roundness is only tested, as is that each cut is the best.

**Proved of every route and job** (src/state.stet, src/settings_routes.stet and src/main.stet)

- None removes a picture until `keep_days` after its upload. A change that sets `keep_days` is held to
  the longer of the old time and the new.
- None changes a picture's id, bytes, times or lane, or what the camera read. Only its corrected number
  can change, and only at the request of staff or an administrator.
- None removes or corrects a picture that a hold covers, whatever the settings and the other holds are.
- None edits a hold's claim, container or bounds, or removes it before its `ends`. That's only ever
  set to seven days after a release, or cleared before then. That a hold is saved with the container
  and bounds that were sent is only tested.
- Without `expire_now`, `PUT /settings` makes no uncovered picture due to expire that wasn't already.
  It's refused for that only if it lowers `keep_days` and an uncovered picture is that old, and then
  changes nothing. The status and the number in the message are only tested.
- Only an administrator's request changes `keep_days`, or asks for another limit or other ways.
  `PUT /settings` never saves a time or a limit other than the one that was sent, and the ways that
  were sent come first. That it accepts valid settings is only tested.
- None drops an order of ways that bookmarks may use, or keeps one that has never been in force.
- Each route but `/healthz` needs a token. Which role may use which is only tested.
- Expiry asks for the store's reserve, so that it can go on when the disk or the memory is full, and
  so do placing, releasing and ending a hold, and the job that takes down the tree of withdrawn ways.
  The simulated disk has no reserve, so slow/full_memory.py places and releases holds with memory
  full, and expiry was tried that way by hand.

**Of lookups** (src/lookup.stet), it's proved that a page keeps to the limit and to its `size`. It's
checked on every call that each picture on it matches, and that they're in order and come after the
cursor, so none is repeated. That none is skipped is only tested, as is writing a cursor in a URL.

**Of corrections** (src/state.stet), it's proved that one is refused just when it's another number for
a covered picture, and that otherwise the picture then goes by that number. It changes no other picture,
no hold and no folder. A refusal changes nothing, and nor does the number that the picture has, or a
camera's retry. Reading the number from the request, the statuses and the details shown are only tested.

**Checked at every change,** which is refused if it breaks one

- Each order's tree has one key for each picture, and that's the picture's own.
- Ways that were withdrawn while they were pending are only forgotten once their tree is gone.
- No folder that was added to or widened is over the limit, or over the lower one that folders are
  being divided to. A limit that falls more than a hundredfold takes two passes, by way of 100.
- A lower limit only takes hold once each folder that has a picture has been found within it, and
  new ways once their tree has every picture. Each batch of a refiling checks its own share.
- An upload is only taken for a stored picture if it has the same time, lane, `read_as` and bytes.

Folders are stored only as the cuts between them, so there's no way to store a gap or an overlap
(src/tree.stet).

**Only tested:** opening folder after folder from the root ends, and finds each picture once;
bookmarks keep their ranges; `parents` and `is_current`; different uploads get different ids; a
picture is served with its own bytes and type; a refiling ends, and old pictures do go, once their
last hold has ended; `expires`; the list of holds and their counts; rejoining; labels; that no change
has too much to do; and crashes, power failures and a full disk. One test compares the whole server
with a plain list of pictures, through uploads, corrections, holds, expiries, new settings and power
failures. Another does so for expiry alone, with numbers, holds, settings and the clock changing
between its batches.

## Size

Pictures are files, and their details are kept in memory. On four cores, 300,000 pictures took about
210 MB, arrived at 900 a second, and took 4 seconds to load at a restart. A change of limit or ways
takes a minute or two at that size. Each order of ways that's kept up adds about 7% to the memory,
and slows such a change: with all 11, going from 10,000 to 4 took four minutes for 79,000 pictures.

The index for lookups adds about 5% to that memory, and a second to a restart. With 300,000 pictures
and 5,000 holds, a lookup or a new hold took a millisecond, and uploads were as quick with 270,000
held pictures overdue as with none. Judging a lower `keep_days` looks at each held picture, so with
nearly all of them held, uploads waited up to a second for it. Thousands of holds on a single
container slow the deletion of its other pictures: with 5,000, about 130 went each second.

With 300,000 pictures, a correction took a millisecond. With 5,000 holds on its container, it took
under 4 ms.

Memory grows with the pictures that are kept. Once three quarters of `STET_MEMORY` is in use, uploads
get 507, and a new layout may stay `pending`. To take one back, send the old settings again, as
slow/full_memory.py does. Expiry makes room too, but in one trial half of the pictures had to go
before every upload was accepted. A restart packs the rest more tightly.

While uploads are refused, holds are placed and released out of the store's reserve. At 64M that had
room for about 4,000 more holds, and then placing and releasing got 507 too, though expiry went on.
Corrections don't ask for the reserve, so staff may then get 507 for one. Those that still fit take up
room: after 25,000 of them, there was enough left for about 1,600 holds.
