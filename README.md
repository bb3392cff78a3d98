# Folders That Divide Themselves

An HTTP photo store for a container terminal's gate cameras, written in Stet. A folder that gets
crowded divides at a natural boundary, into ranges with labels such as `2027-01-03 lanes 1–4` or
`MAEU–MSCU`, and sparse folders rejoin as old pictures expire. A folder's URL spells out its range,
so a bookmark keeps working after the folder is gone. Claims staff can also look up a container, hold
its pictures so that they don't expire, and correct a number that a camera misread.

## Running it

Build it with `stet build`. Each list of tokens is `name:token` pairs, with commas between them.

```sh
export CAMERA_TOKENS=gate:[REDACTED]
export STAFF_TOKENS=clerk:[REDACTED]
export ADMIN_TOKENS=admin:[REDACTED]
tmp/main
```

It listens on `HOST` and `PORT` (127.0.0.1:8080), and saves to the folder `DATA` (data). Then, with a
JPEG in truck.jpg:

```sh
curl -H 'authorization: Bearer [REDACTED]' -X PUT 127.0.0.1:8080/settings \
  --json '{"limit": 50, "ways": ["date", "lane", "container"], "keep_days": 180}'

curl -H 'authorization: Bearer [REDACTED]' --data-binary @truck.jpg \
  '127.0.0.1:8080/pictures?taken=2027-01-09T10:02:12Z&lane=3&container=MSCU1234565'

curl -H 'authorization: Bearer [REDACTED]' 127.0.0.1:8080/folders
curl -H 'authorization: Bearer [REDACTED]' 127.0.0.1:8080/folders/dlc~2027-01~2027-02

curl -H 'authorization: Bearer [REDACTED]' '127.0.0.1:8080/pictures?container=MSCU1234565'
curl -H 'authorization: Bearer [REDACTED]' 127.0.0.1:8080/holds \
  --json '{"claim": "C-1", "container": "MSCU1234565", "from": "2027-01-09", "to": "2027-01-09"}'
curl -H 'authorization: Bearer [REDACTED]' -X PUT 127.0.0.1:8080/pictures/ID/container \
  --json '{"container": "MSCU1234565"}'
```

## Routes

| Route | Who | What it does |
|-|-|-|
| `POST /pictures?taken=&lane=&container=` | cameras | Stores a JPEG, PNG or WebP of up to 32 MiB. The container is optional. It answers 201, or 200 if the same upload is already there, so a retry is safe |
| `GET /pictures/ID`, `GET /pictures/ID/image` | staff, admins | A picture's details, or the picture |
| `PUT /pictures/ID/container` | staff, admins | Corrects a picture's `container`, and answers with its details |
| `GET /pictures?container=&from=&to=` | staff, admins | A container's `pictures` in order of `taken` and then id, with their `picture_count` |
| `POST /holds` | staff, admins | Holds a `container`'s pictures for a `claim`, with the same `from` and `to`. It answers 201, or 200 if that hold is already there |
| `GET /holds?claim=`, `GET /holds/ID` | staff, admins | The holds in order of claim and then id, or one claim's, or one hold |
| `DELETE /holds/ID` | staff, admins | Releases a hold, which `ends` seven days later |
| `GET /folders` | staff, admins | The root folder |
| `GET /folders/NAME` | staff, admins | A folder, or the range that one used to have |
| `GET /folders/NAME/pictures` | staff, admins | All the pictures under a folder, without its subfolders |
| `GET /settings`, `PUT /settings` | admins | The `limit` on a folder's entries (4 to 10,000), the `ways` to divide (any of `date`, `lane` and `container`, best first), and `keep_days` |

At first the limit is 100, the ways are date, lane and container, and pictures are kept for 90 days.
Dates are UTC's, and lanes are numbers from 0 to 9999.

A folder has a `label`, a `url` to bookmark, a `picture_count`, its `parents`, and either `folders`
or `pictures`. `is_current` is false if browsing from the root no longer gives that URL. A folder fits
on one page, unless you ask for smaller ones with `?size=`. Follow `next` until it's null.

If a folder's label, read with its parents', ends at a day, a month or a year, its link stops at the
end of that, unless the folder ends sooner. So a bookmark to the newest folder takes late pictures
for its dates, and none for later ones. A label such as `All pictures` or `lane 4` goes on taking new
days, and the oldest folder has no start.

A new limit or new ways take a while in a large store. The `PUT` then answers 202, and the settings
show them as `pending` while the old folders go on being served.

An upload's number is read as a lookup's is. Text that a lookup would refuse, such as `MSCU12?4565`,
counts as no number, so the picture is stored as unread, for staff to correct.

If a picture's file is cut short, changed or removed on the disk, its image gets 503, or is cut off if
the damage is far into a large file. Sending the upload again mends it, even if it's held or corrected,
and gets 200 with the same id and details. If there's no room to mend it, that gets 507.

A lookup matches a whole container number, whatever its case, spaces and hyphens. `from` and `to` are
optional, and both included. Each is a time, or a UTC day such as `2027-01-09`, which is taken whole.
Lookups and the list of holds come in pages of the limit, or of `?size=` if that's smaller.

A hold covers every picture that its `lookup` finds, now or later, and a covered picture doesn't
expire. A claim is 1 to 40 letters, digits and hyphens, and may have several holds. A hold can't be
edited. To take back a release, post the hold again before it `ends`. From then on it's gone, and its
pictures expire as usual, which is at once if they're overdue and no other hold covers them. A
picture's `expires` says when it will go, and is null while an unreleased hold covers it.

A correction's number is written as for a lookup, and an empty one makes the picture unread. The
picture then goes by that number in its details, in lookups and in holds. `read_as` is the camera's
number as it was understood, which still decides the picture's folder, and whether an upload is a
retry. The number that a picture has always gets 200. While a hold covers it, another number gets 409
with the code `held`, unless an administrator gives one under which an unreleased hold would cover it.
The picture then leaves its old holds. So to put a slip right, hold the right number first.

A lower `keep_days` that some uncovered pictures have already reached gets 409, with the code
`would_expire` and their number, and changes nothing. To delete them, send it again with `"expire_now": true`, for that request alone.

A picture is kept for `keep_days` from its upload, by the server's clock, so keep that right. If it
jumps ahead, the pictures that then seem old enough go at once, and putting it right brings none
back. If it jumps back, pictures stay that much longer. One that's uploaded while the clock is wrong
keeps the wrong time, so once that's put right, it goes early if the clock was behind, and late if
it was ahead. A released hold's seven days go by the same clock. Pending settings don't.

## What's proved, checked and tested

The proofs are about calls that return, and take the store's word for how its tables work. They share
three gaps, which are only tested:

- Reading a request and writing its reply. That includes the range and cursor in a URL, a number or a
  hold's bounds as they were typed, the statuses, and the details shown for a picture.
- Telling a caller's role from their token.
- Recognizing a camera's retry, by giving the same upload the same id.

Times go by the server's clock, so no proof protects a picture from a clock that's wrong.

**Proved of listings** (src/listing.stet, src/folder.stet and src/folder_routes.stet)

- Follow a listing to its end, and each picture that was in its range throughout comes just once,
  by itself or in one subfolder. That's so however the folders, the limit and the page size change.
- No reply has more entries than the limit, and a folder fits on one page unless you ask for smaller.
- A page's subfolders never overlap, and stay inside its range.
- A reply has its page's pictures and a link to each of its subfolders. The `picture_count` of the
  folder and of each subfolder is the number of pictures filed in its range.
- A subfolder's link leaves out none of the pictures that the subfolder has now. That the link stops
  at its label's last date is only tested, in all 11 orders of ways.

These proofs assume that the store finds the right keys for a range, which is tested. Each call also
checks that the keys it got are in order and in range, and that a label's last date takes in its last
picture. Making a picture's key from its date, lane and container is only tested.

**Proved of dividing** (src/division.stet and src/order.stet)

- The cuts that are chosen for a crowded folder leave no part over the limit, and a folder that fits
  isn't cut. That the stored folders then fit is checked at every change, as below.
- A boundary that's made between two pictures separates them.
- The best cut uses the most preferred way that can divide the folder. It's the roundest cut that
  leaves a quarter of the entries on each side, or the most even if none does. Telling a boundary's
  way and roundness is only tested, and so is that the best cut is the one that's made.

**Proved of every route and job** (src/state.stet, src/settings_routes.stet and src/main.stet)

- A picture isn't removed until `keep_days` after its upload. That's the latest `keep_days`, so once
  a lower one is saved, it applies to the pictures that are already stored.
- A picture's id, times, lane and `read_as` never change, and its file is only replaced by one with
  the same SHA-256. Its number is only corrected at the request of staff or an administrator.
- A picture that a hold covers is never removed, whatever the settings and other holds. Its number
  only changes at an administrator's request, and to one under which an unreleased hold covers it.
- A hold's claim, container and bounds never change, and it stays until seven days after its release.
  That a hold is saved as it was sent, and only released when someone asks, is only tested.
- Without `expire_now`, `PUT /settings` makes no uncovered picture due to expire that wasn't already.
  It's refused as `would_expire` only if it lowers `keep_days` and an uncovered picture is that old,
  and then it changes nothing. The number in the message is only tested.
- Only an administrator changes the settings. `PUT /settings` saves the `keep_days` and the limit that
  were sent, and puts the ways that were sent first. That it accepts valid settings is only tested.
- Ways that have been in force are never dropped, since bookmarks may use them. No others are kept
  for good.
- Each route but `/healthz` needs a token. Which role may use which route is only tested, apart from
  the two rules above on corrections and settings.
- Expiry asks for the room that the store reserves for a full disk or full memory. So do placing,
  releasing and ending a hold, a retry, and clearing away pending ways that were taken back, up to the
  last batch of that. That they then succeed isn't proved. With memory full, the scripts in slow/ place
  and release holds, and expiry was tried by hand. The reserve has never been tried on a full disk.
- Expiry and the end of a hold never raise the number of keys and cuts that the folders are stored as,
  and nor does asking for settings that stay `pending`. Background work on those only raises it if
  there's memory to spare, and then never asks for the reserve. Telling whether there's memory to
  spare is only tested, and so is how much room that leaves for holds.

**Of lookups** (src/lookup.stet), it's proved that a page keeps to the limit and to its `size`. It's
checked on every call that each picture on it matches, and that they're in order and come after the
cursor, so none is repeated. That none is skipped is only tested, and so is the `picture_count`.

**Proved of corrections** (src/state.stet)

- A correction is refused as `held` just when it gives a covered picture another number, and isn't
  an administrator's that puts it under an unreleased hold.
- Once it's accepted, the picture goes by that number. No other picture changes, and no hold or folder.
- Nothing changes if it's refused, or if the picture already has that number. A camera's retry never
  undoes a correction.

**Checked at every change,** which is refused if it breaks one

- Each picture is filed just once, under its own key, in each order of ways that has been in force.
- Pending ways that were taken back are only forgotten once their folders are gone.
- No folder that was added to or widened is over the limit, or over a lower one that's pending, unless
  it only took in an empty folder and is no fuller than it was. A limit that falls more than a
  hundredfold takes two passes, and the first only holds folders to 100.
- A lower limit only takes hold once each folder that has a picture has been found within it, and
  new ways once they have every picture.
- An upload is only taken for a stored picture if it has the same time, lane, `read_as` and bytes.

Folders are stored only as the cuts between them, so there's no way to store a gap or an overlap
(src/tree.stet).

**Only tested:** opening folder after folder from the root ends, and finds each picture once;
bookmarks keep their ranges; `parents` and `is_current`; different uploads get different ids; a
picture is served with its own bytes and type; a retry mends a damaged file; pending settings do take
hold, and old pictures do go, once their last hold has ended, even if the clock is set back meanwhile;
`expires`; the list of holds and their counts; rejoining; labels; that no change has too much to do;
and simulated crashes, power failures and a full disk. One test compares the whole server with a plain
list of pictures, through uploads, corrections, holds, expiries, new settings and power failures.
Another does so for expiry alone, with numbers, holds, settings and the clock changing between its
batches.

## Size

Pictures are files, and their details are kept in memory. On four cores, 300,000 pictures took about
210 MB, arrived at 900 a second, and took 4 seconds to load at a restart. A change of limit or ways
takes a minute or two at that size. Each order of ways that's kept up adds about 7% to the memory,
and slows such a change: with all 11, going from 10,000 to 4 took four minutes for 79,000 pictures.

The index for lookups adds about 5% to that memory, and a second to a restart. With 300,000 pictures
and 5,000 holds, a lookup or a new hold took a millisecond, and uploads were as quick with 270,000
held pictures overdue as with none. Judging a lower `keep_days` looks at each held picture, so with
nearly all of them held, uploads waited up to a second for it. Thousands of holds on a single
container slow the deletion of its other pictures: with 5,000, about 130 went each second.

With 300,000 pictures, a correction took a millisecond. With 5,000 holds on its container, it took
under 4 ms.

Memory grows with the pictures that are kept. Once three quarters of `STET_MEMORY` is in use, uploads
get 507. New ways or a lower limit stop a little sooner, at 74%, and stay `pending` until there's room.
To take them back, send the old settings again, as slow/full_memory.py does. Expiry makes room too, but
in one trial half of the pictures had to go before every upload was accepted. A restart packs the rest
more tightly.

While uploads are refused, holds are placed and released out of the store's reserve, which is about 2%
of the memory. At 64M, with a camera still trying, it had room for 2,000 to 3,700 more holds, whether or
not settings were pending (slow/room_for_holds.py). Then placing and releasing get 507 too, though
expiry goes on.
Corrections don't ask for the reserve, so staff may then get 507 for one. Those that still fit take up
room: after 25,000 of them, there was enough left for about 1,600 holds.

A retry replaces its picture's file, so with memory full it uses the reserve too. Hundreds of retries
all got 200, even once holds got 507. But 5,000 in a few seconds used the reserve up, and some of them
got 507, sound or not. After 40,000, so did every retry and hold.
