# Folders That Divide Themselves

This is an HTTP photo store for a container terminal's gate cameras, written in Stet. The cameras
upload more pictures than one listing can hold, so a folder that gets crowded divides at a natural
boundary, into ranges with labels such as `2027-01-03 lanes 1–4` or `MAEU–MSCU`. Sparse folders rejoin
as old pictures expire. A folder's URL spells out its range, so a bookmark keeps working after the
folder is gone.

Claims staff browse the folders, look up a container, hold its pictures so that they don't expire,
and correct a number that a camera misread. An administrator can do all that, and also sets the size
of a folder, the ways to divide one, and how long pictures are kept.

## Trying it

Run this in a shell at the project's top. It builds the server and starts it on an empty folder,
uploads a picture, finds it, corrects its number, holds it, and stops the server.

```sh
stet build
CAMERA_TOKENS=gate:[REDACTED] \
  STAFF_TOKENS=clerk:[REDACTED] \
  ADMIN_TOKENS=admin:[REDACTED] \
  DATA=$(mktemp -d) tmp/main &
server=$!
curl -s -o /dev/null --retry 10 --retry-connrefused 127.0.0.1:8080/healthz

call_as() {
  caller=$1 route=$2
  shift 2
  curl -sS -w '\n' -H "authorization: Bearer $caller-0123456789abcdef" "127.0.0.1:8080$route" "$@"
}

call_as admin /settings -X PUT --json '{"limit": 50, "ways": ["date", "lane"], "keep_days": 180}'

id=$(printf '\377\330\377\340a truck' |
  call_as gate '/pictures?taken=2027-01-09T10:02:12Z&lane=3&container=MSCU1284565' --data-binary @- |
  sed 's/.*"id":"\([0-9a-f]*\)".*/\1/')

call_as clerk /folders
call_as clerk /folders/dl~2027-01~2027-02
call_as clerk "/pictures/$id/container" -X PUT --json '{"container": "MSCU1234565"}'
call_as clerk '/pictures?container=MSCU1234565'
call_as clerk /holds --json '{"claim": "C-1", "container": "MSCU1234565", "from": "2027-01-09"}'

kill $server
```

The `printf` stands in for a camera, with the first four bytes of a JPEG. To send a real picture, use
`--data-binary @truck.jpg`.

## Running it

The server reads its setup from these environment variables.

| Variable | What it sets |
|-|-|
| `CAMERA_TOKENS`, `STAFF_TOKENS`, `ADMIN_TOKENS` | Who may call. Each has `name:token` pairs, with commas between them |
| `HOST`, `PORT` | Where it listens, which is 127.0.0.1:8080 by default |
| `DATA` | The folder that it saves to, which is `data` by default |
| `DATA_THERE` | Set this to 1 after the first start, so that it won't start if its data is missing |
| `STET_MEMORY` | How much memory it may use, such as `512M` |

### Backups

**To make a backup, stop the server and copy the whole data folder,** as with `cp -a data backup`. The
files whose names begin with `state` have the pictures' details, the holds and the settings, and
`blobs` has the pictures themselves, so you need both. To restore it, start the server with `DATA` set
to a copy of the backup. That was tried by hand, and gave back every picture, hold and setting.
Copying the folder while the server runs hasn't been tried.

**If its `state` files are missing or emptied, the server starts with no pictures or holds,** and only
says so in its log. With `DATA_THERE=1` it refuses to start instead, and exits with 2.

### The clock

Keep the server's clock right, since expiry trusts it. If it jumps ahead, the pictures that then seem
old enough go at once, and putting it right brings none back. If it jumps back, pictures stay that
much longer. One that's uploaded while the clock is wrong keeps the wrong time, so once that's put
right, it goes early if the clock was behind, and late if it was ahead. A released hold's seven days
go by the same clock. Pending settings don't.

### Memory

Pictures are files, and their details are kept in memory. On four cores, 300,000 pictures took about
220 MB, arrived at 900 a second, and took 5 seconds to load at a restart. A change of limit or ways
takes a minute or two at that size. Each order of ways that has ever been in force is kept up for the
sake of its bookmarks, which adds about 7% to the memory and slows such a change. There are 11 orders
in all.

Give the server memory to spare, because it has these limits when memory is full.

- Uploads get 507 once three quarters of `STET_MEMORY` is in use. Expiry goes on and makes room, but in
  one trial half of the pictures had to go before every upload was accepted. A restart packs the rest
  more tightly. With a limit of 10,000 at 64M, uploads got 503 before that point.
- New ways or a lower limit stop a little sooner, at 74%, and stay `pending` until there's room. To
  take them back, send the old settings again.
- New ways in a nearly full store can also take hold, and then stop most uploads until a restart.
- Holds are placed and released out of the store's reserve, which is about 2% of the memory. At 64M it
  had room for 2,000 to 3,700 more holds, whether or not settings were pending. After that, placing
  and releasing get 507 too.
- Corrections may get 507, and those that still fit leave less room for holds.
- Every retry replaces its picture's file, out of the reserve. Hundreds of retries all got 200, but
  thousands can use the reserve up, and then retries and holds get 507.
- At 64M, a page of 3,000 pictures or more can get 503, and in some trials a page of 1,500 did.
  Asking for `?size=1000` works.

## Routes

| Route | Who | What it does |
|-|-|-|
| `POST /pictures?taken=&lane=&container=` | cameras | Stores a JPEG, PNG or WebP of up to 32 MiB. The container is optional. It answers 201, or 200 if the same upload is already there, so a retry is safe |
| `GET /pictures/ID`, `GET /pictures/ID/image` | staff, admins | A picture's details, or the picture |
| `PUT /pictures/ID/container` | staff, admins | Corrects a picture's `container`, and answers with its details |
| `GET /pictures?container=&from=&to=` | staff, admins | A container's `pictures` in order of `taken` and then id, with their `picture_count` |
| `POST /holds` | staff, admins | Holds a `container`'s pictures for a `claim`, with the same `from` and `to`. It answers 201, or 200 if that hold is already there |
| `GET /holds?claim=`, `GET /holds/ID` | staff, admins | The holds in order of claim and then id, or one claim's, or one hold |
| `DELETE /holds/ID` | staff, admins | Releases a hold, which `ends` seven days later |
| `GET /folders` | staff, admins | The root folder |
| `GET /folders/NAME` | staff, admins | A folder, or the range that one used to have |
| `GET /folders/NAME/pictures` | staff, admins | All the pictures under a folder, without its subfolders |
| `GET /settings`, `PUT /settings` | admins | The `limit` on a folder's entries (4 to 10,000), the `ways` to divide (any of `date`, `lane` and `container`, best first), and `keep_days` |
| `GET /healthz` | anyone | Answers 200 while the server is up |

## How it behaves

NOTES.md has the rules that must always hold, and the finer points.

### Uploads

Dates are UTC's, and lanes are numbers from 0 to 9999. An upload's number is read as a lookup's is.
Text that a lookup would refuse, such as `MSCU12?4565`, counts as no number, so the picture is stored
as unread, for staff to correct.

If a picture's file is cut short, changed or removed on the disk, its image gets 503, or is cut off if
the damage is far into a large file. Sending the upload again mends it, even if it's held or corrected,
and gets 200 with the same id and details. The server can't tell a sound file from a damaged one, so
every retry replaces the file. If there's no room for that, the retry gets 507.

### Folders and bookmarks

A folder has a `label`, a `url` to bookmark, a `picture_count`, its `parents`, and either `folders`
or `pictures`. `is_current` is false if browsing from the root no longer gives that URL. A folder fits
on one page, unless you ask for smaller ones with `?size=`. Follow `next` until it's null.

If a folder's label, read with its parents', ends at a day, a month or a year, its link stops at the
end of that, unless the folder ends sooner. So a bookmark to the newest folder takes late pictures
for its dates, and none for later ones. A label such as `All pictures` or `lane 4` goes on taking new
days, and the oldest folder has no start.

### Lookups

A lookup matches a whole container number, whatever its case, spaces and hyphens. `from` and `to` are
optional, and both included. Each is a time, or a UTC day such as `2027-01-09`, which is taken whole.
Lookups and the list of holds come in pages of the limit, or of `?size=` if that's smaller.

### Holds

A hold covers every picture that its `lookup` finds, now or later, and a covered picture doesn't
expire. A claim is 1 to 40 letters, digits and hyphens, and may have any number of holds. A hold can't
be edited. To take back a release, post the hold again before it `ends`. From then on it's gone, and
its pictures expire as usual, which is at once if they're overdue and no other hold covers them.

### Corrections

A correction's number is written as for a lookup, and an empty one makes the picture unread. The
picture then goes by that number in its details, in lookups and in holds. `read_as` is the camera's
number as it was understood, which still decides the picture's folder, and whether an upload is a
retry. So use a lookup, and not the folders, to find all of a container's pictures.

Sending the number that a picture already has always gets 200. While a hold covers the picture, another
number gets 409 with the code `held`, unless an administrator gives one under which an unreleased hold
would cover it. The picture then leaves its old holds. So to put a slip right, hold the right number
first.

### Settings and expiry

At first the limit is 100, the ways are date, lane and container, and pictures are kept for 90 days. A
new limit or new ways take a while in a large store. The `PUT` then answers 202, and the settings show
them as `pending` while the old folders go on being served.

A picture is kept for `keep_days` from its upload, by the server's clock and not the camera's. Its
`expires` says when it will go, and is null while an unreleased hold covers it.

A new `keep_days` applies at once to the pictures that are already stored. A lower one that some
uncovered pictures have already reached gets 409, with the code `would_expire` and their number, and
changes nothing. To delete them, send it again with `"expire_now": true`, for that request alone.

## What's proved, and what's only tested

To check a change, run `stet prove --thorough` and then `stet test --thorough --scripts`.

Below, a rule that's *proved* holds for every input. One that's *checked* is tested by the server as it
runs, which refuses a call or a change that breaks it. One that's *only tested* was tried on samples.

The proofs are about calls that return, and take the store's word for how its tables work. No proof
protects a picture from a clock that's wrong. The proofs also share three gaps, which are only tested:

- Reading a request and writing its reply. That includes the range and cursor in a URL, a number or a
  hold's bounds as they were typed, the statuses, and the details shown for a picture.
- Telling a caller's role from their token.
- Recognizing a camera's retry, by giving the same upload the same id.

### Listings

These are proved in src/listing.stet, src/folder.stet and src/folder_routes.stet.

- Follow a listing to its end, and each picture that was in its range throughout comes just once,
  by itself or in one subfolder. That's so however the folders, the limit and the page size change.
- No reply has more entries than the limit, and a folder fits on one page unless you ask for smaller.
- A page's subfolders never overlap, and stay inside its range.
- A reply has its page's pictures and a link to each of its subfolders. The `picture_count` of the
  folder and of each subfolder is the number of pictures filed in its range.
- A subfolder's link leaves out none of the pictures that the subfolder has now. That the link stops
  at its label's last date is only tested, in all 11 orders of ways.

These proofs assume that the store finds the right keys for a range, which is tested. Each call also
checks that the keys it got are in order and in range, and that a label's last date takes in its last
picture. Making a picture's key from its date, lane and container is only tested.

It's only tested that opening folder after folder from the root ends and finds each picture once, that
bookmarks keep their ranges, and that labels, `parents` and `is_current` are right.

### Dividing and rejoining

These are proved in src/division.stet and src/order.stet.

- The cuts that are chosen for a crowded folder leave no part over the limit, and a folder that fits
  isn't cut. That the stored folders then fit is checked at every change, as below.
- A boundary that's made between two pictures separates them.
- The best cut uses the most preferred way that can divide the folder. It's the roundest cut that
  leaves a quarter of the entries on each side, or the most even if none does. Telling a boundary's
  way and roundness is only tested, and so is that the best cut is the one that's made.

Folders are stored only as the cuts between them, so there's no way to store a gap or an overlap
(src/tree.stet). Rejoining is only tested. These are checked at every change, in src/state/rules.stet.

- Each picture is filed just once, under its own key, in each order of ways that has been in force.
- No folder that was added to or widened is over the limit, or over a lower one that's pending, unless
  it only took in an empty folder and is no fuller than it was. A limit that falls more than a
  hundredfold takes two passes, and the first only holds folders to 100.

### Pictures

- It's proved of every route and job that a picture isn't removed until `keep_days` after its upload.
  That's the latest `keep_days`, so once a lower one is saved, it applies to the stored pictures too.
- It's proved of every route and job that a picture's id, times, lane and `read_as` never change, and
  that its file is only replaced by one with the same SHA-256.
- It's checked that an upload is only taken for a stored picture if it has the same time, lane,
  `read_as` and bytes.

It's only tested that different uploads get different ids, that a picture is served with its own bytes
and type, and that a retry mends a damaged file. So is `expires`, and that old pictures do go once
their last hold has ended, even if the clock is set back meanwhile.

### Lookups and holds

- It's proved that a lookup's page keeps to the limit and to its `size`. It's checked on every call
  that each picture on it matches, and that they're in order and come after the cursor, so none is
  repeated. That none is skipped is only tested, and so is the `picture_count`.
- It's proved of every route and job that a picture which a hold covers is never removed, whatever the
  settings and other holds.
- It's proved of every route and job that a hold's claim, container and bounds never change, and that
  it stays until seven days after its release.

It's only tested that a hold is saved as it was sent, that it's only released when someone asks, and
that the list of holds and their counts are right.

### Corrections

These are proved in src/state/pictures.stet and src/state/rules.stet.

- On every route, a picture's number is only corrected at the request of staff or an administrator. A
  covered picture's only changes at an administrator's, and to one under which an unreleased hold
  covers it.
- A correction is refused as `held` just when it gives a covered picture another number, and isn't
  an administrator's that puts it under an unreleased hold.
- Once it's accepted, the picture goes by that number. No other picture changes, and no hold or folder.
- Nothing changes if it's refused, or if the picture already has that number. A camera's retry never
  undoes a correction.

### Settings and access

These are proved in src/settings_routes.stet, src/state/rules.stet and src/main.stet.

- Without `expire_now`, `PUT /settings` makes no uncovered picture due to expire that wasn't already.
  It's refused as `would_expire` only if it lowers `keep_days` and an uncovered picture is that old,
  and then it changes nothing. The number in the message is only tested.
- Only an administrator changes the settings. `PUT /settings` saves the `keep_days` and the limit that
  were sent, and puts the ways that were sent first. That it accepts valid settings is only tested.
- Ways that have been in force are never dropped, since bookmarks may use them. No others are kept
  for good.
- Each route but `/healthz` needs a token. Which role may use which route is only tested, apart from
  the rules above on corrections and settings.

It's checked at every change that a lower limit only takes hold once each folder that has a picture has
been found within it, and new ways once they have every picture. It's also checked that pending ways
which were taken back are only forgotten once their folders are gone. It's only tested that pending
settings do take hold, even if the clock is set back meanwhile, and that no change has too much to do.

### Full memory and a full disk

- It's proved that expiry asks for the room that the store reserves for a full disk or full memory. So
  do placing, releasing and ending a hold, a retry, and clearing away pending ways that were taken
  back, up to the last batch of that. That they then succeed isn't proved.
- It's proved that expiry and the end of a hold never raise the number of keys and cuts that the
  folders are stored as, and nor does asking for settings that stay `pending`. Background work on those
  only raises it when it's told that there's memory to spare, and then never asks for the reserve.

A simulated shortage has no reserve, so **only the scripts in slow/ check what happens when memory is
really full,** and the two commands above don't run them. Run them by hand, after `stet build`.

- slow/full_memory.py checks that lookups and holds still work, that a correction is either made or
  refused with 507, and that ways which stay pending can be taken back.
- slow/room_for_holds.py checks that 1,000 holds can be placed and released after new settings are
  asked for, that 100 retries succeed, and that pending settings can still be taken back once holds
  have used the reserve up.

**Nothing checks the 74% itself.** With `most_percent_used` in src/state/refiling.stet set to 99, the
tests, the proofs and one run of slow/room_for_holds.py all passed. Expiry with memory full was only
tried by hand, and the reserve has never been tried on a disk that's really full.

### The tests

The scenes in src/scenes/ run the whole server by topic, with simulated crashes, power failures and a
full disk. One of them, in model.tests, compares it with a plain list of pictures, through uploads,
corrections, holds, expiries, new settings and power failures. A test in src/state.tests does so for
expiry alone, with numbers, holds, settings and the clock changing between its batches. The scripts in
test/ run the built server with its largest folder and its largest picture, and with 5,000 holds.
