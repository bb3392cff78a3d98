# Reviews

## 2027-01-09, of 257c6ae

One bug, which is rare and loses no pictures. Whatever needed another date was seen in the simulator,
with the committed code and tests that weren't kept.

### Bug: a change of limit or ways stalls if the clock is set back while it's pending

- **Input.** Upload 900 pictures, in lanes 1 to 900, with the usual settings. Put the server's clock
  a day ahead. `PUT /settings` with `{"limit": 4, "ways": ["lane"], "keep_days": 90}`, which gets 202.
  While that's `pending`, put the clock right.
- **Right answer.** The new settings take hold in seconds, as they do if the clock is left alone.
  README.md says that a change takes a minute or two for 300,000 pictures, and that a clock which
  jumps back only makes pictures and holds stay longer.
- **What it did.** 23 hours later they were still `pending`, and the root had 98 subfolders. Sending
  the same settings again got 202 and didn't help, and nor did a restart. With a jump of 30 days, it
  ended after 30 days. Sending other settings, and then these again, ended it at once.

### For the owner to decide

Each of these was seen. They follow the tickets or the notes, or no rule covers them, but they could
hurt a user.

1. **A slip in a correction can lose a picture for good.** A picture of TGHU7654321 is corrected by
   mistake to MSCU1234565, which is held. Putting it right gets 409, and a hold on TGHU7654321 doesn't
   cover it. After 91 days the hold on MSCU1234565 is released. Putting it right gets 409 until that
   ends, and 404 from then on, since the picture is overdue. So there's never a time to mend it. It
   only survives if someone keeps holding the wrong number. Should an administrator be able to undo it?
2. **A corrected picture isn't in its number's folder** (the open question in NOTES.md). With the ways
   `["container"]`, MSCU1234565's folder had 3 of its 4 pictures, and the other was in "unread". A
   clerk who browses gets no sign of it. The lookup is the way to find them all.
3. **A camera's retry doesn't mend a damaged picture.** With a picture's file cut short, changed or
   removed on the disk, its image gets 503. Sending the upload again gets 200, and the image still
   gets 503, so a camera would drop the last good copy.
4. **A picture is refused for a number that's badly written.** An upload with `MSCU 123456-5` or
   `MSCU12?4565` gets 400, though lookups and corrections take the first. README.md doesn't say how a
   camera must write it. Should such a picture be kept, as unread if need be?
5. **Two ways to lose pictures with no warning remain,** as README.md allows. A clock that was a year
   ahead for seconds ended a released hold and deleted its pictures. A `keep_days` of 11, sent when
   the pictures were 10 days old, got 200, and the uncovered one went the next day.

### Also tried, with no bug found

- **On the built server:** a stranger and the wrong roles; the years 0 and 9999, leap seconds, offsets
  and parts of a millisecond; numbers and claims that begin with one another; odd and very long
  bookmarks and cursors; a repeated upload or hold; and an upload that's cut off.
- **At the largest sizes:** dividing a folder of 10,000 in all 11 orders at once, a page of 9,648
  subfolders, and 10,000 pictures under 10,000 released holds. Each reply took under a second.
- **With memory full at 64M:** 5,000 corrections all fitted, so I didn't see the 507 that README.md
  warns of. Holds got 507 after 5,752, and a restart then kept every picture and hold.
- **In a copy with days of a quarter of a second:** six callers at once uploaded 88,000 pictures,
  corrected, held, released, browsed and changed the settings, through 24 kills. Just the covered
  pictures were left, each with its file. Labels and rejoining looked right after 96% had expired.
  While 100,000 pictures with one `taken` date expired together, an upload with that same date waited
  20 seconds and got 503. The next went through.
- **Not tried:** a disk that's really full.

## 2027-01-09, a second review, of c11665f

One more bug, which needs full memory and can lose pictures. The code hasn't changed, so the bug and
the questions above still stand. All of this was seen on the built server. Pictures that were nearly
90 days old were first put in its data by a copy that backdates uploads, which wasn't kept.

### Bug: new ways that fill the memory leave no room to place or release a hold

- **Input.** With `STET_MEMORY=64M`, upload until uploads keep getting 507, at about 69,000 pictures.
  `PUT /settings` with `{"limit": 100, "ways": ["container", "date"], "keep_days": 90}`, which gets 202
  and stays `pending`. Let a camera go on trying an upload each second. After a minute, post the
  store's first hold, such as `{"claim": "C-1", "container": "MSCU1234565"}`.
- **Right answer.** 201. Rule 16 says that holds work while full memory refuses uploads, and README.md
  says that the reserve has room for about 4,000 of them at 64M. It names only corrections as taking
  from that. With the ways left alone, about 5,000 fitted.
- **What it did.** 507. In each of seven runs, a hold was posted every second for a minute, and at
  most one was accepted. Expiry went on, so 29 or all of the 30 pictures that the holds were for were
  deleted when they fell due. With the ways left alone, all 30 were kept.
- **Other runs.** Releasing a hold got 507 too. At 256M it was the same with 288,000 pictures, though
  uploads were still being accepted when the ways were sent. With no uploads being tried, most holds
  got through. Taking the ways back let holds in again, and so did a restart.

### For the owner to decide

1. **A change of ways can stop the cameras until a restart.** At 64M with 67,000 pictures, uploads
   were accepted. New ways got 202, with no warning, and took hold, and then every upload got 507.
   A minute after the old ways were back, they still did. A restart let them in again. Should ways be
   refused if there's no room for them?
2. **README.md doesn't mention backups, or `DATA_THERE=1`.** With the store's `state` files missing or
   emptied, the server started with no pictures and no holds. With its journal cut short at the end,
   it started without the last nine pictures and the last hold. Only the log says so. That's the
   library's way of starting, but a claim's evidence depends on it.
3. **With memory full, a large folder can't be opened.** At 64M with a limit of 10,000, a page of
   10,000 pictures got 503 every time. README.md names only writes as being refused.

### Also tried, with no bug found

- **Upgrades:** data from f60f83c, 1831b9e and ece0f52, each stopped or killed with 6,000 pictures and
  ways pending. Bookmarks, a cursor, holds, retries, lookups and corrections all worked afterward.
  Each older build then refused to start, and harmed nothing.
- **Folders against a separate model:** about 200,000 pages, with limits of 4 to 600 and random ways,
  while pictures came and expired. They had ties, leap days, partial numbers and the number `UNREAD`.
  No page was over the limit, no listing or old bookmark repeated or skipped a picture, and no two
  labels on a page were the same.
- **Uploads:** 600 stalled at once, 4,000 retries of 1 MiB, chunked, gzipped and empty bodies, and one
  `idempotency-key` for different bytes, which gets 409. None left a file behind.
- **The data folder:** a second server on it, a journal that's damaged in the middle, and the folder
  or its pictures reached through a link.
- **With memory full:** a retry still gets 200, and 68,000 pictures expired on time, leaving the held
  ones. Ways that were stuck didn't hold up expiry, and could be taken back even when holds got 507.
- **Not tried:** a disk that's really full, and making or restoring a backup.
