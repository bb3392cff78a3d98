# Notes

## Open questions

- **May the server use the library's server/blobs, to tell a sound file from a damaged one?** This kit
  leaves that module out, and nothing else in it can read a stored file. So every retry replaces the
  file, out of the reserve when memory is full. Thousands of retries then use that up, and a sound
  picture's retry gets 507 where the ticket wants 200. Rule 18 came first. With `blobs.read`, a sound
  picture's retry would need no room.

## Rules that must always hold

1. Every picture appears in exactly one folder.
2. No folder has more entries than the limit, whether they're pictures or subfolders.
3. Sibling folders never overlap.
4. A listing that I continue never repeats or skips a picture that was there throughout, whatever
   was divided or rejoined between its pages.
5. My bookmark always leads to the same range of pictures, even once its folder is gone.
6. A picture that was accepted stays until it expires. A correction never changes its id, bytes,
   times or lane, or what the camera read, and nothing else changes it at all. Mending it only puts
   its bytes back.
7. Two different uploads never become one picture.
8. Only an administrator changes the settings, and they're saved as they were sent.
9. A bookmark that I take from a folder whose label ends at a date never runs on past that date.
10. A change of settings never makes a picture expire at once unless I said `expire_now`.
11. I can take back pending ways even when they've filled the memory.
12. A picture that a hold covers is never deleted, whatever happens to the settings or to other holds.
13. A picture that no hold covers expires when it would have without holds, or when its last hold
    ends if that's later.
14. A lookup that I follow to its end has each matching picture that was there throughout just once,
    and none that doesn't match.
15. A hold that I release goes on covering its pictures for seven days.
16. I can place and release a hold even when full memory refuses uploads, while the reserve lasts.
17. A correction by staff never takes a picture out of a hold, and an administrator's only does so
    by putting it under an unreleased one.
18. When an upload gets 200 or 201, its picture can be opened, with the bytes that were sent.
19. Pending settings never take the room that I need to place or release a hold.

## Other rules

- At first the limit is 100, the ways are date, lane and container, and pictures are kept for 90 days.
- A picture's days count from its upload, by the server's clock, which is trusted. So a camera with
  a wrong clock can't make a picture expire early or never.
- Dates are UTC's, and lanes are numbers from 0 to 9999.
- The preferred way beats an even split. A crowded folder with 3 pictures from Monday and 98 from
  Tuesday is divided between the days.
- Folders aren't balanced again after the limit is raised. They only rejoin, so 744 pictures can be
  left beside 20.
- When the chosen ways can't tell a crowded folder's pictures apart, it's divided by date, then by
  time of day, and last by id. The settings show the date after the other ways if it was left out.
- When a picture enters or leaves a folder, that rejoins a sibling if the two would fill three
  quarters of a folder at most. The pieces of a day or a lane rejoin each other before they join a
  neighbor, and given a choice, the rounder boundary stays. An empty folder always rejoins.
- A folder shows the smallest entries that fit in the limit. So it shows its pictures as soon as they
  all fit, and never a lone subfolder with the same range.
- A label tells what the folder has now, so it can change. Unless the folder divides or rejoins, its
  URL only changes with the last date in its label, or in a parent's. Folders and labels go by the
  number that the camera read, and a picture that it read none for is labeled "unread".
- A subfolder's bookmark never outruns its parent's. A folder labeled `2027-02` inside one labeled
  `2027-01-07 – 2027-02-10` stops on 10 February.
- A URL that was given out with an open end keeps it. Its `is_current` is false if the root now leads
  to that folder by a URL that stops at a date.
- A listing goes on with the kind of entry that it began with. If it began with pictures and the
  folder has since divided, the rest of them come in pages, each within the limit.
- A bookmark whose pictures have all expired is an empty folder, and not a 404.
- A bookmark from before the ways were changed never lapses. It's still divided in the old ways, and
  takes new pictures. Each order of ways that has ever been in force is kept up for this, and there
  are 11 in all. Ways that are replaced while they're still `pending` have no bookmarks, and are
  forgotten.
- A higher limit holds at once, and a lower one when it's no longer `pending`. So going back from a
  higher one is lowering it, and may stay `pending` while memory is full. Ways that were sent with it
  are still taken back.
- A change to `keep_days` applies at once to the pictures that are already stored.
- The 409 for a lower `keep_days` has the code `would_expire`. Its count leaves out covered pictures,
  and includes those that were due under the old time too, and haven't gone yet.
- An upload with the same time, lane and bytes as a stored picture, and a number that's understood as
  its `read_as`, is that picture. It doesn't put off its expiry, or undo a correction.
- Every retry replaces its picture's file, whether or not that's damaged.
- An upload's `idempotency-key` is ignored, since a stored answer would break rule 18. So a repeat gets
  200 like any retry, and other bytes under the same key are another picture.
- A time is kept to the millisecond, and a container number in capitals. The number may be partial,
  and its check digit isn't tested.
- An upload whose `container` is sent twice, or isn't percent-encoded UTF-8, has a malformed URL, and
  gets 400.
- A lookup's or a hold's bounds are cut to the millisecond, as `taken` is. A bound that's left out
  never means the same as one that's given, however early or late that is.
- In a query, a blank `from`, `to` or `claim` counts as left out. In a hold's JSON, a bound may be
  left out or null, and a blank one gets 400. So does a `cursor` that isn't a place in its list.
- Posting a hold again from its `ends` on makes a new hold, with a new id.
- A correction of only spaces or hyphens gets 400, and doesn't make the picture unread. A bad number
  gets 400 even if the picture is unknown or held.
- A corrected picture stays in the folder that the camera's number gave it, since listings and
  bookmarks come first. So a folder labeled "unread" can show a picture that has a number.
- The number of holds has no limit.
