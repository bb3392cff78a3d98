# Notes

## Rules that must always hold

1. Every picture appears in exactly one folder, and sibling folders never overlap.
2. No folder has more entries than the limit, whether they're pictures or subfolders.
3. A listing or a lookup that I follow to its end has each of its pictures that was there throughout
   just once, whatever was divided or rejoined between its pages. A lookup has none that doesn't match.
4. My bookmark always leads to the same range of pictures, even once its folder is gone. If the
   folder's label ended at a date when I took it, it never runs on past that date.
5. When an upload gets 200 or 201, its picture can be opened, with the bytes that were sent. Two
   different uploads never become one picture.
6. A picture that was accepted stays until it expires. Its id, bytes, times and lane never change, and
   nor does what the camera read. Only a correction changes the number that it goes by.
7. A picture expires `keep_days` after its upload, or when its last hold ends if that's later. So one
   that a hold covers is never deleted, whatever happens to the settings or to other holds.
8. A hold that I release goes on covering its pictures for seven days.
9. A correction by staff never takes a picture out of a hold, and an administrator's only does so by
   putting it under an unreleased one.
10. Only an administrator changes the settings, and they're saved as they were sent.
11. A change of settings never makes a picture expire at once unless I said `expire_now`.
12. I can place and release a hold even when full memory refuses uploads, while the reserve lasts.
    Pending settings never take that room.
13. I can take back pending ways even when they've filled the memory.

## Other rules

**Uploads**

- A time is kept to the millisecond, and a container number in capitals. The number may be partial,
  and its check digit isn't tested.
- An upload with the same time, lane and bytes as a stored picture, and a number that's understood as
  its `read_as`, is a retry. It doesn't put off the picture's expiry. Once the picture has expired,
  the upload stores it afresh, under the same id and with no correction.
- An upload's `idempotency-key` is ignored, since a stored answer could break rule 5. So a repeat gets
  200 like any retry, and other bytes under the same key are another picture.
- An upload whose `container` is sent twice, or isn't percent-encoded UTF-8, has a malformed URL, and
  gets 400.

**Dividing and rejoining**

- The preferred way beats an even split. A crowded folder with 3 pictures from Monday and 98 from
  Tuesday is divided between the days.
- When the chosen ways can't tell a crowded folder's pictures apart, it's divided by date, then by
  time of day, and last by id. The settings show the date after the other ways if it was left out.
- When a picture enters or leaves a folder, that rejoins a sibling if the two would fill three
  quarters of a folder at most. The pieces of a day or a lane rejoin each other before they join a
  neighbor, and given a choice, the rounder boundary stays. An empty folder always rejoins.
- Folders aren't balanced again after the limit is raised. They only rejoin, so 744 pictures can be
  left beside 20.

**Listings, labels and bookmarks**

- A folder shows the smallest entries that fit in the limit. So it shows its pictures as soon as they
  all fit, and never a lone subfolder with the same range.
- A listing goes on with the kind of entry that it began with. If it began with pictures and the
  folder has since divided, the rest of them come in pages, each within the limit.
- A label tells what the folder has now, so it can change. Unless the folder divides or rejoins, its
  URL only changes with the last date in its label, or in a parent's.
- Labels go by the number that the camera read, and a picture that it read none for is labeled
  "unread". So a folder with that label can show a picture that has been given a number.
- A subfolder's bookmark never outruns its parent's. A folder labeled `2027-02` inside one labeled
  `2027-01-07 – 2027-02-10` stops on 10 February.
- A bookmark whose pictures have all expired is an empty folder, and not a 404.
- A bookmark from before the ways were changed is still divided in the old ways, and takes new
  pictures. Ways that are replaced while they're still `pending` have no bookmarks, and are forgotten.

**Lookups, holds and corrections**

- A lookup's or a hold's bounds are cut to the millisecond, as `taken` is. A bound that's left out
  never means the same as one that's given, however early or late that is.
- In a query, a blank `from`, `to` or `claim` counts as left out. In a hold's JSON, a bound may be
  left out or null, and a blank one gets 400.
- A `cursor` that isn't a place in its list gets 400.
- Posting a hold again from its `ends` on makes a new hold, with a new id.
- A correction of only spaces or hyphens gets 400, and doesn't make the picture unread. A bad number
  gets 400 even if the picture is unknown or held.

**Settings**

- A higher limit holds at once, and a lower one when it's no longer `pending`. So going back from a
  higher one is lowering it, and may stay `pending` while memory is full. Ways that were sent with it
  are still taken back.
- The count in a `would_expire` refusal includes the pictures that were due under the old `keep_days`
  too, and haven't gone yet.
