# Notes

## Open questions

The spec is a short brief. These are the guesses that the owner should look at.

- **How long are pictures kept?** For 90 days, until the administrator sets another time. It counts
  from the upload, so a camera with a wrong clock can't make a picture expire early or never.
- **Whose midnight ends a date?** UTC's. A terminal far from Greenwich may want its own.
- **What if a natural boundary isn't a balanced one?** The administrator's order of ways wins. A
  crowded folder with 3 pictures from Monday and 98 from Tuesday is divided between the days.
- **Are lanes numbers?** They're taken to be, from 0 to 9999.

## Rules that must always hold

1. Every picture appears in exactly one folder.
2. No folder has more entries than the limit, whether they're pictures or subfolders.
3. Sibling folders never overlap.
4. A listing that I continue never repeats or skips a picture that was there throughout, whatever
   was divided or rejoined between its pages.
5. My bookmark always leads to the same range of pictures, even once its folder is gone.
6. A picture that was accepted stays, unchanged, until it expires.
