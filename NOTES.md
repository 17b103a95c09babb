# Notes

## Open questions
None.

## Rules that must always hold
1. When I close the valves on a notice, no water reaches any feed that it's for, from any supply or
   through any cross-connection. An apartment with no `feeds` line counts as one feed.
2. I'm sent to the nearest working valves, and never told to close a stuck one. Each of them is
   needed, and nobody loses water who could have kept it.
3. A notice accounts for every other feed that loses water, and for none that keeps it. No apartment
   is on both of its lists.
4. I'm told that there's no shutoff only when no supply leads to one of the feeds, or no working
   valves would do it. In the second case I'm shown a way that the water really gets in, and I'm told
   that freeing valves won't do only if there would be no shutoff with every valve working.
5. If I free the valves that a notice tells me to, there's a shutoff. If I leave out any one of
   them, there's still none.
6. Everything is drawn on its stated floor.
7. Pipes meet in the picture only where they meet in the building, and one that's shown as dry has
   no water.
8. No riser is drawn to the left of one with a lower number, and each has the same number in the
   pictures as in the printed list.
9. Every floor, part, feed, pipe and stuck valve in the records counts, or else they're refused.
10. My records are never overwritten, even if they have a picture's name.
11. Each apartment has its own picture, which no other apartment's or feed's replaces. Whatever an
    apartment or feed is called, its picture is saved straight in the folder that I gave.
12. A job that I ask for is never silently dropped, and an apartment's notice, picture and file name
    are the same with `--only` as in the full run.
13. I'm warned of exactly the valves and junctions that have one pipe, and of every clash of file
    names, with or without `--only`.

## Other rules
- A stuck valve is stuck open. One that's stuck shut is recorded by leaving out one of its pipes.
- Water can run both ways in every pipe. The program knows nothing of check valves, pressure, or the
  water that's left standing in a closed riser.
- An apartment with two pipes and no `feeds` line is a cross-connection, and doesn't lose water while
  it keeps either. The same goes for a feed with two pipes.
- Names are compared without regard to case, and no two parts, apartments or feeds may share one.
- A feed's full name is spelled as on the `apartment` line, and then as on the `feeds` line. A feed
  can't have feeds of its own.
- A full name that's taken, even further down, and a feed with no pipe are refused with the number of
  the `feeds` line.
- A comment is a line that starts with `#`, or the rest of a line after a `#` that stands alone. So
  `#12` can be a name.
- A line ends with LF or CR LF. One that has another kind of line break in its middle, such as a bare
  CR, is refused, even in a comment.
- The records are refused, and nothing is saved, if a part has no pipe, a valve has more than two, or
  the building has no supply or no apartment.
- A pipe that's listed twice is one pipe.
- An apartment that no supply leads to gets no shutoff, and is on nobody else's notice.
- If no supply leads to a feed, its own notice says "to it", as a plain apartment's does. The other
  feeds there can still be shut off one at a time, with `--only`.
- A nearest valve is left open if the others already cut off all the water that could reach it.
- Apart from the stuck valves on the way, a notice's lists are in the order of the records.
  Apartments go by their `apartment` lines, and each one's feeds by its `feeds` line.
- A name with Hebrew, Arabic or other right-to-left characters is printed and drawn between Unicode's
  invisible isolate marks, with no-break spaces, so that a viewer doesn't mix it up with its neighbors.
- Only the floors that are listed are drawn, even if their numbers have gaps.
- A riser that ends on a floor, and is piped there to one that begins, is drawn as one straight riser.
- Of two risers in the same column, the lower has the lower number. The numbers can change when the
  records do.
- The sides of a loop between risers are drawn one above another.
- In a file's name, a character is one Unicode code point, and a mark that isn't on a letter becomes
  a hyphen. So does a zero-width joiner or non-joiner, but a mark after it is still on its letter.
- Two file names clash even if they differ in case, or in how an accent was typed, since many disks
  ignore that. Every apartment and feed in the records counts, whichever pictures a run saves.
- In a clash, the plain name goes to the apartment that's spelled that way, or else to the only
  apartment among them, or else to nobody. Each of the others adds `~` and the hex UTF-8 of what its
  hyphens stand for, and then more `~` while that's taken.
- A clash's warning names just those whose plain names are the same, and not one that's only spelled
  like another's ending. Its file names have no quotes or isolate marks, so that they can be copied.
- A name that's too long for the disk gets no picture.
- A picture that can't be saved is named in an error, and any old one of that name stays. The other
  pictures are still saved, and all the notices are printed.
