# Notes

## Open questions
- **Does water pass through an apartment that has two feeds?** The spec doesn't say. The program
  takes it that all the pipes of an apartment are joined, so such an apartment is a
  cross-connection. That's the safe reading for whoever opens the pipe. But an apartment that keeps
  one of its feeds doesn't count as losing water. If the feeds are really separate, as for a kitchen
  and a bathroom, list them as two apartments, such as `4-kitchen` and `4-bath`.
- **Is a stuck valve stuck open?** The program takes it that it is. A valve that's stuck shut is
  recorded by leaving out one of its pipes.
- **Can water run both ways in every pipe?** The program takes it that it can. It knows nothing of
  check valves, pressure, or the water that's left standing in a closed riser.
- **Should a NO SHUTOFF notice show every way that water gets in?** It shows one. If an apartment has
  two feeds, each with a stuck valve, it names just one of them, and whoever frees and closes that
  valve will still find water. The alternative is to name all the valves that have to be freed.
- **Where a riser forks, which pipe is the riser?** One that leads on to a junction comes before one to
  a dead end, then the shorter, and then the one that's listed first. So a spur to two apartments
  upstairs can take the riser's place, and the rest of the riser gets a number of its own. The
  alternative is to follow the pipe that climbs highest. No shutoff depends on this.

## Rules that must always hold
1. When I close the valves on a notice, no water reaches the apartment, from any supply or through
   any cross-connection.
2. I'm never told to close a stuck valve.
3. A notice lists exactly the other apartments that lose water.
4. I'm sent to the nearest valves, each of them is needed, and nobody loses water who could have
   kept it.
5. I'm told that an apartment can't be shut off only when no working valves would do it, or no
   supply leads there. In the first case, I'm shown a way that the water really gets in.
6. Everything is drawn on its stated floor.
7. Pipes meet in the picture only where they meet in the building, and one that's shown as dry has
   no water.
8. Every floor, part, pipe and stuck valve in the records counts, or else the records are refused.
9. Each apartment has its own picture, which no other apartment's replaces.
10. My records are never overwritten, even if they have a picture's name.

## Other rules
- Names are compared without regard to case, and no two parts may share one.
- A comment is a line that starts with `#`, or the rest of a line after a `#` that stands alone. So
  `#12` can be a name.
- A line ends with LF or CR LF. One that has another kind of line break in its middle, such as a bare
  CR, is refused, even in a comment.
- The records are refused, and nothing is saved, if a part has no pipe, a valve has more than two, or
  the building has no supply or no apartment.
- A pipe that's listed twice is one pipe.
- An apartment that no supply leads to gets no shutoff, and is on nobody else's notice.
- A nearest valve is left open if the others already cut off all the water that could reach it.
- A NO SHUTOFF notice gives one shortest way that water gets in, and names its stuck valves from the
  apartment outward. There may be other ways, so freeing one of those valves may not be enough.
- Other notices name valves and apartments in the order of the records.
- A name with Hebrew, Arabic or other right-to-left characters is printed and drawn between Unicode's
  invisible isolate marks, with no-break spaces, so that a viewer doesn't mix it up with its neighbors.
- Only the floors that are listed are drawn, even if their numbers have gaps.
- A riser that ends on a floor, and is piped there to one that begins, is drawn as one straight riser.
  Risers are numbered from the left, so the numbers can change when the records do.
- In a file's name, whatever isn't a letter, a digit or one of `-._~` is written as in a URL, so
  apartment 2/1 has `shutoff-2%2F1.svg`. A name that's then too long for the disk gets no picture.
- A picture that can't be saved is named in an error, and any old one of that name stays. The other
  pictures are still saved, all the notices are printed, and the exit code is 3.
- Pictures from an earlier run are replaced one at a time, so after a run that's killed some may be
  old. A `shutoff-*.svg` for an apartment that's no longer listed gets a warning, and is never deleted.
