# Reviews

## 2027-01-07, at 46f6ba8

**No bug was found.**

### What was tried
- 6,000 random buildings, denser than the tests' own, with every notice and picture read back by
  test/checks.py. In Chromium, 150 such pictures had no text that overlapped or left the page.
- File names with each of 144,678 Unicode characters, against the ticket's rule. Only the 12 controls
  for text direction were refused. Also names that clash, look like paths or markup, begin with a dash
  or are too long for the disk, and odd floor numbers.
- Records that were cut at every byte, doubled, joined to another building's, piped in, in UTF-16,
  reached through a link, or named like a picture. Links among the pictures, a full standard output,
  six runs at once, and a run that was killed.
- Buildings of 1,000 apartments. A full run on 20 risers took 2 seconds, and `--only` took under half
  a second with up to 1,000 risers.

### For the owner to decide
Each of these follows NOTES.md, but could hurt someone. Each was seen with exit code 0 and no warning.

1. **A missing pipe can leave a valve off a notice.** Apartment 1 has a kitchen and a bath riser, and
   the records leave out the bath riser's pipe from `H` to `VB`:

       floor 0
       supply Street
       valve Main VK VB
       junction H
       floor 1
       junction K1 B1
       valve VK1 VB1
       apartment 1
       pipe Street Main H VK K1 VK1 1
       pipe VB B1 VB1 1

   The notice says `Close 1 valve: VK1 (Floor 1)`, so the real bath would still have water. With a
   `feeds` line, the same slip gets NO SHUTOFF and "Don't assume that it's dry". Should a notice warn
   when it leaves open a nearest valve beyond which the records show no supply?
2. **A work order's link can come to show another apartment's valves.** Run with apartment `2/1`, then
   add `2-1` and run into the same folder. `shutoff-2-1.svg` was `2/1`'s picture, and is now `2-1`'s.
   If the second run is `--only 2-1`, then `2/1` is left with no picture. Should a clash be warned of,
   or refused? This bears on the open question in NOTES.md.
3. **Records that are cut short near the end can send a plumber to a stuck valve.** Take the first 775
   bytes of examples/maple-house.txt, so that `stuck VK2` becomes `stuck VK`, or lose that whole line.
   Apartment 2's notice then says to close VK2. A cut anywhere before the end of the last pipe is
   refused. Should the records have a closing line, or the report list the stuck valves?
4. **Without a `feeds` line, a neighbor who loses one riser isn't told.** Add `pipe H VB` to the records
   in 1. Give them an apartment 2, with a valve to `K1` and another to `B1`, and mark VK1 stuck.
   Apartment 1's notice closes VK and apartment 2's kitchen valve, and says `No other apartment loses
   water.` That's right only if 2's kitchen and bath are really joined. Should a notice name the
   neighbors who lose one of their pipes?

Also, a run that's killed leaves old pictures that look like the new ones. After a valve was marked
stuck and the next run was killed, the old picture still said to close it. Another run mended that.
