# Reviews

Nothing here is still open. Both bugs in the drawing are fixed, a loose end and a clash of file names
each get a warning, and a second `--only` is refused. The owner settled the other questions with no
change.

## 2027-01-07, at 46f6ba8

**No bug was found.**

### What was tried
- 6,000 random buildings, denser than the tests' own, with every notice and picture read back by
  test/checks.py. In Chromium, 150 such pictures had no text that overlapped or left the page.
- File names with each of 144,678 Unicode characters, against the ticket's rule. Only the 12 controls
  for text direction were refused. Also names that clash, look like paths or markup, begin with a dash
  or are too long for the disk, and odd floor numbers.
- Records that were cut at every byte, doubled, joined to another building's, piped in, in UTF-16,
  reached through a link, or named like a picture. Links among the pictures, a full standard output,
  six runs at once, and a run that was killed.
- Buildings of 1,000 apartments. A full run on 20 risers took 2 seconds, and `--only` took under half
  a second with up to 1,000 risers.

### For the owner to decide
Each of these follows NOTES.md, but could hurt someone. Each was seen with exit code 0 and no warning.

1. **A missing pipe can leave a valve off a notice.** Apartment 1 has a kitchen and a bath riser, and
   the records leave out the bath riser's pipe from `H` to `VB`:

       floor 0
       supply Street
       valve Main VK VB
       junction H
       floor 1
       junction K1 B1
       valve VK1 VB1
       apartment 1
       pipe Street Main H VK K1 VK1 1
       pipe VB B1 VB1 1

   The notice says `Close 1 valve: VK1 (Floor 1)`, so the real bath would still have water. With a
   `feeds` line, the same slip gets NO SHUTOFF and "Don't assume that it's dry". Should a notice warn
   when it leaves open a nearest valve beyond which the records show no supply?
2. **A work order's link can come to show another apartment's valves.** Run with apartment `2/1`, then
   add `2-1` and run into the same folder. `shutoff-2-1.svg` was `2/1`'s picture, and is now `2-1`'s.
   If the second run is `--only 2-1`, then `2/1` is left with no picture. Should a clash be warned of,
   or refused? This bears on the open question in NOTES.md.
3. **Records that are cut short near the end can send a plumber to a stuck valve.** Take the first 775
   bytes of examples/maple-house.txt, so that `stuck VK2` becomes `stuck VK`, or lose that whole line.
   Apartment 2's notice then says to close VK2. A cut anywhere before the end of the last pipe is
   refused. Should the records have a closing line, or the report list the stuck valves?
4. **Without a `feeds` line, a neighbor who loses one riser isn't told.** Add `pipe H VB` to the records
   in 1. Give them an apartment 2, with a valve to `K1` and another to `B1`, and mark VK1 stuck.
   Apartment 1's notice closes VK and apartment 2's kitchen valve, and says `No other apartment loses
   water.` That's right only if 2's kitchen and bath are really joined. Should a notice name the
   neighbors who lose one of their pipes?

Also, a run that's killed leaves old pictures that look like the new ones. After a valve was marked
stuck and the next run was killed, the old picture still said to close it. Another run mended that.

## 2027-01-07, at 49ae530

**Two bugs were found, both in the drawing.** No notice was wrong for the records that it was given.

### Bugs
1. **A corridor loop that's fed by two risers is drawn as a braid.**

       floor 0
       supply Street
       valve Main
       junction West0 East0
       floor 1
       junction West East N1 N2 N3 N4 N5 N6 N7 S1 S2 S3 S4 S5 S6 S7
       apartment 1
       pipe Street Main West0 East0 East
       pipe West0 West N1 N2 N3 N4 N5 N6 N7 East
       pipe West S1 S2 S3 S4 S5 S6 S7 East
       pipe N1 1

   SPEC.md says that side branches rarely cross, and these needn't cross at all: one side of the loop
   can pass over the other. In `building.svg` the two sides cross 4 times, and the floor reads S1,
   West, N1, N2, S2, S3, S4, N3, N4, N5, S5, S6, S7, N6, N7, East. Without the pipe from East0 to East,
   the same loop has no crossing.

   It grows with the loop, well past the few crossings that NOTES.md allows in a branching header.
   Six floors with such a loop on each, and an apartment at every tee, had 6 crossings with 8 tees to
   a floor, 24 with 16, and 53 with 30. Fed by one riser, they had none.
2. **Risers aren't always numbered from the left.**

       floor 0
       supply Street
       valve Main
       junction A0
       floor 1
       apartment 11 12
       floor 2
       junction A2
       floor 3
       apartment 31 32
       pipe Street Main A0 A2
       pipe A0 11
       pipe A0 12
       pipe A2 31
       pipe A2 32

   NOTES.md says "Risers are numbered from the left", as the ticket on forks asked. From the left,
   `building.svg` has Riser 1, 2, 4, 3. The numbers were also out of order in 52 of 2,000 random
   buildings, and in 10 of 800 with three straight risers and a few spurs. This one is minor, since
   each label still matches the printed list.

### What was tried
- 240 buildings of ten real kinds, read back by test/checks.py, most with stuck valves and shuffled
  pipes. They had hot and cold risers, hot-water returns, pressure zones, roof headers, corridor loops,
  a pipe from the basement for each apartment, cellar apartments, bypasses, drains and vents. With up to
  2,000 apartments, `--only` took under half a second on each kind.
- The printed list of risers against the picture's labels and columns, and 3,232 choices at forks
  against a new model of the rule, in 2,000 random buildings.
- `#` in odd places, commas between names, odd floor names, a ring of nothing but valves, characters
  that XML forbids, odd paths for the folder, and files in it whose names aren't UTF-8.

### For the owner to decide
Each was seen with exit code 0.

1. **A second `--only` silently replaces the first.** On examples/maple-house.txt, `--only 2:kitchen
   --only 2:bath` prints just the bath's notice, which leaves the kitchen with water. Its heading does
   say `feed 2:bath`. Should that be refused?
2. **Another building's run replaces the pictures in a folder.** Run Maple House and then Linden Court
   into one folder. `shutoff-2.svg` is now Linden Court's, so a work order's link shows another
   building's valves. The warnings name only the pictures that weren't replaced. Should a run stop if
   the folder has another building's pictures?
3. **With `--only`, nothing hints at a neighbor whose pipe is missing.** In Maple House, leave out the
   pipe from VS to K3. `--only 2` closes VK and doesn't mention Studio, which would really go dry. A
   full run would exit with 1 and name Studio. Should a notice name those with no recorded supply?
4. **A space can hide a stuck valve.** With valves `V` and `#12`, `stuck V # 12` takes `# 12` as a
   comment, and a notice says to close `#12`. Listing the stuck valves in the report, as the last
   review asked, would show this too.
5. **Hot-water pipes add some crossings.** Eight hot risers with a return each, beside eight cold
   ones, had 11 to 13 crossings. Eight pairs of risers joined in each apartment, with no `feeds` lines,
   had 7 to 11. I didn't work out the fewest possible. Is that rare enough?
