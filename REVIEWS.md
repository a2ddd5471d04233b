# Reviews

## 2027-01-06, of 8dce8b7
One bug, of time and memory. I saw no wrong plan, refusal or report, and no panic.

### Bug: the limit that a refusal recommends can take two minutes and 6 GB
**Input.** A map of 1,500 by 1,500, with one stream, one ridge and one trough behind the ridge:

    awk 'BEGIN { for (r = 0; r < 1500; r++) { for (c = 0; c < 1500; c++) {
      s = c == int(r / 2) || (r == 1000 && c == 1250) ? "w" : c == 760 && r < 1490 ? "#" : "."
      printf "%s", (r + c == 0 ? "A" : r == 480 && c == 770 ? "B" : s) } print "" } }' > stream.txt
    tmp/main plan stream.txt --max-walk 50          # refused: the smallest limit is 500
    tmp/main plan stream.txt --max-walk 500 > out

**The right answer** is a plan in seconds. The owner asked for seconds at this size, "under a tight
limit or a loose one", though of a map with troughs and no stream. This same map is planned in 2.5 s
and 0.34 GB with `--max-walk 530`, and 500 only adds one detour, to the trough. The worst that
README.md warns of is "half a minute and 1.6 GB", for a route that doubles back "many times".

**What it did.** It gave a plan after 119 s, with a peak of 6.0 GB. `run` with that limit and
`--ticks 1` took 121 s and 6.0 GB, so it isn't the drawing.

It doesn't need the ridge. This map takes 45 to 47 s and 2.5 GB at its smallest limit,
`--max-walk 300`, against 1.9 s and 0.26 GB at 301:

    awk 'BEGIN { for (r = 0; r < 1500; r++) { for (c = 0; c < 1500; c++) {
      s = (r <= 1200 && c == int(r / 2)) || (r == 1499 && c == 900) ? "w" : "."
      printf "%s", (r + c == 0 ? "A" : r == 1200 && c == 1202 ? "B" : s) } print "" } }' > open.txt

### For the owner to decide
I tried each of these, and count none as a bug.
- **Paddocks that touch get no margin.** With the rows `aaaa####`, `aAaa####`, `aaaabbbb` and
  `....bbBb`, the whole herd goes through a gap one cell wide even at `--margin 5`, and the open
  ground beside the gap stays closed. NOTES.md has this as a rule, and not as a question.
- **The three questions at the top of NOTES.md are still open,** and the program does as they say.
  In each case the lane isn't as wide, or as narrow, as was asked, and only the drawing shows it.
- **A map that's cut short at the end of a row is planned without a warning,** since a map doesn't
  state its size. The first 4 rows of maps/ridge.txt give a new paddock of 28 cells in place of 35.
- **A wide margin can be slower than README.md's 25 to 45 seconds.** A maze of 1,500 by 1,500 with
  water every 5 cells took 112 s and 1.6 GB at `--margin 50`, against 25 s and 0.17 GB by default.
  Its route has a million steps, so I don't take it for a real ranch.

### What I tried
- About 29,600 random maps of up to 12 by 50, against a model of my own, with and without a limit.
  Those that got a plan were tried at four margins from 0 to 50. I checked the refusals, smallest
  limits, routes' lengths, headings, drawings and shared water, and that a wider margin only adds
  ground.
- About 30,000 traced runs on those maps, with up to 80% loss, 100% repeats, 100% crashes and a
  silent collar. Each repeated exactly, adopted the stages that `plan` drew in order and from inside
  them, and ended with a report, counts and an exit code that fit its trace.
- The edges of the options, such as the largest limit, delay, downtime and herd, and bad numbers.
- Maps with a byte-order mark, CR LF, stray blanks or bad bytes; ones that were empty, cut short,
  doubled, linked or piped; a plan fed back as a map; a full disk and a closed pipe.
- Maps of 1,500 by 1,500 with troughs, streams, detours and mazes, and a herd of 100,000. With a
  trough every 50 cells, a margin of 50 took 1.4 s, or 2.5 s with a limit.

### What's called proved
One sentence of README.md said too much: that the move is planned with the margin that was asked
for. The claims take that margin as far as `propose`, and say what `legs` does with the margin that
it's given, but none says that those two are the same. A `propose` that always passed 1 would leave
them all true. The code does pass it on, and tests check that.

## 2027-01-06, a second review, of 6c3db9f
No new bug, but a plainer map that seems to show the one above, which is still open. I saw no wrong
plan, refusal or report, and no panic.

### More on the bug above: one lake is enough
**Input.** A round lake, drawn as NOTES.md advises: impassable, with water points on its bank. There
is no stream, ridge or trough.

    awk 'BEGIN { for (r = 0; r < 1500; r++) { for (c = 0; c < 1500; c++) {
      d = sqrt((r - 450) ^ 2 + (c - 450) ^ 2); s = d < 400 ? "#" : d < 401.5 ? "w" : "."
      printf "%s", (r + c == 0 ? "A" : r + c == 2998 ? "B" : s) } print "" } }' > lake.txt
    tmp/main plan lake.txt --max-walk 50          # refused: the smallest limit is 765
    tmp/main plan lake.txt --max-walk 765 > out

**The right answer** is a plan in seconds, as at `--max-walk 841`, which takes 2.8 s and 0.31 GB.
The route has 3,202 steps, against 2,998 for the shortest way between those corners.

**What it did.** It gave a plan after 53 s, with a peak of 3.7 GB, where README.md's worst case is
half a minute and 1.6 GB. Adding a little to the limit isn't enough: 775 takes 40 s and 2.8 GB. Of
ten lakes of different sizes and places, six took 20 s or more at the limit that was recommended.

For a quicker case, the stream map above with its size and positions divided by 3 takes 4.2 s at
`--max-walk 166`, against 0.3 s at 332.

### For the owner to decide
I count neither as a bug.
- **An interrupted run can leave its log empty.** `run maps/ridge.txt --silent 2@25 --ticks
  100000000 > log`, stopped by SIGINT or SIGTERM after 2 s, leaves nothing in the file, though stage
  1 had long been open. On a terminal, the lines appear at once.
- **An option that's given twice draws no warning,** as in `--margin 2 --margin 3`.

### What I tried
- 4,000 random maps of 25 to 90 cells a side, with walls and streams, and with paddocks that were
  apart, overlapping, one inside the other or one around the other. On those maps:
  - Plans, refusals and traced runs were the same, byte for byte, as those of builds from before
    `--margin` (bf4e112) and before `--max-walk` (ed3f8f9), with the options that each had.
  - In all 2,008 refusals for water that's too far apart, no shorter detour avoided the stretch that
    was named. A trough in its middle either allowed the move or changed the refusal.
  - The smallest limit matched my model's, even with the map turned and the paddocks swapped.
  - About 15,600 plans with a limit, at margins from 0 to 50, were safe, and had the right headings
    and cropped drawings. At a margin of 0, their lanes held a route with the fewest steps.
- The rates of losses, repeats and crashes, and the average downtime, match the options in three
  long traces. Offers are repeated on just the ticks that NOTES.md gives, in 300 runs with crashes.
- For 500 seeds, `--trace` doesn't change a run, and fewer `--ticks` give the start of the same run.
- A stall of 30 million ticks stays under 2 MB, and a collar that's back after 5 million lets the
  move finish. So does a run with 99% loss, or with every node crashing on every other tick.
  Silencing 5,000 collars of 10,000 takes 26 s.
- Maps of 1,500 by 1,500 with uneven or random troughs, rocks, long fences, winding rivers, nothing
  but water, or paddocks of a million cells, and maps of one row or column of a million cells. At
  tight and loose limits, none took over 12 s or 0.7 GB.
- Misspelled silences, `nan` and `inf` as percents, a folder as a map, and names that aren't UTF-8.

As the issue asked, I didn't go over what README.md calls proved.
