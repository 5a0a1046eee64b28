# Reviews

## 2027-01-08, of 01617bd
No wrong, missing or repeated number, no wrong figure and no panic. One bug, in speed. Times are on
four cores.

### Bug: in a large base, stopping a long search takes longer than finishing it
| Command | Steps | Result | Time |
|-|-|-|-|
| `1000 -b 1000 -v 'd^1499'` | 27,006,741 | Complete, 2 numbers | 7.0 s |
| the same with `-l 2000000` | 2,000,000 | Stopped, no numbers | 8.8 s |
| the same with `-l 25000000` | 25,000,000 | Stopped, no numbers | 12.7 s |
| the same with `-l 1` | 1 | Stopped, no numbers | 0.3 s |

**Right answer:** about 1 s under `-l 2000000`, for a thirteenth of the steps. NOTES.md says "A
stopped search takes about as long per step as a complete one", and README.md says the same. Here
it takes 17 times as long per step, so a lower limit means a longer wait for less.

It grows to minutes. `2000 -b 4000 -v 'd!' -l 5000000` took 137 s, on one core, where `-l 1` takes
4 s. Under `perf`, about a tenth of that time is the steps. `1000 -b 2000 -v 'd!'` takes 18 s for
1.5 million steps, and 23 s for 20 million. The output is as expected, and I saw no such delay at
100 digits in base 100, or 300 in base 300.

### Known gaps that could hurt, for the owner to decide
- **Nothing caps time or memory, and `--limit` doesn't help.** `1 -b 6000 -v 'd!'` takes 20 s and
  4.2 GB to find 1 and 2. That's far more than README.md's 850 MB in base 200,000 would suggest.
  `1 -b 10000 -v 'd!' -l 0` takes 16 s to search nothing. `1000000000000 -l 0` had printed nothing
  when I ended it after 20 s.
- **`all` refuses `(d+1)^n` and its like,** which is the open question in NOTES.md. Some of those
  do have a complete list. Under `(d+10)^n` in base 10 every sum is too large, so there are no
  numbers at all, and yet the refusal says that "all lengths are within reach".
- **Lost output is only reported at the end.** `1..36 -b 16 -l 100000000000 > /dev/full` can't write
  its first line, but searches every length before it exits with 101. That's 3 s here, and would be
  hours in a search of hours.

### What I tried
- About 17,000 random puzzles, in bases 2 to 257 and lengths 1 to 140, many at the edges of the
  sweep (bases 16, 17, 64 and 65, and lengths 127 and 128). They had formulas, or lists with ties,
  negative values, huge values and planted solutions. 12,500 were compared with trying every choice
  of digits in Python. I checked the Work and Saved figures, a limit of exactly the steps and one
  below that, one core against four, and each formula against its list.
- About 16,000 random `all` and `N..all` commands: the bound or the refusal against a plain scan,
  the list against its range, the Longest line, and going on from the Next line.
- Odd arguments: signs, spaces, leading zeros, broken formulas, bad UTF-8, repeated options, and
  lengths, bases and K of 2^56.
- Output to a full device, a file that fills up partway, `head`, and a reader that waits 12 s, with
  and without blocking. SIGINT, SIGTERM and SIGHUP in a long run, which keeps its earlier numbers.

## 2027-01-08, a second review, of 05d5201
No new bug. The one above is still there: `1000 -b 1000 -v 'd^1499'` finishes in 6.4 s, and takes
7.9 s under `-l 2000000`.

### Known gaps that could hurt, for the owner to decide
README.md names each of these, but its figures don't show how large they get.

- **A generous range takes minutes, where `all` takes none.** `1..100000` takes 132 s, and `all`
  finds the same 89 numbers in 0.05 s. I ended `1..200000` after 500 s, with no summary yet. Every
  length from 61 on is past the bound and takes one step, so the limit doesn't stop it. A student
  who asks how far the numbers go could well type this.
- **`d!` is slow in a large base, even with nothing to search.** `300..100000 -b 256 -v 'd!'` takes
  59 s, and the list of the same values prints the same output in 4 s. `all -b 20000 -v 'd!' -l 0`
  takes 135 s for no steps, and `d^d`, whose values are larger, takes 4 s.
- **README.md's memory figure is low.** It says that 3 digits in base 200,000 take about 850 MB.
  That's so under `-l 10000000`, but `3 -b 200000` takes 1,420 MB with the default limit.

### What I tried
- 1,200 puzzles against a model of the branches in Python, in plain arithmetic. The numbers and the
  steps agreed. So did the choices settled in 3,900 searches that were stopped within a walker's
  first turn. For the other stopped searches, I checked only that settled and left add up.
- 1,500 puzzles with a planted solution, at lengths from 141 to 20,000. All 1,300 that finished
  found it.
- 2,000 puzzles of two digits in bases 258 to 5,000, against their exact lists, which had up to
  262,656 numbers.
- 3,100 puzzles under random limits, on three builds: the usual one, one with `--no-avx512` on three
  cores, and 6c7fab3, from before the last ticket. The shorter ones also ran on a `--dev` build,
  which keeps every guard. All printed the same. Five timed searches are as fast as at 6c7fab3.
- Three searches under eleven caps on memory. Each printed just what it does with no cap, or the
  start of that and then exited with 102.
- Closed and read-only output, a full standard error, small stacks, four file descriptors, SIGSTOP
  and SIGCONT during a search, and limits and a base around 2^63 and 2^64.
