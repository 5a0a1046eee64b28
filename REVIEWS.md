# Reviews

## 2027-01-08, of 01617bd
No wrong, missing or repeated number, no wrong figure and no panic. One bug, in speed. Times are on
four cores.

### Bug: in a large base, stopping a long search takes longer than finishing it
| Command | Steps | Result | Time |
|-|-|-|-|
| `1000 -b 1000 -v 'd^1499'` | 27,006,741 | Complete, 2 numbers | 7.0 s |
| the same with `-l 2000000` | 2,000,000 | Stopped, no numbers | 8.8 s |
| the same with `-l 25000000` | 25,000,000 | Stopped, no numbers | 12.7 s |
| the same with `-l 1` | 1 | Stopped, no numbers | 0.3 s |

**Right answer:** about 1 s under `-l 2000000`, for a thirteenth of the steps. NOTES.md says "A
stopped search takes about as long per step as a complete one", and README.md says the same. Here
it takes 17 times as long per step, so a lower limit means a longer wait for less.

It grows to minutes. `2000 -b 4000 -v 'd!' -l 5000000` took 137 s, on one core, where `-l 1` takes
4 s. Under `perf`, about a tenth of that time is the steps. `1000 -b 2000 -v 'd!'` takes 18 s for
1.5 million steps, and 23 s for 20 million. The output is as expected, and I saw no such delay at
100 digits in base 100, or 300 in base 300.

### Known gaps that could hurt, for the owner to decide
- **Nothing caps time or memory, and `--limit` doesn't help.** `1 -b 6000 -v 'd!'` takes 20 s and
  4.2 GB to find 1 and 2. That's far more than README.md's 850 MB in base 200,000 would suggest.
  `1 -b 10000 -v 'd!' -l 0` takes 16 s to search nothing. `1000000000000 -l 0` had printed nothing
  when I ended it after 20 s.
- **`all` refuses `(d+1)^n` and its like,** which is the open question in NOTES.md. Some of those
  do have a complete list. Under `(d+10)^n` in base 10 every sum is too large, so there are no
  numbers at all, and yet the refusal says that "all lengths are within reach".
- **Lost output is only reported at the end.** `1..36 -b 16 -l 100000000000 > /dev/full` can't write
  its first line, but searches every length before it exits with 101. That's 3 s here, and would be
  hours in a search of hours.

### What I tried
- About 17,000 random puzzles, in bases 2 to 257 and lengths 1 to 140, many at the edges of the
  sweep (bases 16, 17, 64 and 65, and lengths 127 and 128). They had formulas, or lists with ties,
  negative values, huge values and planted solutions. 12,500 were compared with trying every choice
  of digits in Python. I checked the Work and Saved figures, a limit of exactly the steps and one
  below that, one core against four, and each formula against its list.
- About 16,000 random `all` and `N..all` commands: the bound or the refusal against a plain scan,
  the list against its range, the Longest line, and going on from the Next line.
- Odd arguments: signs, spaces, leading zeros, broken formulas, bad UTF-8, repeated options, and
  lengths, bases and K of 2^56.
- Output to a full device, a file that fills up partway, `head`, and a reader that waits 12 s, with
  and without blocking. SIGINT, SIGTERM and SIGHUP in a long run, which keeps its earlier numbers.
