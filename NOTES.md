# Notes

## Rules that must always hold
1. Every number that's printed equals the sum of its digits' values, exactly.
2. No number is printed twice.
3. A list that's called complete misses no number: a branch is dropped only when no completion could succeed.
4. A search that its work limit stopped says so. It never calls its list complete, or its longest number the longest.
5. A search never takes more steps than its limit, reports every step that it took, and never counts work that it didn't reach as saved.
6. The puzzle that's searched is the one that the command line asks for. Its values are exactly the ones that the formula gives, for each digit and each length.
7. The same command prints the same thing on every run and on any number of cores, even when the limit stops it.
8. Exit code 0 or 1 after a search means that all of its output was written.
9. No number of the bound's length or longer equals its digit sum, whatever the base and the values. So a complete list for `N..all` misses no number of N digits or more.

## Other rules
- 0 is a number of one digit, so it's listed when the digit 0 is worth 0. No longer number begins with 0.
- A length over 2^56 is refused, even as the N of `N..all`.
- In a formula, the K of `(d+K)` or `(n+K)` may have leading zeros but no sign of its own, and the sum may be more than 2^56. The only subtraction is `(n-1)`, so `(n-0)` and `(n-01)` are refused.
- A step is a branch that a walker would examine. A walker gives up at the first sibling whose sums are all too small, so a sweep counts one of those and no more: `1..127 --base 3` takes 152 steps. A length that no sum can reach takes one step, and nothing is packed for it.
- A stopped search doesn't go on to the later lengths, and its choices settled and left add up to all the choices of the lengths that it reached. The numbers that it prints of the stopped length needn't be that length's smallest, and they count toward "Longest so far".
- `N..all` with N at the bound or past it is complete and empty, with 0 steps and 0 choices, even under `--limit 0`. A range that ends well short of the bound doesn't wait for it to be found.
- The numbers and the summary all go to standard output, so that a saved list keeps its verdict. A run that's killed keeps the numbers of the lengths that it finished, even in a file or a pipe, and has no summary.
- If the output can't be written, the search still runs to its end or its limit before it says so.
- The percentage saved is rounded down. A search that takes as many steps as it settles choices, or more, says that it saved nothing.
- Lengths have commas from 1,000 up, except after "at length" and in the Next line, which is for pasting.
