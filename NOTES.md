# Notes

## Open questions
None.

## Rules that must always hold
1. Every number that's printed equals the sum of its digits' values, exactly.
2. No number is printed twice.
3. A list that's called complete misses no number: a branch is dropped only when no completion could succeed.
4. A search that its work limit stopped says so. It never calls its list complete, or its longest number the longest.
5. A search never takes more steps than its limit, reports every step that it took, and never counts work that it didn't reach as saved.
6. The puzzle that's searched is the one that the command line asks for. Its values are exactly the ones that the formula gives, for each digit and each length.
7. The same command prints the same thing on every run and on any number of cores, even when the limit stops it.
8. Exit code 0 or 1 after a search means that all of its output was written.
9. No number of the bound's length or longer equals its digit sum, whatever the base and the values. So a complete list for `N..all` misses no number of N digits or more.

## Other rules
- 0 is a number of one digit, so it's listed when the digit 0 is worth 0. No longer number begins with 0.
- A digit's value is any whole number, of any size, and may be negative.
- Sums are packed in the base of the search, since its digits are the ones that are compared.
- A step is a branch that a walker would examine, and the saving is against one step for every choice of digit counts. A walker gives up at the first sibling whose sums are all too small, so a sweep counts one of those and no more: `1..127 --base 3` takes 152 steps.
- No attempt is thrown away, and no branch is searched twice. A stopped search takes about as long per step as a complete one.
- A stopped search reports exactly its limit of steps. Its choices settled and left add up to all the choices of the lengths that it reached.
- In a formula, 0^0 is 1. To have it be 0, list the values.
- At each length, a formula gives the same numbers, in the same steps, as the list of its values at that length.
- The K of `(d+K)` or `(n+K)` is at most 2^56, like any number in a formula, though the sum may be more. It may have leading zeros, but no sign of its own. `(d+0)` is `d`, and `(n+0)` is `n`.
- The only subtraction is `(n-1)`, with or without spaces, so `(n-0)` and `(n-01)` are refused.
- The numbers and the lines of summary all go to standard output, so that a saved list keeps its verdict.
- A length's numbers are printed when its search ends, even to a file or a pipe, so a run that's killed keeps them. It has no summary. A stopped length's numbers needn't be its smallest, and the later lengths aren't searched.
- A length that no sum can reach takes one step, and is settled without packing anything. In a range, those from the bound on are settled all at once, without their values, and still take a step each. A range that ends well short of the bound doesn't wait for it to be found.
- If the output can't be written, the search still runs to its end or its limit, and then says so on standard error.
- A search that ends on the very last step of its limit is complete.
- The percentage saved is rounded down. A search that takes as many steps as it settles choices, or more, says that it saved nothing.
- The limit bounds steps alone. There's no cap on time or memory, nor on the base, the length or the values. Every digit's value is worked out in full before a length's first step, but one that's too far from 0 for any solution to use isn't packed in full. That changes no step.
- The bound is the first length after the last one within reach. Length 1 is within reach, and so is any n where n times the greatest value at that length is at least the base to the power n - 1. Finding it takes no steps. A length below the bound may be out of reach, as 2 is under `(n-1)^d` in base 10.
- `all` is `1..all`, and `N..all` searches just as the range from N to just below the bound does. If N is at the bound or past it, the list is complete and empty, with 0 steps and 0 choices, even under `--limit 0`.
- `all` needs a list, or a formula with `d`. Any other is refused with exit code 2, even one such as `2^3` whose sums do fall short.
- `all` also refuses, with exit code 2, a formula that has no bound: `(d+K)` with K of 1 or more, to the power `n`, `(n+K)` or `(n-1)`.
- The N of `N..all` is read as any other length is, so one over 2^56 is refused.
- The summary of `all` adds the length of the longest number printed, counting those of a stopped length, and the bound. A stopped one ends by naming the lengths to search next, from the one that it stopped at.
- Lengths have commas from 1,000 up, except after "at length" and in the Next line, which is for pasting.
