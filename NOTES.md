# Notes

## Open questions
SPEC.md leaves these open. Each has the answer that the program gives today.
- Does the limit count an attempt that's thrown away? No. A length is first swept, in an order that depends on timing. If the sweep reaches the limit, it's discarded, and the length is searched again in a fixed order, so that a stopped search always prints the same thing. A stopped length thus takes about twice its limit of steps, and reports only the second search's.
- Is 0 a number of one digit? Yes, so it's listed when the digit 0 is worth 0. No longer number begins with 0.
- May a digit's value be negative? Yes. A value is any whole number, of any size.
- Does "packed decimal" hold in other bases? The sums are packed in the base of the search, since its digits are the ones that are compared. In base 10 that is four bits to a digit.
- What is work, and what is it saved against? A step examines one branch. The saving is against one step for every choice of digit counts. A sweep counts just the steps that a walker would take, so it leaves out the branches that it examines beside one whose sums are already too small. That's 985 beside the 13 million steps of `1..60`, but 4,123 beside the 152 of `1..127 --base 3`.
- Should the limit bound time or memory too? It doesn't. Values are worked out and packed before a length's first step, so `3 --values d^1000000 --limit 1` takes nearly three minutes, and `2 --base 5000 --values 'd!'` takes 3 GB. A cap would refuse some puzzles that are answered today.

## Rules that must always hold
1. Every number that's printed equals the sum of its digits' values, exactly.
2. No number is printed twice.
3. A list that's called complete misses no number: a branch is dropped only when no completion could succeed.
4. A search that its work limit stopped says so, and never calls its list complete.
5. A search takes no more steps than its limit, not counting a discarded sweep (see above), and never counts work that it didn't reach as saved.
6. A discarded sweep stops within one wave of the limit, which is at most 127 steps past it.
7. The puzzle that's searched is the one that the command line asks for.

## Other rules
- In a formula, 0^0 is 1. To have it be 0, list the values.
- The numbers and the three lines of summary all go to standard output, so that a saved list keeps its verdict.
- A length's numbers are printed when its search ends, even to a file or a pipe, so a run that's killed keeps them. It has no summary. A stopped length's numbers needn't be its smallest, and the later lengths aren't searched.
- A length that no sum can reach takes one step, and is settled without packing anything.
- If the output can't be written, a complete search says so and exits with 101. A stopped one just exits with 1.
- A search that ends on the very last step of its limit is complete.
- The output is the same on every run and on any number of cores, even when the limit stops it.
- The percentage saved is rounded down. A search that takes as many steps as it settles choices, or more, says that it saved nothing.
- There's no cap on the base, the length or the values, beyond what memory holds. Running out of it exits with 102.
