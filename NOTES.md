# Notes

## Open questions about the spec
- **Is a stack unmeasurable if only its last page is present at the start?** The spec names only a stack that's fully present. But a canary, or a neighbor in the same page, pins the deepest touched page just as well. We call that unmeasurable too, with a reason of its own.
- **What is suggested for a task that only some scenarios could measure?** We give the size that the measured ones need, marked as a lower bound, and the report exits with 1.
- **How does a test build announce a stack, and what are a margin and a regression?** The spec doesn't say. README.md has our choices.

## Rules that must always hold
1. A suggested size is a whole number of pages, and never below the deepest observed use plus the margin.
2. A page that my task touched is counted, even if it has been swapped out or given back since it was seen.
3. A stack that was already fully present at the start is reported as unmeasurable, and never given a depth.
4. A task's depth is the deepest of all my scenarios, and the scenario that's named really drove it that deep.
5. A measurement that may have missed something never passes for a complete one.
6. A task that went deeper than in the baseline, by more than my tolerance, is reported as a regression.
