# Notes

## Open questions
- **What exactly is "sorted after insertion"?** Here a `value` goes in before the first larger item,
  and the whole vector then has to be in order.
- **May a result hold numbers that weren't submitted?** The spec's order allows it, and teams want the
  smallest vector, so it may: `[60, 60]` with a bound of 100 becomes `[100]`.
- **Who may sign up?** The spec doesn't say, so anyone who can reach the service may, and may make
  teams. Each team gets its own turns, so run it where only your own people can reach it.

## Rules that must always hold
1. The vector that I'm given still fails my property.
2. Each step makes my vector smaller: shorter, or as long with lexicographically smaller absolute
   values. If it can't shrink, I get it back unchanged.
3. However my job is sliced, moved or restarted, I get the vector that one uninterrupted run gives.
4. A case that was accepted is never lost, and ends with the smallest vector that fails.
5. Another team's flood of cases doesn't hold up mine.
6. Only my team's members and its live keys can see, submit or delete its jobs.
