# Notes

## Open questions
- **Which accounting format?** SPEC.md names none. Its description fits Slurm's
  `sacct --parsable2 --duplicates`, so that is what the program reads.
- **How much evidence blames a node?** SPEC.md only says that one user isn't enough. On a busy
  cluster every node has failures from two users, so the program also has to rank them.

## Rules that must always hold
1. A job's steps never add to the time already counted for the job.
2. Expanding and recompressing a node list preserves every name, including leading zeros.
3. One user's repeatedly failing job is never enough to blame a node.
4. Every attempt that ran is counted once, even if the dumps overlap or come in another order.
5. A line that can't be read is never left out without my being told.
