# Reviews

## 2027-01-09, of 395e89b
I compared the built program with a separate model of README.md and NOTES.md, which uses exact
fractions, on 6,000 drawn dumps and logs with repeats, restarts, steps, relapses and `--weak` 0, 1
and 10. They agreed on `suspects`, `repairs`, `usage` and `timeline`, except for eight scores (bug
1). By hand I tried the edges of the rules, odd times, CR LF, pipes, a full disk, repeated options,
dumps that are cut and joined, a list of a million names, a million jobs, and wide jobs and steps.
Nothing panicked. I had no real cluster's dump.

### Bugs
**1. A node whose score is exactly 3 is called weak, so it isn't drained.**

```
JobID|User|State|Start|End|NodeList
1|ann|FAILED|100|150|n1
2|bob|FAILED|200|250|n1
3|cat|FAILED|300|350|n1
4|cat|FAILED|400|450|n1
5|cat|COMPLETED|500|550|n1
6|dan|FAILED|600|650|n1
7|dan|COMPLETED|700|750|n1
8|dan|COMPLETED|800|850|n1
```

- Right: `3.00 strong`, and `suspects --list --weak 0` prints `n1`. Nobody failed elsewhere, so the
  score is 1 + 1 + 2/3 + 1/3, and README.md says "From a score of 3 the evidence is strong".
- Seen: `2.99 weak`, and that list is empty. Votes of 1 + 1 + 1/2 + 1/2 do give `3.00 strong`.
- If nine users each fail one of three jobs on a repaired node, `repairs --weak 0` says `passed`,
  where it should say `strong`. Other scores can show 0.01 too low, as 0.99 for 2/3 + 1/3.

**2. A node whose votes add up to exactly zero is a suspect.** Each of these is one job:

| User | FAILED on | COMPLETED on |
|-|-|-|
| ann | n1, n2 | n1, n2 |
| bob | n1, n3 | n1, n3 |
| cat | n4 | n1, n4 |

- Right: `No suspect nodes.` The votes on n1 are (1/2 - 1/3) + (1/2 - 1/3) + (0 - 1/3), and
  README.md says that a suspect needs "votes that add up to more than zero".
- Seen: n1 is `0.00 weak`, and `suspects --list` prints it.

**3. A dump that's cut short and joined to the next can make up records, or lose a line in
silence.** NOTES.md's rules 6 and 5 rule those out. Each case needs two things to coincide.

    printf 'JobID|User|State|Start|End|NodeList\n1|ann|FAILED|100|150|n1\n2|ann|FAI' > a
    printf 'JobID|Account|State|Start|End|NodeList\n3|physics|FAILED|200|250|n1\n' > b
    cat a b | tmp/main suspects --skip-bad

- Right: job 3 reaches no table, since its header lacks User. `suspects --skip-bad a b` stops.
- Seen: one bad line is reported, with exit code 1, but `physics` counts as a second user, and n1 is
  a suspect at 2.00. If b is sound but has User and NodeList the other way round, `jobs` shows a
  user `n1` on a node `bob`.
- If both dumps begin with a JobName column, and a is cut inside a name such as `relax`, then
  `cat a b | tmp/main usage` drops the cut line with no message and exit code 0. It should be
  reported, as it is by `usage a b`.

### For the owner to decide
I tried each of these. README.md or NOTES.md names them all, but they could hurt a user.

Broken nodes that `suspects --list --weak 0` leaves in service:
- A repaired node with three failures of one user, and no success, is `unproven`. TICKET.md's words
  make it `relapsed`. This is the open question in NOTES.md.
- After a repair, one completed job and then 20 failures of two users leave a node just `weak`.
- If five users each fail on the same 16 nodes of 64, and complete on the rest, none is strong.
- If a repair's End is mistyped as 2072, appending the right one doesn't help. The node's later
  failures are all set aside, with only a count on standard error, and it's `unproven`.

Sound nodes that are blamed:
- After a repair of n[1-1000], three failed jobs of two users on all of them make all 1,000 relapse.
  A repaired node also relapses by three jobs that it shared with a bad neighbor.
- Two failures of one user on a node, and another's one failure on 1,000 nodes, make it a weak
  suspect, or relapsed if it was repaired. That comes close to what SPEC.md forbids.
- One person can count as two. One failed run under `ann` and `anne` makes a weak suspect. Three
  failures under `ann` and `1001`, with no run in common, make a repaired node relapse.

Wrong totals with no warning:
- A RUNNING record that no later dump closes runs to the latest time in the input. One on 100 nodes,
  in a dump from 30 days earlier, added 72,100 node-hours. An End in 9999 gave another 70 million.
- An array's task counts twice if one dump has JobID and another has JobIDRaw.

### Not counted as bugs
- README.md says that "the attempts that ran on" a listed node are set aside. One whose steps placed
  its failure on another node stays, and can blame that node. That seems right, and the words loose.
- One job with 40,000 steps, each on all its 9,408 nodes, is a dump of 2 MB. `report` takes 4 s on
  it, and `jobs` 27 s. If the job's own line is missing, `usage` takes 38 s to leave the steps out.
