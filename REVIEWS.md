# Reviews
Bugs 1 to 5 below have been fixed, within the limits that README.md gives. The owner has decided
that a relapse needs two users, and that the other gaps stay as they are.

## 2027-01-09, of 395e89b
I compared the built program with a separate model of README.md and NOTES.md, which uses exact
fractions, on 6,000 drawn dumps and logs with repeats, restarts, steps, relapses and `--weak` 0, 1
and 10. They agreed on `suspects`, `repairs`, `usage` and `timeline`, except for eight scores (bug
1). By hand I tried the edges of the rules, odd times, CR LF, pipes, a full disk, repeated options,
dumps that are cut and joined, a list of a million names, a million jobs, and wide jobs and steps.
Nothing panicked. I had no real cluster's dump.

### Bugs
**1. A node whose score is exactly 3 is called weak, so it isn't drained.**

```
JobID|User|State|Start|End|NodeList
1|ann|FAILED|100|150|n1
2|bob|FAILED|200|250|n1
3|cat|FAILED|300|350|n1
4|cat|FAILED|400|450|n1
5|cat|COMPLETED|500|550|n1
6|dan|FAILED|600|650|n1
7|dan|COMPLETED|700|750|n1
8|dan|COMPLETED|800|850|n1
```

- Right: `3.00 strong`, and `suspects --list --weak 0` prints `n1`. Nobody failed elsewhere, so the
  score is 1 + 1 + 2/3 + 1/3, and README.md says "From a score of 3 the evidence is strong".
- Seen: `2.99 weak`, and that list is empty. Votes of 1 + 1 + 1/2 + 1/2 do give `3.00 strong`.
- If nine users each fail one of three jobs on a repaired node, `repairs --weak 0` says `passed`,
  where it should say `strong`. Other scores can show 0.01 too low, as 0.99 for 2/3 + 1/3.

**2. A node whose votes add up to exactly zero is a suspect.** Each of these is one job:

| User | FAILED on | COMPLETED on |
|-|-|-|
| ann | n1, n2 | n1, n2 |
| bob | n1, n3 | n1, n3 |
| cat | n4 | n1, n4 |

- Right: `No suspect nodes.` The votes on n1 are (1/2 - 1/3) + (1/2 - 1/3) + (0 - 1/3), and
  README.md says that a suspect needs "votes that add up to more than zero".
- Seen: n1 is `0.00 weak`, and `suspects --list` prints it.

**3. A dump that's cut short and joined to the next can make up records, or lose a line in
silence.** NOTES.md's rules 6 and 5 rule those out. Each case needs two things to coincide.

    printf 'JobID|User|State|Start|End|NodeList\n1|ann|FAILED|100|150|n1\n2|ann|FAI' > a
    printf 'JobID|Account|State|Start|End|NodeList\n3|physics|FAILED|200|250|n1\n' > b
    cat a b | tmp/main suspects --skip-bad

- Right: job 3 reaches no table, since its header lacks User. `suspects --skip-bad a b` stops.
- Seen: one bad line is reported, with exit code 1, but `physics` counts as a second user, and n1 is
  a suspect at 2.00. If b is sound but has User and NodeList the other way round, `jobs` shows a
  user `n1` on a node `bob`.
- If both dumps begin with a JobName column, and a is cut inside a name such as `relax`, then
  `cat a b | tmp/main usage` drops the cut line with no message and exit code 0. It should be
  reported, as it is by `usage a b`.

### For the owner to decide
I tried each of these. README.md or NOTES.md names them all, but they could hurt a user.

Broken nodes that `suspects --list --weak 0` leaves in service:
- A repaired node with three failures of one user, and no success, is `unproven`. TICKET.md's words
  make it `relapsed`. This is the open question in NOTES.md.
- After a repair, one completed job and then 20 failures of two users leave a node just `weak`.
- If five users each fail on the same 16 nodes of 64, and complete on the rest, none is strong.
- If a repair's End is mistyped as 2072, appending the right one doesn't help. The node's later
  failures are all set aside, with only a count on standard error, and it's `unproven`.

Sound nodes that are blamed:
- After a repair of n[1-1000], three failed jobs of two users on all of them make all 1,000 relapse.
  A repaired node also relapses by three jobs that it shared with a bad neighbor.
- Two failures of one user on a node, and another's one failure on 1,000 nodes, make it a weak
  suspect, or relapsed if it was repaired. That comes close to what SPEC.md forbids.
- One person can count as two. One failed run under `ann` and `anne` makes a weak suspect. Three
  failures under `ann` and `1001`, with no run in common, make a repaired node relapse.

Wrong totals with no warning:
- A RUNNING record that no later dump closes runs to the latest time in the input. One on 100 nodes,
  in a dump from 30 days earlier, added 72,100 node-hours. An End in 9999 gave another 70 million.
- An array's task counts twice if one dump has JobID and another has JobIDRaw.

### Not counted as bugs
- README.md says that "the attempts that ran on" a listed node are set aside. One whose steps placed
  its failure on another node stays, and can blame that node. That seems right, and the words loose.
- One job with 40,000 steps, each on all its 9,408 nodes, is a dump of 2 MB. `report` takes 4 s on
  it, and `jobs` 27 s. If the job's own line is missing, `usage` takes 38 s to leave the steps out.

## 2027-01-09, of bb82d6b
The last review checked the program against README.md's formula, so I checked its answers against
clusters whose health I knew: some 1,700 drawn healthy ones, and 250 with broken nodes planted under
a simulated queue. I also cut 600 known histories into overlapping, shuffled dumps. Their tables
matched the whole dump's, and `jobs` had each attempt and step. By hand I tried links, pipes, closed
streams, odd file names and times, 300,000 bad lines, and a large `--weak`. Nothing panicked. I had
no real cluster's dump. The code hasn't changed since the last review, so its three bugs stand.

### Bugs
Both follow README.md's formula, but I don't think that any owner would accept the answers.

**4. If many users have few jobs each, every node of a healthy cluster can be strong, and so be
drained.** Here 200 users, as in a class, run one job each, and a tenth fail on every node:

    awk 'BEGIN { print "JobID|User|State|Start|End|NodeList"
      for (j = 0; j < 200; j++)
        printf "%d|u%d|%s|%d|%d|n%d\n", j, j, j % 10 ? "COMPLETED" : "FAILED", j, j, j / 50 }' |
      tmp/main suspects --list --weak 0

- Right: nothing. Each node has 5 failed and 45 completed, so none stands out. README.md says that
  a strong score is strong evidence "on a cluster of any size", and that chance lifts only "a few
  just past 3" among 10,000 nodes.
- Seen: `n[0-3]`, which is the whole cluster. Each node is `5.00 strong`.
- It doesn't need one job each. I gave 500 users three jobs each on 8 nodes, and failed a tenth at
  random, whatever the node. All 8 nodes were strong in 19 draws of 20. On 100 nodes, some were
  strong in 17 draws of 20. With ten jobs each on 8 nodes, some were in only 2 draws of 20.
- If 100 users run one job each on a repaired node and 97 complete, `repairs` says `strong`.

**5. Two nodes that kill every job hide each other, so neither is drained.** A node that fails jobs
at once is always free, and so takes most of the queue. Here 30 users each complete 20 jobs on 100
sound nodes, and lose 100 jobs on each broken one:

    awk -v bad=2 'function job(state, n) { printf "%d|u%d|%s|%d|%d|%s\n", ++j, u, state, j, j, n }
      BEGIN { print "JobID|User|State|Start|End|NodeList"
        for (u = 0; u < 30; u++) {
          for (k = 0; k < 20; k++) job("COMPLETED", "n" (u * 20 + k) % 100)
          for (k = 0; k < 100 * bad; k++) job("FAILED", "bad" k % bad) } }' |
      tmp/main suspects --list --weak 0

- Right: `bad[0-1]`. Each failed 3,000 jobs of 30 users and completed none, and nothing failed on
  any other node. These are SPEC.md's "machines that keep turning up". With `bad=1`, the one broken
  node is `30.00 strong`.
- Seen: nothing. Each is `1.02 weak`, which README.md says "may be chance".
- In a simulated day on 100 nodes, with 30 users, two nodes that began at noon to fail each job in
  10 s were both left in service in 20 draws of 20. One such node was drained in all 20.
- README.md warns that "many" bad nodes can keep each other weak, and says to raise `--weak`. But
  two are enough. Raising it doesn't make them strong, and in that simulation it lists sound nodes
  too: with the default, two at 1.21 were followed by four sound ones.

### For the owner to decide
README.md or NOTES.md allows each of these, and I tried them all.
- A date written as `20270105` is read as seconds since 1970, with no warning. With the log line
  `repair|20270104|20270105|cn009` and examples/day.txt, the failures from before the repair count,
  and cn009 is `relapsed`.
- An open outage on `*` is never closed by a line whose Start is a second off. All later attempts
  are set aside, so the answer is `No suspect nodes.`, with only a count on standard error.
- If an extra column such as SubmitLine holds a newline, a user's own text is read as lines. One
  that's just `end` is taken for a header, and stops the run even with `--skip-bad`. One that looks
  like another user's record is believed. The columns in README.md's command are safe from this.
- README.md says to raise `--weak`, but each suspect costs time. On a million jobs and 10,000
  healthy nodes, the default took 5 s, `--weak 1000` 79 s, and `--weak 10000` four minutes.

### Not counted as bugs
- `timeline --nodes cn001 --nodes cn002` shows only cn002, and `jobs --job 102,103` shows no rows.
  Neither says anything on standard error.
- `compress n9 n10 n01` gives `n[9,01,10]`, where `n[01,9-10]` is shorter. No name is lost.
