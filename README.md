# sifter

Reads a Slurm cluster's job accounting records, rebuilds each node's history, adds up usage, and
ranks the nodes that different users' failed jobs have in common.

    stet build -o tmp/sifter
    tmp/sifter report examples/day.txt

```
Usage
USER     JOBS  ATTEMPTS  FAILED  NODE-HOURS  FAILED-HOURS
cat         2         2       1       40.00          8.00
bob         2         3       2       26.50          2.50
dan         4         4       1       14.10          0.10
ann         3         3       2       10.00          2.00
eve         3         3       3        0.15          0.15
(total)    14        15       9       90.75         12.75

Suspects
RANK  SCORE  EVIDENCE  USERS  FAILED  COMPLETED  LAST-FAILURE         NODES
   1   2.15  weak          4       4          0  2027-01-04T08:30:00  cn009
   2   1.44  weak          2       2          0  2027-01-04T11:15:00  gpu[01-02]
```

The other commands:

    tmp/sifter suspects --weak 1 --list examples/day.txt   # as one node list: cn009
    tmp/sifter usage --by node examples/day.txt
    tmp/sifter timeline --nodes 'cn[008-009]' examples/day.txt
    tmp/sifter jobs --job 102 examples/day.txt             # its attempts, and their steps
    tmp/sifter expand 'r[1-2]n[09-10]'
    tmp/sifter compress cn008 cn009 cn010 cn9              # cn[9,008-010]

## Input
Give it files from one cluster, or standard input. The dumps may overlap. Make them like this:

    TZ=UTC sacct --allusers --duplicates --parsable2 --starttime now-7days \
      --format JobID,User,State,Start,End,NodeList

Keep the header and the jobs that completed. The columns may come in any order, and others are
ignored, but a `|` inside one, such as JobName, makes a bad line.

A bad line stops the run with exit code 1. With `--skip-bad`, each is reported and the rest are
used, and the code is still 1. A wrong option, or a file that can't be read or written, gives 2.

A million jobs with two million steps on 10,000 nodes take about 15 seconds and 1 GB to rank.

## How nodes are blamed
- FAILED, NODE_FAIL and BOOT_FAIL count against an attempt's nodes, and COMPLETED for them. Other
  states say nothing. If numbered steps failed in the same state as their attempt, only their nodes
  count.
- Each user has one vote on a node: their failure rate there, less their rate on the other nodes.
  So a job that fails everywhere hardly counts, and nor does repeating it.
- A suspect needs two users who failed more there than elsewhere (USERS), and votes that add up to
  more than zero. SCORE is that sum, divided by √(1 + the sum of the users' rates elsewhere).
- From a score of 3 the evidence is **strong**. A **weak** suspect may be chance, and a large,
  healthy cluster will have some. All strong ones are listed, and ten weak ones, or `--weak N`.
- Once a node is listed, the attempts that ran on it are set aside, so a neighbor that only shared
  its jobs isn't blamed. Nodes that the records can't tell apart share a row.

A node that broke recently stands out more in a shorter dump. Nodes that are kept for risky work,
such as a debug partition, can look bad without being so.

## What's proved, and what isn't
**Proved:**
- Attaching steps never adds an attempt, or changes one's times or nodes. The total of node-seconds
  is exactly each attempt's length times its number of nodes, whatever steps there are.
- Every node in the ranking was in failed attempts of two different users.

**Checked on every call:** a compressed list expands to exactly the names that went into it, leading
zeros included. If it didn't, the program would stop before printing it.

**Only tested:** reading the records, expanding lists, merging repeated records, which attempt a step
goes to, timelines, the totals for each user and node, the scores and their order, that bad nodes
are found, and the printed tables. The tests use hand-written and generated records in sacct's
format, and not a real cluster's.
