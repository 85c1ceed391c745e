# sifter

sifter helps the operators of a Slurm cluster decide which nodes to drain. It reads the cluster's
job accounting records, and ranks the nodes that different users' failed jobs have in common. It
also adds up usage, shows each node's history, and says whether a repair worked.

## From a dump to the nodes to drain
Build the program, which needs Stet:

    stet build -o tmp/sifter

On the cluster, dump the last week's records. Keep the header and the jobs that completed, since
failures are judged against those.

    TZ=UTC sacct --allusers --duplicates --parsable2 --starttime now-7days \
      --format JobID,User,State,Start,End,NodeList > week.txt

Then ask for the suspects. examples/week.txt is a small dump that you can try this on.

    tmp/sifter suspects examples/week.txt

```
RANK  SCORE  EVIDENCE  USERS  FAILED  COMPLETED  LAST-FAILURE         NODES
   1   3.35  strong        4       4          0  2027-01-07T07:02:00  cn007
   2   2.00  weak          2       2          0  2027-01-08T11:15:00  gpu01
```

Four users' jobs failed on cn007, and completed on other nodes. Only two users failed on gpu01. The
dump also has three failures on cn005, but they're all one user's, and that never blames a node.

To get just the nodes to drain, as one node list, leave out the weak suspects:

    tmp/sifter suspects --list --weak 0 examples/week.txt

```
cn007
```

This prints nothing if there's no node to drain. sifter itself never changes the cluster.

## What strong and weak mean
A node's SCORE grows with each user who fails more often there than elsewhere, and USERS counts
them. Each user has one vote, however many jobs they ran. FAILED and COMPLETED count attempts. An
attempt is one run of a job, so a job that was restarted has several.

- A **strong** suspect has a score of 3 or more, which takes at least three users. Chance seldom
  does that, so these are the nodes to drain. Every strong suspect is listed.
- A **weak** suspect has at least two users, and a lower score. It may be chance, and a large,
  healthy cluster will have some. Up to ten are listed, or as many as `--weak N` says.

Nodes that the records can't tell apart share a row. A node that broke recently stands out more in a
shorter dump.

## The other commands
Each command that reads records takes any number of dumps from one cluster, or else reads standard
input. The dumps may overlap. `report` prints each user's usage, and then the suspects:

    tmp/sifter report examples/day.txt

```
Usage
USER     JOBS  ATTEMPTS  FAILED  NODE-HOURS  FAILED-HOURS
cat         2         2       1       40.00          8.00
bob         2         3       2       26.50          2.50
dan         4         4       1       14.10          0.10
ann         3         3       2       10.00          2.00
eve         3         3       3        0.15          0.15
(total)    14        15       9       90.75         12.75

Suspects
RANK  SCORE  EVIDENCE  USERS  FAILED  COMPLETED  LAST-FAILURE         NODES
   1   2.15  weak          4       4          0  2027-01-04T08:30:00  cn009
   2   1.44  weak          2       2          0  2027-01-04T11:15:00  gpu[01-02]
```

The rest show the details, or work on node lists:

    tmp/sifter usage --by node examples/day.txt            # how busy each node was
    tmp/sifter timeline --nodes 'cn[008-009]' examples/day.txt
    tmp/sifter jobs --job 102 examples/day.txt             # its attempts, and their steps
    tmp/sifter expand 'r[1-2]n[09-10]'
    tmp/sifter compress cn008 cn009 cn010 cn9              # cn[9,008-010]

A line that can't be read stops the run with exit code 1. With `--skip-bad`, each such line is
reported and the rest are used, and the code is still 1. A wrong option, or a file that can't be
read or written, gives 2.

## Repairs and outages
So that a mended node isn't blamed for its old failures, keep a log and pass it as `--events FILE`.
Every command that reads records takes one. This is examples/log.txt:

```
Event|Start|End|NodeList|Note
repair|2027-01-04T08:30:00|Unknown|cn[008-009]|new memory
repair|2027-01-04T08:30:00|2027-01-04T09:00:00|cn008|
outage|2027-01-04T10:15:00|2027-01-04T10:45:00|gpu[01-02]|cooling
```

Before it ranks the nodes, sifter **sets aside** the attempts that a repair or an outage may
explain. The `repairs` command needs a log, and says whether each repair worked:

    tmp/sifter repairs --events examples/log.txt examples/day.txt

```
REPAIRS  LAST-REPAIR          FAILED  COMPLETED  RESULT  NODES
      1  2027-01-04T09:00:00       0          1  passed  cn008
      1  Unknown                   0          0  open    cn009
```

A node is `passed` if most of its attempts since the repair completed and it isn't a listed suspect.
It has **relapsed** if at least three failed, from at least two users, and none completed.
`suspects --list` includes the relapsed nodes whatever `--weak` is, so they're drained too. "The log
in detail", below, has the exact rules.

## What's proved, and what's only tested
It's proved that one user can't blame a node, that a job's steps add no time, that node lists keep
every name, and that an attempt counts once however the dumps overlap. **The scores are only tested,
and so is how well they find broken nodes.** The tests use hand-written and generated
records in sacct's format, and not a real cluster's. Those in src/overlap.tests, src/model.tests,
src/rates.tests and src/exact.tests compare the program with slow models, and those in
src/clusters.tests use clusters whose health is known.

The details follow, numbered as the rules in NOTES.md are. Three limits apply throughout:
- The proofs don't rule out a panic, or running out of memory.
- The proofs about tables stop at their cells. Lining those up and printing them is only tested.
- The proofs know users and jobs only as the records name them. So one person under two names can
  blame a node alone, and a run under two names or two ids counts twice.

**1. Steps add no time.**
- Proved: attaching steps never adds an attempt or a node, or changes an attempt's user, state,
  times or nodes. Each user's row, each node's row and the total are just what the attempts add up
  to, so no step changes one. A node's busy time counts once each second in which an attempt had it.
- Only tested: rounding seconds to hours, and the order of the rows.

**2. Node lists keep every name.** src/notation.stet says what a list means, with none of the
program's code. A range is each whole number in it, padded with zeros to the width of the first.
- Proved: just the well-formed lists of up to 1,000,000 names are accepted, and each expands to
  exactly what it means. A compressed list is well formed, and means the names that went into it and
  no others.
- Proved: an attempt or a step has just the nodes in its record's list. The list in each row of
  `jobs`, `usage --by node`, `suspects` and `repairs`, and those of `suspects --list` and the
  `Relapsed:` line, mean just the nodes that they're for.
- Only tested: that a compressed list is sorted, has no repeats and merges its ranges, and how
  `expand` and `compress` read their input and print.

**3. One user can't blame a node.**
- Proved: a suspect was in failed attempts of at least two users, and a strong one of at least
  three. Its votes add up to at most one for each user who failed there, however often they did.
- Proved: every relapsed node has failures of two different users that count against it.
- One user can still supply nearly all the evidence, since the second user's part may be one failure
  on the whole cluster. A user also has one user's part in the weights and the usual rate, and so
  can move the others' votes.
- Only tested: that a failure which steps placed on other nodes makes no suspect, the size of each
  vote, the scores and their order, the figures and the word in each suspect's row, that `--weak`
  hides no strong suspect, that bad nodes are found, and that sound ones seldom are.

**4. Each attempt counts once.**
- Proved: however the records repeat, are ordered or write their lists, each job record matches
  exactly one attempt. Each attempt has the state, and any end, of its latest record. A user's
  number is replaced by a name just as "Dumps in detail" says.
- Proved: the search for a step's attempt finds the latest one that could have run it, if any could.
- Proved: a node's attempts are each found once, in the order that they started. Making its timeline
  from those, with the gaps and events, is only tested.
- Only tested: numbering restarts (and so JOBS), the end of an attempt that has none (and so its
  hours), merging a step's records, that each step is listed under its attempt or counted as left
  out, the states and times that `jobs` shows, `jobs --job`, and that the output is the same in any
  order.

**5. No line is left out in silence, and a damaged one makes up no record.**
- Proved: a line that isn't refused adds one record, with the line's id and node list, and a job's
  user. The exceptions are a blank line, a header, and a job or step that never ran. One that
  completed or failed on some nodes is never such an exception, even with no start. After a refusal,
  a complaint goes to standard error and the exit code isn't 0.
- Proved: a log's line that isn't refused, blank or a header adds one record, with the line's Event
  and node list. A refusal there has a complaint and an exit code too.
- Proved: a line with no newline adds no record, and is refused unless it's blank or a header.
- Proved: a line is only read by the columns that the latest header names. After a header that lacks
  one, no line can be read until another header comes.
- Only tested: that every line of every file is read, reading states and times, which lines are
  refused, and that each has a complaint of its own that says why.
- Only tested: telling whether a line had a newline, that a whole header is accepted, and that one
  which lacks a column stops the run with no output.
- Only tested: that a cut line which runs into a header stops the run, and that whole dumps can be
  joined. Rule 5 can fail where the text can't show a join, as "Joined dumps" says.

**6. A failure from before a repair's end blames no node.**
- Proved: the log sets aside just the attempts that "The log in detail" says it does. Those
  attempts don't help to make up the two or three users that rule 3 needs.
- Proved: FAILED and COMPLETED in `repairs` count just the remaining attempts against and for the
  node. A node has `passed` only if COMPLETED exceeds FAILED and it isn't a listed suspect. A weak
  suspect that `--weak N` leaves off the list can still pass.
- Only tested: that an attempt which is set aside moves no score, that each command passes on its
  log and says how many it set aside, which nodes `repairs` covers, and its other cells and order.

**7. The log changes neither usage nor jobs.** The code for those tables isn't given the log. That
they print the same with one is only tested.

**8. The log's order and repeats change no table.**
- Proved: whatever the lines' order or repeats, a node has each of its logged events once, and no
  others. Each has the latest End that a line gives it there, and is open only if none does.
- Only tested: that the tables then come out the same.

**9. A relapsed node is always in `suspects --list`.**
- Proved: a node is only called relapsed if it meets the first three conditions for a relapse.
  Whatever `--weak` is, a node that meets them is either relapsed or a listed strong suspect.
- Proved: the list has all the suspects and relapsed nodes that were found.
- Only tested: that a strong suspect isn't called relapsed, that each command prints the right
  table or list, and where the `Relapsed:` line goes.

**10. A relapse changes no score or rank.** Relapses are found after the ranking, which isn't given
them. That the suspects' rows print the same is only tested.

## How a score is worked out
FAILED, NODE_FAIL and BOOT_FAIL count against an attempt's nodes, and COMPLETED counts for them.
Other states say nothing. If numbered steps failed in the same state as their attempt, only their
nodes count.

- Each user has one vote on a node: their failure rate there, less their rate on the other nodes.
  An attempt counts once for each of its nodes, and each user is given one extra attempt elsewhere.
  So a job that fails everywhere has a small vote on each node, and repeating it makes that smaller.
- The rate elsewhere is an average over nodes, so a node that takes most of the queue still
  counts once. It counts less if nearly everyone fails there: if its users' failure rates add up to
  F and their success rates to S, its weight is (S + 5) / F, or 1 if that's less.
- The extra attempt fails at the cluster's usual rate, so a user with one job is compared with
  other users. That's the average failure rate of each user on each other node, weighted by the
  node's weight, over 1 + the user's attempts off that node. It's zero if there's no other node, or
  if fewer than ten users completed anything.
- A suspect needs two users whose votes are above zero (USERS), and votes that add up to more than
  zero. SCORE is that sum, divided by √(1 + the sum of the users' rates elsewhere), where the
  extra attempts' part counts twice. A wide job counts too, so one failure on the whole cluster can
  be a weak suspect's second user.
- A score is rounded to nine decimal places, so 2/3 + 1/3 is 1, and one that rounds to zero makes no
  suspect. The table shows the first two places.
- Once a node is listed, it **takes away** the attempts that count for or against it, so a neighbor
  that only shared its jobs isn't blamed. An attempt that ran there stays if its steps placed its
  failure elsewhere, and can blame that other node. Taking attempts away changes no weight or usual
  rate.
- A weak suspect may not have caused its failures, so no node that's found after it scores higher.

### Where the scores mislead
A score of 3 is strong on a cluster of any size, but records can't always tell bad luck from a bad
node.
- Broken nodes still keep each other weak if they're too many for their users. If each user
  completed a job on each of ten sound nodes, twelve users make up to 16 broken nodes strong, six
  up to 4, and three only one. Raise `--weak` to see the rest.
- A broken node stays weak if the wide jobs that it kills cover most of the nodes that their users
  ran on, however many jobs those users completed on the few others.
- Chance still lifts a sound node now and then. With 500 users of three jobs each, and a tenth
  failing at random, one was strong in 8 draws of 1,000 on 8 nodes, and in 79 on 100 nodes. Among
  10,000 nodes, chance can lift a few just past 3.
- Where the usual rate is zero, three users who fail their only jobs make a node strong, however
  many others completed there. Where it's above zero, that takes more users.
- Nodes that are kept for risky work, such as a debug partition or a class's own nodes, can look bad
  without being so. So can those in an outage that isn't in the log.

## The log in detail
A log needs the columns Event, Start, End and NodeList. Headers, times, node lists, bad lines, a
missing last newline, joins and `--skip-bad` work as in a dump. An event is a `repair` or an
`outage`. It needs a start and nodes, and can't end before it starts. With no end it's open, and
lasts forever. Only an outage may have `*` for its nodes, which means every node on which something
ran.

You can append to the log. On each node, lines with the same Event and Start are one event. The
latest End wins, and any End beats `Unknown`. So to make an End earlier, edit its line.

Before ranking, an attempt is set aside if any node that it counts for or against has:
- a repair that ends after the attempt starts, or
- an outage that ends after the attempt starts, and starts no later than the attempt ends.

It's set aside whole, whether it failed or completed, so that neighbors don't inherit the blame. A
failure that steps placed only on other nodes stays. An open repair sets aside all that counts on
its node, and so does one whose end is far in the future.

So a slip in the log can hide a bad node, with only the count of attempts set aside, on standard
error, to show it. If a repair's End is mistyped as 2072, the node stays `unproven` until that line
is edited. An open outage on `*` isn't closed by a line whose Start is a second off, so all later
attempts are set aside, and the answer is `No suspect nodes.`

`repairs` covers each node that has a repair, even if nothing ran there. Given a log, `report` ends
with the same table, and a timeline has a row for each of its node's events.
- REPAIRS counts open ones too. LAST-REPAIR is their latest end, or `Unknown` if one is open.
- FAILED and COMPLETED are the attempts that count against and for the node, and that the log
  doesn't set aside. Suspects take none away.
- RESULT is `open` if a repair is open, and `relapsed` if the node has relapsed. Otherwise it's
  `strong` or `weak` if `suspects` would list the node so, with the same `--weak N`. Otherwise it's
  `passed` if COMPLETED exceeds FAILED, or else `unproven`.

A node has **relapsed**, so its repair didn't take, if all of these are true:
- It has a repair, and none that's open.
- Its FAILED is at least 3, and its COMPLETED is 0.
- Those failures are from at least two users. One user's may be a broken job, so however many there
  are, they leave the node `unproven`.
- It isn't a strong suspect.

`suspects` and `report` name the relapsed nodes on one line, such as `Relapsed: cn[009-010]`,
straight after the suspects' table or in place of `No suspect nodes.` A relapse changes no row of
that table, so a relapsed node that's a weak suspect still counts toward `--weak N`.

A sound node can relapse. Since suspects take no failures away, it may do so by jobs that it shared
with a bad neighbor. Wide jobs count too, so three failed jobs of two users on 1,000 repaired nodes
make them all relapse, and one wide job can supply the second user. A broken node may not relapse.
After one completed job, 20 failures of two users leave it only `weak`.

## Dumps in detail
The columns may come in any order, and others are ignored. JobIDRaw may stand in for JobID, but use
the same one in every dump, or an array's tasks count twice. A line is a header if no field begins
with a digit and some field names one of the six columns. A header that lacks one stops the run with
exit code 1 and no output, even with `--skip-bad`.

Extra columns that hold users' own text are a risk, which the `sacct` command above avoids. A `|`
inside one, such as JobName, makes a bad line. If one holds a newline, as SubmitLine may, the rest
of the text is read as lines. One that's just `end` is taken for a header, and stops the run even
with `--skip-bad`. One that looks like another user's record is believed.

A time is `2027-01-04T10:00:00` or seconds since 1970, and is taken as UTC. So a date that's written
as `20270105` is read as a time in 1970, with no warning. If that's a repair's End, the failures
from before the repair still count, and can make the node relapse.

A user that's all digits stands for a name throughout the input, if one run (the same job id, start
and nodes) is given to both. If it meets several names, it stands for the first in byte order. Other
numbers stay users of their own, and two names are never merged. So someone who was renamed, or
whose number shares no run with their name, counts as two users, who can blame a node together
or make it relapse. A rename can double a run, if two dumps give it to the two names, and so can a
number that meets two names: if 1001 stands for `ann`, a run that it shares with `bob` counts for
both.

A dump's last line is bad if it has no newline, since it may be cut short, unless it's blank or a
header. A dump that's cut just after a newline looks whole. An end that's far in the future is
believed, and lengthens every attempt that's still running.

An attempt with no end counts until the job's next attempt starts, or else until the latest time in
any job's record, which is shown as its end. So a RUNNING record in an old dump, which no later dump
closes, adds all the time since then to the usage, with no warning.

One node list may stand for at most 1,000,000 names, counting repeats, whether it's in a record or
given to `expand`, `compress` or `--nodes`. Their total has no limit, so a list that's printed may
be too long to read back. `compress` doesn't always find the shortest list. If `--nodes` is given
twice, only the last counts. `--job` takes one id, so `--job 102,103` shows no rows. Neither warns.

### Joined dumps
Dumps may be joined with `cat`. If one is cut short, its last line runs into the next header. That
stops the run with exit code 1 and no output, even with `--skip-bad`. It's known by any of these:
- After its last number, a line names all but one of the six columns, or names two and is bad.
- A header's first records lack its first columns, and can be read by the rest.
- A later header begins with text and then a heading, as `relJobName` does, and a line of the dump
  before it could begin with that text. The heading has to be a common one of sacct's, or in the
  previous header, and in the same case. sacct's own, such as AdminComment, are let through.

The text can't always show a join. It's safest to put JobID first, or to give each dump as a file of
its own. Otherwise:
- A line that's cut before its first number can be lost in silence. That happens if it's cut in its
  first field, and what's left makes a real heading (`Admin` and `Comment`) or runs into an unknown
  one. It also happens if it's cut in a later field, and the next dump has no records.
- A whole dump can be taken for a join, and stop the run, if it begins with a heading of your own.
  After a dump that begins with JobName, OldJobName is the same text as a job named `Old` that's cut
  short. The same goes for a log that begins with Note, and then one that begins with RepairNote.

A cut line that runs into a blank line or a record, and not a header, is judged as any other line.

## Time and memory
A million jobs with two million steps on 10,000 nodes take about 15 seconds and 1 GB to rank.
Each suspect adds to that, so 2,000 bad nodes among them take a minute or more. Weak suspects
cost as much. On a million jobs with no steps, the default took 5 seconds, `--weak 1000` took 80,
and `--weak 10000` up to four minutes.

Many wide steps are slow too. One job with 40,000 steps, each on all its 9,408 nodes, is a dump of
only 2 MB. `report` takes 4 seconds on it, and `jobs` about half a minute. If the job's own line is
missing, even `usage` takes that long to leave the steps out.

On 10,000 nodes, a log of 10,000 lines adds little to the time for ranking a million jobs, even if
every line has `*`. The cost grows with each line's nodes, so on a million nodes that log would add
20 seconds. And each different node list is expanded, as in a dump, so 10,000 different lists of
5,000 nodes each add about three seconds.
