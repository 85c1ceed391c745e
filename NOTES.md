# Notes

## Rules that must always hold
1. A job's steps never add to the time already counted for the job.
2. Expanding and recompressing a node list within the limit preserves every name, including leading
   zeros.
3. One user's repeatedly failing job is never enough to blame a node. Each user has one vote at
   most, a strong suspect needs three users, and a relapse needs two.
4. Every attempt that ran is counted once, even if the dumps overlap or come in another order. If
   one gives a run to my name and another to my number, it counts once, and I'm one user.
5. A line that can't be read never reaches a table, and is never left out without my being told.
   That includes one that's cut short, or is under a header that lacks a column. If a cut line runs
   into a header, the run stops, wherever the text can show the join.
6. A failure that counts against a node, and began before its repair ended, never blames that node
   or any other.
7. The log never changes the usage or jobs tables.
8. The order of the log's events, and repeating them, change no table.
9. A node that `repairs` calls relapsed is always in `suspects --list`, whatever `--weak` is.
10. A relapse changes no suspect's score or rank.

## Other rules
- A name has only ASCII letters, digits, `-`, `_` and `.`. A range that counting can't finish, such
  as `[1-010]` or `[5-2]`, is refused.
- `expand` keeps a list's order and repeats. `compress` sorts, drops repeats, and brackets only a
  name's last number. With no operands it reads standard input.
- A line that ends before it starts, has finished with no end, or has an unknown state is bad.
- A file with no header is refused, even an empty one, and even with `--skip-bad`.
- A job or step that's COMPLETED, FAILED, NODE_FAIL or BOOT_FAIL and has no start is bad, unless its
  node list is empty or `None assigned`. Any other that's pending, has no start or was assigned no
  nodes isn't counted anywhere.
- Records with the same job id, start and nodes are one attempt if they have the same user, or one
  step if they have the same step name. A finished record wins over an unfinished one, then the
  later end, and then a failure over any other state. No end counts as earlier than any end.
- Each task of an array, and each component of a heterogeneous job, is a job. An id that comes up
  again under another user is another job, and if it then returns to the first user, a third.
- Attempts of one job that start in the same second are numbered by their ends, with no end last.
- A step goes to its job's latest attempt that was running when it began and has all its nodes. An
  unfinished attempt that wasn't restarted counts as still running. Steps that fit none are left out
  and counted on standard error, and the exit code stays 0.
- NODE-HOURS counts a whole node for each attempt on it, even if it was shared or suspended.
  BUSY-HOURS counts shared time once. Each cell is rounded by itself.
- `idle` fills just the time between a timeline's rows that no attempt or event covers. The node may
  still have been down.
- A suspect's FAILED and COMPLETED leave out the attempts that the log sets aside or an earlier
  suspect takes away, and the failures that steps placed on other nodes. So they can be lower than
  in `usage --by node`. LAST-FAILURE is the latest end of the failures that are left.
- Of two nodes with one score, the one with fewer completed attempts is the suspect first. Rows
  with one score are in the order that they were found.
- A log's Event is in lower case. A log can't be `-`, for standard input. If `--events` is given
  more than once, the files are read as one log. `expand` and `compress` refuse it, and `repairs`
  refuses to run without it, with exit code 2.
- Every command that's given a log names the logged nodes on which nothing ran, on standard error.
  That doesn't change the exit code.
- `suspects`, `repairs` and `report` say on standard error how many attempts the log set aside, if
  any, as in `set aside 1,200 attempts`. One that neither completed nor failed isn't in that count.
- In `repairs`, nodes whose other cells all agree share a row. Rows are in the order of their first
  nodes, as `compress` sorts names. With none, it prints `No repairs.`
- A timeline's rows go by start, and in one second outages come first, then repairs, then attempts.
  An open event's end is `Unknown`. A node on which nothing ran has no timeline, even with events.
