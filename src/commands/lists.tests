// What `expand` and `compress` print, and the limit on a node list.
import server/scenarios { CommandResult, run_command }
import ../samples { dump }
import ./harness { printed, refused, with_tool }

test "expand prints a name on each line" with scenarios {
  with_tool(() => {
    expect run_command("expand n[09-10] gpu1") == CommandResult { stdout: "n09\nn10\ngpu1\n" }
    expect run_command("expand n1 n[2-1]")
      == refused(`bad node list "n[2-1]": a range runs backward`)
    expect run_command("expand").exit_code == 2
  })
}

test "expand keeps the order, the repeats and the zeros" with scenarios {
  with_tool(() => {
    expect run_command("expand r[1-2]n[09-10] n[1,01],n1")
      == printed("r1n09\nr1n10\nr2n09\nr2n10\nn1\nn01\nn1")
  })
}

test "compress reads its operands, or else standard input" with scenarios {
  with_tool(() => {
    expect run_command("compress n[01-03] n04 n4") == CommandResult { stdout: "n[4,01-04]\n" }
    expect run_command("compress", input: "n2 n1\r\n\nn3,m")
      == CommandResult { stdout: "m,n[1-3]\n" }
    expect run_command("compress", input: "") == CommandResult {}
    expect run_command("compress", input: "n[1")
      == refused(`bad node list "n[1": a '[' is never closed`)
  })
}

test "compress sorts, drops repeats and keeps the zeros" with scenarios {
  with_tool(() => {
    expect run_command("compress", input: "n10 n9 n009\nn[010-011],gpu1 n9\n")
      == printed("gpu1,n[9-10,009-011]")
  })
}

test "every command refuses a list with too many names" with scenarios {
  with_tool(() => {
    list = "n[1-500000],n[0-500000]"
    complaint = refused("bad node list \"{list}\": it stands for more than 1000000 names")
    expect run_command("timeline --nodes {list} monday") == complaint
    expect run_command("expand {list}") == complaint
    expect run_command("compress {list}") == complaint
    expect run_command("compress", input: list) == complaint
  })
}

test "a list at the limit is used, and longer ones are skipped" with scenarios {
  set_time_limit(120s)
  with_tool(() => {
    times = "2027-01-04T01:00:00|2027-01-04T02:00:00"
    ran = run_command("usage --skip-bad", input: dump([
      "1|ann|COMPLETED|{times}|n[1-1000000]",
      "2|bob|FAILED|{times}|n[1-99999999999]",
      "3|cat|FAILED|{times}|r[1-1000]n[1-1000],x",
      "1.0||FAILED|{times}|n[1-4294967296]m[1-4294967296]",
    ]))
    expected = """
      USER     JOBS  ATTEMPTS  FAILED  NODE-HOURS  FAILED-HOURS
      ann         1         1       0  1000000.00          0.00
      (total)     1         1       0  1000000.00          0.00
      """
    expect (ran.exit_code, ran.stdout) == (1, "{expected}\n")
    expect ran.stderr.count("more than 1000000 names\n") == 3
  })
}
