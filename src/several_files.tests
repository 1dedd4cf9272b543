// These tests run `flowsup report` on several files, on a simulated machine.
import io
import sim
import server/scenarios { main_host, run_command, write_file }
import ./history_samples { first_line, one_slice }
import ./machine { Files, refusal, report, with_files }

with scenarios

const archived = """
  flowsup history 4 9f3c0a71
  slice eth1 2027-01-07T23:59:45.000Z 2027-01-07T23:59:50.000Z
  udp [2001:db8::3]:53 [fd00::1c]:49179 3 600
  end
  slice eth0 2027-01-07T23:59:45.001Z 2027-01-07T23:59:50.000Z
  tcp 10.0.0.1:49152 192.0.2.1:443 12 9000
  end
  gap eth1 2027-01-07T23:59:50.000Z 2027-01-07T23:59:50.300Z exited with code 70
  slice eth0 2027-01-07T23:59:50.000Z 2027-01-07T23:59:55.000Z
  tcp 10.0.0.1:49152 192.0.2.1:443 2 400
  end
  slice eth1 2027-01-07T23:59:50.300Z 2027-01-07T23:59:55.000Z
  tcp 10.0.0.9:49160 192.0.2.4:443 7 7000
  tcp 10.0.0.1:49152 192.0.2.1:443 5 50
  """

const current = """
  flowsup history 4 9f3c0a71
  slice wan0 2027-01-08T00:00:02.000Z 2027-01-08T00:00:07.000Z
  tcp 10.0.0.2:49153 192.0.2.2:443 1 600
  end
  slice eth0 2027-01-08T00:00:02.001Z 2027-01-08T00:00:07.000Z
  tcp 192.0.2.1:443 10.0.0.1:49152 8 1000
  end
  slice eth0 2027-01-08T00:00:07.000Z 2027-01-08T00:00:12.000Z
  udp 10.0.0.1:49152 192.0.2.1:443 2 200
  end

  """

const file_a = """
  flowsup history 4 9f3c0a71
  slice eth0 2027-01-07T14:05:05.000Z 2027-01-07T14:05:10.000Z
  tcp 10.0.0.1:49152 192.0.2.1:443 1 100
  end

  """

const file_c = """
  flowsup history 4 9f3c0a71
  slice eth1 2027-01-07T14:05:00.000Z 2027-01-07T14:05:10.000Z
  tcp 10.0.0.2:49153 192.0.2.2:443 2 300
  end

  """

const file_d = """
  flowsup history 4 9f3c0a71
  gap eth0 2027-01-07T14:05:00.000Z 2027-01-07T14:05:01.000Z exited with code 70
  slice eth0 2027-01-07T14:05:01.000Z 2027-01-07T14:05:05.000Z
  tcp 10.0.0.1:49152 192.0.2.1:443 4 200
  end

  """

const night: Files = [("archive/jan07.txt", archived), ("history.txt", current)]

const letters: Files = [
  ("a.txt", file_a),
  ("b.txt", first_line),
  ("c.txt", file_c),
  ("d.txt", file_d),
]

test "files are merged in order of time, without each one's unfinished end" {
  with_files(night, () => {
    expect report("history.txt archive/jan07.txt") == """
      History report
      1 in 4 flows is sampled. Totals aren't scaled up, and gaps aren't filled.

      Flows
      protocol  endpoint          endpoint          packets  bytes
      tcp       10.0.0.1:49152    192.0.2.1:443          22  10400
      udp       [2001:db8::3]:53  [fd00::1c]:49179        3    600
      tcp       10.0.0.2:49153    192.0.2.2:443           1    600
      udp       10.0.0.1:49152    192.0.2.1:443           2    200

      Interfaces
      interface  from                      until                     packets  bytes  gaps
      eth1       2027-01-07T23:59:45.000Z  2027-01-07T23:59:50.300Z        3    600     1
      eth0       2027-01-07T23:59:45.001Z  2027-01-08T00:00:12.000Z       24  10600     1
      wan0       2027-01-08T00:00:02.000Z  2027-01-08T00:00:07.000Z        1    600     0

      Gaps on eth1
      interface  start                     end                       cause
      eth1       2027-01-07T23:59:50.000Z  2027-01-07T23:59:50.300Z  exited with code 70

      Gaps on eth0
      interface  start                     end                       cause
      eth0       2027-01-07T23:59:55.000Z  2027-01-08T00:00:02.001Z  not recorded

      Gaps on wan0
      none

      """
  })
}

test "a window may span two files" {
  with_files(night, () => {
    window = "--from 2027-01-07T23:59:50Z --to 2027-01-08T00:00:07Z"
    expect report("archive/jan07.txt history.txt {window} --top 1") == """
      History report
      1 in 4 flows is sampled. Totals aren't scaled up, and gaps aren't filled.

      Flows
      protocol  endpoint        endpoint       packets  bytes
      tcp       10.0.0.1:49152  192.0.2.1:443       10   1400

      Interfaces
      interface  from                      until                     packets  bytes  gaps
      eth1       2027-01-07T23:59:50.000Z  2027-01-08T00:00:07.000Z        0      0     2
      eth0       2027-01-07T23:59:50.000Z  2027-01-08T00:00:07.000Z       10   1400     1
      wan0       2027-01-07T23:59:50.000Z  2027-01-08T00:00:07.000Z        1    600     1

      Gaps on eth1
      interface  start                     end                       cause
      eth1       2027-01-07T23:59:50.000Z  2027-01-07T23:59:50.300Z  exited with code 70
      eth1       2027-01-07T23:59:50.300Z  2027-01-08T00:00:07.000Z  not recorded

      Gaps on eth0
      interface  start                     end                       cause
      eth0       2027-01-07T23:59:55.000Z  2027-01-08T00:00:02.001Z  not recorded

      Gaps on wan0
      interface  start                     end                       cause
      wan0       2027-01-07T23:59:50.000Z  2027-01-08T00:00:02.000Z  not recorded

      """
  })
}

test "it's enough that one file has the interface" {
  with_files(night, () => {
    expect report("archive/jan07.txt history.txt --interface wan0") == """
      History report
      1 in 4 flows is sampled. Totals aren't scaled up, and gaps aren't filled.

      Flows
      protocol  endpoint        endpoint       packets  bytes
      tcp       10.0.0.2:49153  192.0.2.2:443        1    600

      Interfaces
      interface  from                      until                     packets  bytes  gaps
      wan0       2027-01-08T00:00:02.000Z  2027-01-08T00:00:07.000Z        1    600     0

      Gaps on wan0
      none

      """
  })
}

test "files that start together are in the order named, and one with nothing adds nothing" {
  with_files(letters, () => {
    expect report("a.txt b.txt c.txt d.txt") == """
      History report
      1 in 4 flows is sampled. Totals aren't scaled up, and gaps aren't filled.

      Flows
      protocol  endpoint        endpoint       packets  bytes
      tcp       10.0.0.2:49153  192.0.2.2:443        2    300
      tcp       10.0.0.1:49152  192.0.2.1:443        5    300

      Interfaces
      interface  from                      until                     packets  bytes  gaps
      eth1       2027-01-07T14:05:00.000Z  2027-01-07T14:05:10.000Z        2    300     0
      eth0       2027-01-07T14:05:00.000Z  2027-01-07T14:05:10.000Z        5    300     1

      Gaps on eth1
      none

      Gaps on eth0
      interface  start                     end                       cause
      eth0       2027-01-07T14:05:00.000Z  2027-01-07T14:05:01.000Z  exited with code 70

      """
  })
}

test "a file with another rate or key is refused, even if it has no slice or gap" {
  (odd, reason): (Text, Text) = each(
    (file_a.replace("history 4", "history 10"), "another rate, 10, than d.txt"),
    (file_a.replace("9f3c0a71", "0b7e55d2"), "another key than d.txt"),
    (first_line.replace("9f3c0a71", "0b7e55d2"), "another key than d.txt"),
  )

  with_files(letters + [("odd.txt", odd)], () => {
    for files in ["d.txt odd.txt", "odd.txt d.txt c.txt"] {
      expect refusal(files) == "flowsup: the history odd.txt has {reason}\n"
    }
  })
}

test "a malformed line is refused with its own file and number, even outside the window" {
  (broken, number): (Text, Int) = each(
    (file_c.replace("2 300", "2 many"), 3),
    ("notes", 1),
    ("{first_line}end\n", 2),
    ("{first_line}nonsense\n", 2),
    // Only the last slice is unfinished, and the next file can't end the one before it.
    (file_c.replace("end\n", "slice eth1 2027-01-07T14:05:10Z 2027-01-07T14:05:15Z\n"), 4),
  )

  with_files(letters + [("broken.txt", broken)], () => {
    expect refusal("d.txt broken.txt a.txt --to 2027-01-07T14:05:02Z")
      == "flowsup: broken.txt: line {number} of the history is malformed\n"
  })
}

test "a missing file, an interface that no file has, or no file at all is refused" {
  with_files(letters, () => {
    expect refusal("d.txt gone.txt").contains("gone.txt")
    expect refusal("c.txt d.txt --interface wan0").contains("has no interface wan0")
    expect refusal("--top 1").contains("FILE")
  })
}

test "a file that's named twice counts once" {
  with_files(night, () => {
    once = report("history.txt archive/jan07.txt")
    expect report("history.txt archive/jan07.txt history.txt ./archive/jan07.txt") == once
  })
}

const original = """
  flowsup history 4 9f3c0a71
  slice eth0 2027-01-07T14:05:00.000Z 2027-01-07T14:05:05.000Z
  tcp 10.0.0.1:49152 192.0.2.1:443 12 9000
  end
  slice eth1 2027-01-07T14:05:00.000Z 2027-01-07T14:05:05.000Z
  udp [2001:db8::3]:53 [fd00::1c]:49179 3 600
  end
  gap eth0 2027-01-07T14:05:05.000Z 2027-01-07T14:05:05.300Z exited with code 70
  slice eth1 2027-01-07T14:05:05.000Z 2027-01-07T14:05:10.000Z
  udp [2001:db8::3]:53 [fd00::1c]:49179 2 400
  end
  slice eth0 2027-01-07T14:05:05.300Z 2027-01-07T14:05:10.000Z
  tcp 10.0.0.1:49152 192.0.2.1:443 8 1000
  end

  """

fn lines_of_original(start: Int, end: Int) -> Text {
  first_line + original.lines()[start..end].map(line => "{line}\n").join("")
}

test "a whole, older or trimmed copy is refused, whatever the window or the interface" {
  (start, end) = each((1, 14), (1, 7), (7, 14))
  with_files([("history.txt", original), ("copy.txt", lines_of_original(start, end))], () => {
    for arguments in [
      "copy.txt history.txt",
      "history.txt copy.txt",
      "copy.txt history.txt --interface eth1 --to 2027-01-07T14:05:05Z",
    ] {
      message = refusal(arguments)
      expect message.contains("copy.txt") and message.contains("history.txt")
    }
  })
}

test "a file that begins with a slice at the times of another's gap is a copy" {
  times = "2027-01-07T14:05:05.000Z 2027-01-07T14:05:06.000Z"
  a = "{one_slice}gap eth0 {times} went silent\n"
  b = "{first_line}slice eth0 {times}\ntcp 10.0.0.1:49152 192.0.2.1:443 1 60\nend\n"
  with_files([("a.txt", a), ("b.txt", b)], () => {
    expect refusal("a.txt b.txt").contains("of b.txt is also in a.txt, so a copy")
  })
}

test "files that overlap in another way are reported, as is a copy of an unfinished slice" {
  a = """
    flowsup history 4 9f3c0a71
    slice eth0 2027-01-07T14:05:00.000Z 2027-01-07T14:05:05.000Z
    tcp 10.0.0.1:49152 192.0.2.1:443 12 9000
    end
    slice eth0 2027-01-07T14:05:05.000Z 2027-01-07T14:05:10.000Z
    tcp 10.0.0.1:49152 192.0.2.1:443 8 1000
    end

    """

  b = """
    flowsup history 4 9f3c0a71
    slice eth1 2027-01-07T14:05:05.000Z 2027-01-07T14:05:10.000Z
    udp [2001:db8::3]:53 [fd00::1c]:49179 2 400
    end
    slice eth0 2027-01-07T14:05:05.000Z 2027-01-07T14:05:09.000Z
    tcp 10.0.0.1:49152 192.0.2.1:443 1 60
    end

    """

  with_files([("a.txt", a), ("b.txt", b), ("cut.txt", lines_of_original(1, 3))], () => {
    expect report("a.txt b.txt a.txt cut.txt") == """
      History report
      1 in 4 flows is sampled. Totals aren't scaled up, and gaps aren't filled.

      Flows
      protocol  endpoint          endpoint          packets  bytes
      tcp       10.0.0.1:49152    192.0.2.1:443          21  10060
      udp       [2001:db8::3]:53  [fd00::1c]:49179        2    400

      Interfaces
      interface  from                      until                     packets  bytes  gaps
      eth0       2027-01-07T14:05:00.000Z  2027-01-07T14:05:10.000Z       21  10060     1
      eth1       2027-01-07T14:05:05.000Z  2027-01-07T14:05:10.000Z        2    400     0

      Gaps on eth0
      interface  start                     end                       cause
      eth0       2027-01-07T14:05:10.000Z  2027-01-07T14:05:05.000Z  not recorded

      Gaps on eth1
      none

      """
  })
}

const started_afresh: Files = [("empty.txt", ""), ("begun.txt", "flowsup hist")]

test "a file that's empty or cut short in its first line adds nothing beside others" {
  with_files(started_afresh + [("jan07.txt", original)], () => {
    expect report("empty.txt jan07.txt begun.txt") == report("jan07.txt")
  })
}

test "if all of the files would be started afresh, the first is refused" {
  with_files(started_afresh, () => {
    expect refusal("empty.txt begun.txt")
      == "flowsup: empty.txt: line 1 of the history is malformed\n"
  })
}

test "a first line that's cut short in or after its rate needn't agree with the rest" {
  files: Files = [
    ("rate.txt", "flowsup history 10"),
    ("space.txt", "flowsup history 10 "),
    ("word.txt", "flowsup history 10 0b7e"),
    ("new.txt", first_line),
  ]

  with_files(files, () => {
    expect report("rate.txt space.txt word.txt new.txt") == """
      History report
      1 in 4 flows is sampled. Totals aren't scaled up, and gaps aren't filled.

      Flows
      none

      Interfaces
      none

      """
  })
}

test "a file that only opens like a history is refused" {
  with_files([("h.txt", one_slice), ("essay.txt", "flowsup history of art")], () => {
    expect refusal("h.txt essay.txt") == "flowsup: essay.txt: line 1 of the history is malformed\n"
  })
}

test "whenever a file changes under a report, that shows it as it was or as it is" {
  earlier = file_a.replace("14:05", "13:05")
  (before, after, is_replaced): (Text, Text, Bool) = each(
    (file_a + file_c.trim_prefix(first_line).trim_suffix("end\n"), "end\n", false),
    (earlier.trim_suffix("end\n"), "end\n", false),
    ("", file_a, false),
    ("flowsup hist", file_a.trim_prefix("flowsup hist"), false),
    (file_a, "", true),
    (file_a, earlier, true),
    (file_a, file_a.replace("9f3c0a71", "0b7e55d2").replace("1 100", "9 900"), true),
  )

  with_files(letters, () => {
    command = "report d.txt live.txt"
    write_file("live.txt", before)
    as_it_was = run_command(command)
    operation = each(1..=80)
    (result, change) = sim.pause_at_file_operation(
      operation,
      1m,
      () => run_command(command),
      _ => {
        if is_replaced {
          main_host().run_function(() => io.rename("live.txt", "moved.txt"))
        }

        write_file("live.txt", if is_replaced { after } else { before + after })
      },
    )

    if operation == 80 { expect change is none }  // So no operation was left out.
    expect as_it_was.exit_code == 0
    expect result == as_it_was or result == run_command(command)
  })
}
