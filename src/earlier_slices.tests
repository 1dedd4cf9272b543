// These tests run `flowsup report` on windows that begin inside a slice.
import server/scenarios
import ./history_samples { two_runs }
import ./machine { refusal, report, with_files }

with scenarios

test "a window inside a slice counts nothing, and lists that slice" {
  with_files([("history.txt", two_runs)], () => {
    expect report(
      "history.txt --interface eth0 --from 2027-01-07T14:05:01Z --to 2027-01-07T14:05:04Z"
    ) == """
      History report
      1 in 4 flows is sampled. Totals aren't scaled up, and gaps aren't filled.

      Flows
      none

      Interfaces
      interface  from  until  packets  bytes  gaps
      eth0       -     -            0      0     0

      Gaps on eth0
      none

      Earlier slices, not counted
      interface  start                     end                       packets  bytes
      eth0       2027-01-07T14:05:00.001Z  2027-01-07T14:05:05.001Z        9   1600

      """
  })
}

test "a window in a night of failed saves doesn't look quiet" {
  history = """
    flowsup history 4 9f3c0a71
    slice eth0 2027-01-07T22:00:00.000Z 2027-01-08T05:00:00.000Z
    tcp 10.0.0.1:49152 192.0.2.1:443 70000 52000000
    udp [2001:db8::3]:53 [fd00::1c]:49179 900 180000
    end
    slice eth0 2027-01-08T05:00:00.000Z 2027-01-08T05:00:05.000Z
    tcp 10.0.0.1:49152 192.0.2.1:443 12 9000
    end

    """

  with_files([("history.txt", history)], () => {
    expect report("history.txt --from 2027-01-08T01:00:00Z --to 2027-01-08T02:00:00Z") == """
      History report
      1 in 4 flows is sampled. Totals aren't scaled up, and gaps aren't filled.

      Flows
      none

      Interfaces
      interface  from  until  packets  bytes  gaps
      eth0       -     -            0      0     0

      Gaps on eth0
      none

      Earlier slices, not counted
      interface  start                     end                       packets     bytes
      eth0       2027-01-07T22:00:00.000Z  2027-01-08T05:00:00.000Z    70900  52180000

      """
  })
}

test "earlier slices are listed in file order, even if they're empty, and whatever --top is" {
  a = """
    flowsup history 4 9f3c0a71
    slice eth0 2027-01-07T14:05:00.000Z 2027-01-07T14:05:05.000Z
    tcp 10.0.0.1:49152 192.0.2.1:443 12 9000
    end
    slice eth1 2027-01-07T14:05:00.000Z 2027-01-07T14:05:04.000Z
    udp [2001:db8::3]:53 [fd00::1c]:49179 3 600
    end
    slice wan0 2027-01-07T14:05:01.000Z 2027-01-07T14:05:06.000Z
    end
    slice eth1 2027-01-07T14:05:04.000Z 2027-01-07T14:05:09.000Z
    udp [2001:db8::3]:53 [fd00::1c]:49179 2 400
    tcp 10.0.0.1:49152 192.0.2.1:443 5 50
    end
    slice eth0 2027-01-07T14:05:05.000Z 2027-01-07T14:05:10.000Z
    tcp 10.0.0.1:49152 192.0.2.1:443 8 1000
    end
    slice wan0 2027-01-07T14:05:06.000Z 2027-01-07T14:05:10.000Z
    udp [2001:db8::3]:53 [fd00::1c]:49179 1 100
    end

    """

  b = """
    flowsup history 4 9f3c0a71
    gap wan1 2027-01-07T14:05:02.000Z 2027-01-07T14:05:07.000Z exited with code 70
    slice dmz0 2027-01-07T14:05:03.000Z 2027-01-07T14:05:08.000Z
    tcp 10.0.0.1:49152 192.0.2.1:443 10 7000
    end

    """

  with_files([("a.txt", a), ("b.txt", b)], () => {
    expect report("b.txt a.txt --from 2027-01-07T14:05:05Z --top 1") == """
      History report
      1 in 4 flows is sampled. Totals aren't scaled up, and gaps aren't filled.

      Flows
      protocol  endpoint        endpoint       packets  bytes
      tcp       10.0.0.1:49152  192.0.2.1:443        8   1000

      Interfaces
      interface  from                      until                     packets  bytes  gaps
      eth0       2027-01-07T14:05:05.000Z  2027-01-07T14:05:10.000Z        8   1000     0
      eth1       -                         -                               0      0     0
      wan0       2027-01-07T14:05:06.000Z  2027-01-07T14:05:10.000Z        1    100     0
      wan1       2027-01-07T14:05:02.000Z  2027-01-07T14:05:07.000Z        0      0     1
      dmz0       -                         -                               0      0     0

      Gaps on eth0
      none

      Gaps on eth1
      none

      Gaps on wan0
      none

      Gaps on wan1
      interface  start                     end                       cause
      wan1       2027-01-07T14:05:02.000Z  2027-01-07T14:05:07.000Z  exited with code 70

      Gaps on dmz0
      none

      Earlier slices, not counted
      interface  start                     end                       packets  bytes
      wan0       2027-01-07T14:05:01.000Z  2027-01-07T14:05:06.000Z        0      0
      eth1       2027-01-07T14:05:04.000Z  2027-01-07T14:05:09.000Z        7    450
      dmz0       2027-01-07T14:05:03.000Z  2027-01-07T14:05:08.000Z       10   7000

      """
  })
}

test "a slice that starts less than a millisecond before the window is an earlier one" {
  history = """
    flowsup history 4 9f3c0a71
    slice eth0 2027-01-07T14:05:00.000Z 2027-01-07T14:05:05.000Z
    tcp 10.0.0.1:49152 192.0.2.1:443 12 9000
    end
    slice eth0 2027-01-07T14:05:05.000Z 2027-01-07T14:05:10.000Z
    tcp 10.0.0.1:49152 192.0.2.1:443 8 1000
    end
    slice eth0 2027-01-07T14:05:10.000Z 2027-01-07T14:05:15.000Z
    tcp 10.0.0.2:49153 192.0.2.2:443 1 60
    end

    """

  with_files([("h.txt", history)], () => {
    window = "--from 2027-01-07T14:05:00.000500Z --to 2027-01-07T14:05:10.000500Z"
    expect report("h.txt {window}") == """
      History report
      1 in 4 flows is sampled. Totals aren't scaled up, and gaps aren't filled.

      Flows
      protocol  endpoint        endpoint       packets  bytes
      tcp       10.0.0.1:49152  192.0.2.1:443        8   1000
      tcp       10.0.0.2:49153  192.0.2.2:443        1     60

      Interfaces
      interface  from                      until                     packets  bytes  gaps
      eth0       2027-01-07T14:05:05.000Z  2027-01-07T14:05:15.000Z        9   1060     0

      Gaps on eth0
      none

      Earlier slices, not counted
      interface  start                     end                       packets  bytes
      eth0       2027-01-07T14:05:00.000Z  2027-01-07T14:05:05.000Z       12   9000

      """
  })
}

test "an earlier slice whose total is too large is refused" {
  history = """
    flowsup history 4 9f3c0a71
    slice eth0 2027-01-07T14:05:00.000Z 2027-01-07T14:05:05.000Z
    tcp 10.0.0.1:49152 192.0.2.1:443 1 170141183460469231731687303715884105727
    tcp 10.0.0.2:49153 192.0.2.2:443 1 1
    end

    """

  with_files([("h.txt", history)], () => {
    expect refusal("h.txt --from 2027-01-07T14:05:01Z")
      == "flowsup: h.txt: line 4 of the history makes a total too large\n"
  })
}
