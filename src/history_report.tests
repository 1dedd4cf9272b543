// These tests run `flowsup report` on one file, on a simulated machine.
import server/scenarios
import ./history_samples { one_slice, two_runs }
import ./machine { refusal, report, with_files }
import ./samples { rows_of }

with scenarios

test "the whole history leaves out the unfinished slice, and shows the time between runs" {
  with_files([("history.txt", two_runs)], () => {
    expect report("history.txt") == """
      History report
      1 in 4 flows is sampled. Totals aren't scaled up, and gaps aren't filled.

      Flows
      protocol  endpoint          endpoint          packets  bytes
      tcp       10.0.0.9:49160    192.0.2.4:443          20  30000
      tcp       10.0.0.1:49152    192.0.2.1:443          21  10060
      udp       [2001:db8::3]:53  [fd00::1c]:49179        3    600
      tcp       10.0.0.2:49153    192.0.2.2:443           1    600
      udp       10.0.0.1:49152    192.0.2.1:443           2    200

      Interfaces
      interface  from                      until                     packets  bytes  gaps
      eth1       2027-01-07T14:05:00.000Z  2027-01-07T14:05:10.000Z       18   9860     1
      eth0       2027-01-07T14:05:00.001Z  2027-01-07T14:20:05.000Z       29  31600     1

      Gaps on eth1
      interface  start                     end                       cause
      eth1       2027-01-07T14:05:05.000Z  2027-01-07T14:05:05.300Z  exited with code 70

      Gaps on eth0
      interface  start                     end                       cause
      eth0       2027-01-07T14:05:10.000Z  2027-01-07T14:20:00.000Z  not recorded

      """
  })
}

test "a window that starts before the history begins with a gap" {
  with_files([("history.txt", two_runs)], () => {
    expect report("history.txt --from 2027-01-07T14:00:00Z --to 2027-01-07T14:05:05Z") == """
      History report
      1 in 4 flows is sampled. Totals aren't scaled up, and gaps aren't filled.

      Flows
      protocol  endpoint          endpoint          packets  bytes
      tcp       10.0.0.1:49152    192.0.2.1:443          20  10000
      udp       [2001:db8::3]:53  [fd00::1c]:49179        3    600
      tcp       10.0.0.2:49153    192.0.2.2:443           1    600

      Interfaces
      interface  from                      until                     packets  bytes  gaps
      eth1       2027-01-07T14:00:00.000Z  2027-01-07T14:05:05.000Z       15   9600     1
      eth0       2027-01-07T14:00:00.000Z  2027-01-07T14:05:05.001Z        9   1600     1

      Gaps on eth1
      interface  start                     end                       cause
      eth1       2027-01-07T14:00:00.000Z  2027-01-07T14:05:00.000Z  not recorded

      Gaps on eth0
      interface  start                     end                       cause
      eth0       2027-01-07T14:00:00.000Z  2027-01-07T14:05:00.001Z  not recorded

      """
  })
}

test "a window that ends after the history ends with a gap, and --top only shortens the flows" {
  with_files([("history.txt", two_runs)], () => {
    expect report("history.txt --from 2027-01-07T15:05:05+01:00 --to 2027-01-07T15:00:00Z --top 2")
      == """
        History report
        1 in 4 flows is sampled. Totals aren't scaled up, and gaps aren't filled.

        Flows
        protocol  endpoint        endpoint       packets  bytes
        tcp       10.0.0.9:49160  192.0.2.4:443       20  30000
        udp       10.0.0.1:49152  192.0.2.1:443        2    200

        Interfaces
        interface  from                      until                     packets  bytes  gaps
        eth1       2027-01-07T14:05:05.000Z  2027-01-07T15:00:00.000Z        3    260     2
        eth0       2027-01-07T14:05:05.001Z  2027-01-07T15:00:00.000Z       20  30000     2

        Gaps on eth1
        interface  start                     end                       cause
        eth1       2027-01-07T14:05:05.000Z  2027-01-07T14:05:05.300Z  exited with code 70
        eth1       2027-01-07T14:05:10.000Z  2027-01-07T15:00:00.000Z  not recorded

        Gaps on eth0
        interface  start                     end                       cause
        eth0       2027-01-07T14:05:10.000Z  2027-01-07T14:20:00.000Z  not recorded
        eth0       2027-01-07T14:20:05.000Z  2027-01-07T15:00:00.000Z  not recorded

        Earlier slices, not counted
        interface  start                     end                       packets  bytes
        eth0       2027-01-07T14:05:00.001Z  2027-01-07T14:05:05.001Z        9   1600

        """
  })
}

test "times may run backward, and figures may pass 64 bits" {
  history = """
    flowsup history 1 k
    slice eth0 2027-01-07T10:00:00.000Z 2027-01-07T10:00:05.000Z
    tcp 10.0.0.1:1 10.0.0.2:2 1 9223372036854775807
    end
    gap eth0 2027-01-07T10:00:05.000Z 2027-01-07T09:00:05.200Z the clock jumped
    slice eth0 2027-01-07T09:00:05.200Z 2027-01-07T09:00:10.000Z
    tcp 10.0.0.1:1 10.0.0.2:2 2 18446744073709551614
    end
    slice eth0 2027-01-07T09:00:08.000Z 2027-01-07T09:00:13.000Z
    tcp 10.0.0.1:1 10.0.0.2:2 4 100
    end
    gap eth0 2027-01-07T09:00:13.000Z 2027-01-07T09:00:14.000Z went sil
    """

  with_files([("history.txt", history)], () => {
    expect report("history.txt") == """
      History report
      1 in 1 flows is sampled. Totals aren't scaled up, and gaps aren't filled.

      Flows
      protocol  endpoint    endpoint    packets                 bytes
      tcp       10.0.0.1:1  10.0.0.2:2        7  27670116110564327521

      Interfaces
      interface  from                      until                     packets                 bytes  gaps
      eth0       2027-01-07T09:00:05.200Z  2027-01-07T10:00:05.000Z        7  27670116110564327521     2

      Gaps on eth0
      interface  start                     end                       cause
      eth0       2027-01-07T10:00:05.000Z  2027-01-07T09:00:05.200Z  the clock jumped
      eth0       2027-01-07T09:00:10.000Z  2027-01-07T09:00:08.000Z  not recorded

      """
  })
}

test "a slice with no end in the middle is refused, even outside the window" {
  with_files([("history.txt", two_runs.replace("2 200\nend\n", "2 200\n"))], () => {
    expect refusal("history.txt --to 2027-01-07T14:05:01Z")
      == "flowsup: history.txt: line 16 of the history is malformed\n"
  })
}

test "a wrong interface, window, --top or file is refused" {
  with_files([("history.txt", two_runs)], () => {
    for (arguments, reason) in [
      ("history.txt --interface eth7", "has no interface eth7"),
      ("history.txt --from 2027-01-07T15:00:00+01:00 --to 2027-01-07T14:00:00Z", "before --to"),
      ("history.txt --from 2027-01-07T14:00:01Z --to 2027-01-07T14:00:00Z", "before --to"),
      ("history.txt --from 2027-01-07", "has to be a time"),
      ("history.txt --to 1800000000", "has to be a time"),
      ("history.txt --top 0", "--top"),
      ("missing.txt", "can't be read: \"missing.txt\""),
      (".", "can't be read: \".\""),
    ] {
      expect refusal(arguments).contains(reason)
    }
  })
}

test "--top keeps the first of a tie, and may be more than there are flows" {
  with_files([("history.txt", two_runs)], () => {
    all = report("history.txt")
    expect rows_of(report("history.txt --top 3"), "Flows") == rows_of(all, "Flows")[..3]
    expect report("history.txt --top {Int.max_value()}") == all
  })
}

test "a history with nothing in it yet has no interfaces" {
  with_files([("history.txt", "flowsup history 4 k\n")], () => {
    expect report("history.txt").ends_with("\n\nFlows\nnone\n\nInterfaces\nnone\n")
  })
}

test "an empty slice with no length gives its interface a row, and splits no gap" {
  history = """
    flowsup history 4 9f3c0a71
    slice eth0 2027-01-07T14:05:00.002Z 2027-01-07T14:05:05.000Z
    tcp 10.0.0.1:49152 192.0.2.1:443 12 9000
    end
    slice eth1 2027-01-07T14:05:00.000Z 2027-01-07T14:05:00.000Z
    end
    slice wan0 2027-01-07T14:05:00.000Z 2027-01-07T14:05:00.000Z
    end
    slice eth0 2027-01-07T14:05:05.000Z 2027-01-07T14:05:10.000Z
    end
    gap eth1 2027-01-07T14:05:00.000Z 2027-01-07T14:05:06.300Z couldn't start: too many files are open
    slice eth1 2027-01-07T14:05:06.300Z 2027-01-07T14:05:10.000Z
    udp [2001:db8::3]:53 [fd00::1c]:49179 3 600
    end

    """

  with_files([("live.txt", history)], () => {
    window = "--from 2027-01-07T14:05:00Z --to 2027-01-07T14:05:30Z"
    expect report("live.txt {window}") == """
      History report
      1 in 4 flows is sampled. Totals aren't scaled up, and gaps aren't filled.

      Flows
      protocol  endpoint          endpoint          packets  bytes
      tcp       10.0.0.1:49152    192.0.2.1:443          12   9000
      udp       [2001:db8::3]:53  [fd00::1c]:49179        3    600

      Interfaces
      interface  from                      until                     packets  bytes  gaps
      eth0       2027-01-07T14:05:00.000Z  2027-01-07T14:05:30.000Z       12   9000     2
      eth1       2027-01-07T14:05:00.000Z  2027-01-07T14:05:30.000Z        3    600     2
      wan0       2027-01-07T14:05:00.000Z  2027-01-07T14:05:30.000Z        0      0     1

      Gaps on eth0
      interface  start                     end                       cause
      eth0       2027-01-07T14:05:00.000Z  2027-01-07T14:05:00.002Z  not recorded
      eth0       2027-01-07T14:05:10.000Z  2027-01-07T14:05:30.000Z  not recorded

      Gaps on eth1
      interface  start                     end                       cause
      eth1       2027-01-07T14:05:00.000Z  2027-01-07T14:05:06.300Z  couldn't start: too many files are open
      eth1       2027-01-07T14:05:10.000Z  2027-01-07T14:05:30.000Z  not recorded

      Gaps on wan0
      interface  start                     end                       cause
      wan0       2027-01-07T14:05:00.000Z  2027-01-07T14:05:30.000Z  not recorded

      """
  })
}

test "a slice that runs backward counts, and --top picks by the whole history's totals" {
  history = """
    flowsup history 4 9f3c0a71
    slice eth0 2027-01-07T14:05:00.000Z 2027-01-07T14:05:05.000Z
    udp [2001:db8::3]:53 [fd00::1c]:49179 1 500
    tcp 10.0.0.2:49153 192.0.2.2:443 2 200
    end
    slice eth0 2027-01-07T14:05:05.000Z 2027-01-07T14:05:04.600Z
    tcp 10.0.0.1:49152 192.0.2.1:443 5 900
    tcp 10.0.0.2:49153 192.0.2.2:443 1 300
    end
    slice eth0 2027-01-07T14:05:04.600Z 2027-01-07T14:05:10.000Z
    udp 10.0.0.1:49152 192.0.2.1:443 9 499
    end

    """

  with_files([("h.txt", history)], () => {
    expect report("h.txt --top 2") == """
      History report
      1 in 4 flows is sampled. Totals aren't scaled up, and gaps aren't filled.

      Flows
      protocol  endpoint          endpoint          packets  bytes
      tcp       10.0.0.1:49152    192.0.2.1:443           5    900
      udp       [2001:db8::3]:53  [fd00::1c]:49179        1    500

      Interfaces
      interface  from                      until                     packets  bytes  gaps
      eth0       2027-01-07T14:05:00.000Z  2027-01-07T14:05:10.000Z       18   2399     0

      Gaps on eth0
      none

      """
  })
}

test "a window that ends as it starts is refused, even if its times are in different zones" {
  with_files([("h.txt", one_slice)], () => {
    expect refusal("h.txt --from 2027-01-07T15:05:00+01:00 --to 2027-01-07T14:05:00Z")
      .contains("before")
  })
}
