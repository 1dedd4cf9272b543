// These tests give `flowsup run` a history as its report file, on a simulated machine.
import server/scenarios { read_file, run_command, write_file }
import ./main

with scenarios

const saved = """
  flowsup history 4 9f3c0a71
  slice eth0 2027-01-07T14:05:00.000Z 2027-01-07T14:05:05.000Z
  tcp 10.0.0.1:49152 192.0.2.1:443 12 9000
  end

  """

fn on_machine(scene: fn()) {
  scenarios.run(main.main, autostart: false, other_programs: _ => main.main(), scene)
}

test "a history that's given as the report file is refused" {
  on_machine(() => {
    write_file("h.txt", saved)
    result = run_command("run eth0 --report h.txt --for 1s")
    expect read_file("h.txt") == saved
    expect result.exit_code == 2 and result.stdout == "" and Exec.calls.is_empty()
    expect result.stderr == "flowsup: the report can't be saved: the file h.txt is a history\n"
  })
}
