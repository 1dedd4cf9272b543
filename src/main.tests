// These tests run the real main on a simulated machine.
import sim
import server/scenarios { CommandResult, run_command, start_command, wait }
import ./lines
import ./machine { on_machine }
import ./samples { test_key_hex }

with scenarios

test "a child numbers its lines from where it's told, and writes its last batch when it's stopped" {
  on_machine(() => {
    sim.set_max_delay(0ms)  // The child starts at once, so it runs for exactly as long as the wait.
    child = start_command("capture eth0 --flows 1")
    child.type_text("setup {test_key_hex} 1 8\n")
    wait(300ms)
    child.close_input()
    expect child.wait_for_exit(1s) == 0

    messages = child.stdout().lines().filter_map(line => lines.parse_message(line))
    [
      :ready(start),
      :flow(a),
      :flow(b),
      :until(_),
      :flow(c),
      :flow(d),
      :until(end),
    ] = messages else { panic("the child wrote {child.stdout()}") }

    expect [a, b, c, d].map(line => line.number) == [8, 9, 10, 11]
    expect end - start == 300ms and [a, b, c, d].sum(line => line.packets) == 300
  })
}

test "a child crashes if it's asked to" {
  on_machine(() => {
    child = start_command("capture eth0 --crash-every 1s")
    child.type_text("setup {test_key_hex} 1 1\n")
    expect child.wait_for_exit(3s) == 70
  })
}

test "a child captures nothing without a key, and doesn't repeat a bad one" {
  on_machine(() => {
    expect run_command("capture eth0", input: "setup secret 1 1\n") == CommandResult {
      exit_code: 1,
      stderr: "flowsup: capture on eth0: the setup line is malformed\n",
    }

    expect run_command("capture eth0").exit_code == 1
  })
}

test "a wrong command line or key starts nothing" {
  on_machine(() => {
    for arguments in ["run", "run eth0 eth0", "run eth0 --rate 0", "run eth0 --for 0s"] {
      result = run_command(arguments)
      expect result.exit_code == 2 and result.stdout == ""
    }

    expect run_command("FLOWSUP_KEY=secret run eth0")
      == CommandResult { exit_code: 2, stderr: "flowsup: FLOWSUP_KEY has to be 32 hex digits\n" }
  })
}

test "an interface's name has to be one word" {
  on_machine(() => {
    name = each("", "eth 0", "eth\t0", "eth0\n", "eth\u{1b}0", "eth\u{a0}0")
    result = run_command("run --for 1ms '{name}'")
    expect result.exit_code == 2 and result.stderr.contains("has to be one word")
    expect Exec.calls.is_empty()
  })
}

test "a child refuses a second setup line, and doesn't repeat it" {
  on_machine(() => {
    child = start_command("capture eth0")
    child.type_text("setup {test_key_hex} 1 1\n")
    wait(100ms)
    child.type_text("setup {test_key_hex} 2 1\n")
    expect child.wait_for_exit(1s) == 1
    expect child.stderr() == "flowsup: capture on eth0: there's more input after the setup line\n"
  })
}

// Returns the key of each setup line that a child has been sent.
fn keys_sent() -> List<Text> {
  List
    .filled_by(Exec.calls.size, child => Exec.stdin_of(child))
    .filter_map(input => input.words().get(1).map(key => copy key))
}

test "without FLOWSUP_KEY, each run draws a new key, and shows it only to its children" {
  on_machine(() => {
    var keys = List<Text>()
    for _ in 0..8 {
      sent_before = keys_sent().size
      result = run_command("run eth0 eth1 --packets 10 --for 500ms --crash-every 1ms")
      sent = keys_sent()[sent_before..]
      expect sent.size >= 4 and sent.all(key => key == sent[0])
      expect not "{result.stdout} {result.stderr} {Exec.calls}".contains(sent[0])
      keys.push(sent[0])
    }

    // No part of the key is fixed.
    expect Set.of(keys).size == 8
    for at in 0..32 { expect keys.any(key => key[at] != keys[0][at]) }
  })
}
