import ./samples { tcp }

fn low_end(source: Str, destination: Str) -> Text { "{tcp(source, destination).flow().low}" }

test "endpoints are ordered by address as a number, and then by port" {
  expect low_end("10.0.0.10:1", "10.0.0.9:2") == "10.0.0.9:2"
  expect low_end("10.0.0.1:443", "10.0.0.1:80") == "10.0.0.1:80"
  expect low_end("[::1]:1", "255.0.0.1:2") == "255.0.0.1:2"
  expect low_end("10.0.0.1:80", "10.0.0.1:80") == "10.0.0.1:80"
}

test "swapping only the ports makes another flow" {
  expect tcp("10.0.0.1:1", "10.0.0.2:2").flow() != tcp("10.0.0.1:2", "10.0.0.2:1").flow()
}

test "an address is the same however it's spelled" {
  expect tcp("[2001:DB8:0::1]:1", "[::2]:2").flow() == tcp("[::2]:2", "[2001:db8::1]:1").flow()
}
