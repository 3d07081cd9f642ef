import ./descriptions { wiring_of }
import ./plain

fn expect_plain_report(description: Str) {
  wiring = wiring_of(description)
  var report = List<u8>()
  listeners = List.filled_by(wiring.port_names.count(), port => u32(port))
  _ = describe(wiring, listeners, bytes => report.extend(bytes))
  expect report.utf8() == plain.show(description)
}

// Ports are joined along a chain of lines, and the first of them also has an interrupted feed.
fn chain(lines: Size, ports: Size, padding: Size) -> Text {
  (line, port) = ("l{"-".repeat(padding)}", "p{"-".repeat(padding)}")
  var text = "line {line}0\n"
  for at in 1..lines {
    text.add("line {line}{at}\njoin {line}{at} {line}{at - 1}\n")
  }

  for at in 0..ports {
    text.add("port {port}{at}\njoin {port}{at} {line}{at % lines}\n")
  }

  text + "port end loopback\nfeed ear from {line}0 to end\nkey {port}0 ear\n"
}

// A name in such a short chain is a letter, its padding and one digit.
fn expect_plain_report_of_names(size: Size) { expect_plain_report(chain(3, 4, size - 2)) }

test "names on each side of a block's size" {
  expect_plain_report_of_names(name_block + each(-1, 0, 1))
}

test "names from the shortest to longer than a tail or a write" {
  expect_plain_report_of_names(each(2, 31, 32, 33, 252, 506, 507, 508, 20_002))
}

test "paths of every length up to several blocks" { expect_plain_report(chain(40, 40, 12)) }

test "a report that's long enough for large writes" { expect_plain_report(chain(2, 60, 70)) }

test "a set that's longer than a write" {
  var text = "port all\n"
  for at in 0..700 {
    text.add("port a-port-with-a-long-name-{at}\nkey a-port-with-a-long-name-{at} all\n")
  }

  expect_plain_report(text)
}
