import system { FakeLog, FakeStdout }

test "both shops get the same record, and the third branch conflicts" {
  var stdout = FakeStdout.new()
  code = with Console = edit stdout, Log = FakeLog.new() { main() }
  printed = stdout.out.utf8_lossy()
  expect code == 0
  expect printed.count(`gets {"address":{"city":"OSLO"},"full_name":"Ada","label":"Ada, OSLO"}`)
    == 2
  expect printed.contains("cy-1 (add phone: optional text = fax) conflicts with bo-3 (drop fax)")
}
