import system { FakeLog, FakeStdout }

test "the demo shows each kind of outcome" {
  var stdout = FakeStdout.new()
  code = with Console = edit stdout, Log = FakeLog.new() { main() }
  expect code == 0
  expect stdout.out.utf8_lossy().lines().filter(line => not line.starts_with("saved:")) == [
    `ready:     backup --verbose --verbose --archive='Monday night.tar' --exclude='*.tmp' /srv -- -odd-name`,
    `ready:     cd /srv && backup --host=vault --port=2222 --archive="$DAY.tar" . >>log 2>&1`,
    `review:    backup --quiet /home`,
    `           removed --tape, which version 3 retired: name the drive with --archive`,
    `unchanged: --ver could be --verbose or --verify`,
  ]
}
