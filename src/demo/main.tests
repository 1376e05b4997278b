import system { FakeDisk, FakeEnv, FakeLog, FakeStdout }

with Fs, Disk, FileInfo, FileControl = FakeDisk.new()

fn printed_by(arguments: List<Text>) -> Text {
  var stdout = FakeStdout.new()
  code = with Console, Stdout = edit stdout, Log = FakeLog.new(), Env = FakeEnv { arguments } {
    main()
  }

  expect code == 0
  stdout.out.utf8_lossy()
}

test "it tells a prime from a composite, despite faults" {
  expect printed_by(["521", "--faults", "1"])
    .ends_with("faults caught: 1\n2^521 - 1 is probably prime\n")
  expect printed_by(["523", "--faults", "9"])
    .ends_with("faults caught: 9\n2^523 - 1 is composite\n")
}

test "it resumes from its file, history and all" {
  first = printed_by(["127", "--faults", "2", "--file", "run"])
  second = printed_by(["127", "--file", "run"])
  expect second.starts_with("resumed at 127\n")
    and second.lines()[1..] == first.lines().last_items(2)
}
