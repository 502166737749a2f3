import system { FakeLog, FakeStdout }

test "the demo draws both timelines, and lists what happened to each job" {
  var stdout = FakeStdout.new()
  code = with Console = edit stdout, Log = FakeLog.new() { main() }
  expect code == 0
  expect stdout.out.utf8_lossy() == """
    tick         0         10        20        30        40        50        60        70
    half 0 copy  ppppp              ^^sssss        ^^         sss      ^^        sss      ^^
           cpu        PPPPPPPPPPPPPP         SSSSSS              SSSSSS             SSSSSS
    half 1 copy       ffff                   ^^fff          ^^
           cpu                      FFFFFFFFF      FFFFFFFFF

    job  task    release  response  blocked  code     result
    0    power         0        21        0  loaded   [23]
    1    filter        1        29       14  loaded   [30, 35, 25, 14]
    3    spikes        8        28       15  loaded   [1]
    2    filter        2        43       15  skipped  [56, 43, 31, 23]
    4    spikes       44        12        1  skipped  [3]
    5    spikes       64        11        0  skipped  [3]

    """
}
