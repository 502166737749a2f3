import system { FakeLog, FakeStdout }

test "the demo draws both timelines, and lists what happened to each job" {
  var stdout = FakeStdout.new()
  code = with Console = edit stdout, Log = FakeLog.new() { main() }
  expect code == 0
  expect stdout.out.utf8_lossy() == """
    tick         0         10        20        30        40        50        60        70
    half 0 copy  ppppp              ^^sssss        ^^         sss      ^^        sss      ^^
           cpu        PPPPPPPPPPPPPP         SSSSSS              SSSSSS             SSSSSS
    half 1 copy       ffff                   ^^fff          ^^
           cpu                      FFFFFFFFF      FFFFFFFFF

    job  task    urgency  release  ready  response  blocked  code     result
    0    power         2        0      0        21        0  loaded   [23]
    1    filter        1        1      1        29       14  loaded   [30, 35, 25, 14]
    3    spikes        0        8      8        28       15  loaded   [1]
    2    filter        1        2      2        43       15  skipped  [56, 43, 31, 23]
    4    spikes        0       44     44        12        1  skipped  [3]
    5    spikes        0       64     64        11        0  skipped  [3]

    A chain: filter a window, detect spikes in that, and decide whether to stimulate.
    tick         0         10        20        30        40        50        60        70
    half 0 copy  ffff         ^^dd              ^^
           cpu       FFFFFFFFF              DDDD
    half 1 copy      ppppp                  ^^    xx  ^^
           cpu                PPPPPPPPPPPPPP        XX

    job  task    urgency  release  ready  response  blocked  code     result
    0    filter        0        0      0        15        0  loaded   [56, 43, 31, 23]
    3    power         2        0      0        29        0  loaded   [34]
    1    detect        0        0     15        33       10  loaded   [3]
    2    decide        0        0     33        39        0  loaded   [1]

    """
}
