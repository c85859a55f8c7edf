// These tests run the real main on a simulated network and clock.
import server/scenarios {
  checkpoint, remove_file, send_sigterm, udp_connect_to, write_bytes, write_file,
}

with scenarios

const arguments: [Str] = ["--listen", "127.0.0.1:8090", "--data", "."]
const sample = embed "../sample/"

fn with_server(scenario: fn()) {
  scenarios.run(main, settings: arguments, files: sample, scenario)
}

// Sends a datagram, and returns the one that comes back within a second, if any.
fn send(client: Str, request: Str) -> Text {
  udp_connect_to(client, 8090)
  write_bytes(client, request, 1s).bytes().utf8_lossy()
}

test "a batch is answered, even after a datagram that isn't one" {
  with_server(() => {
    expect send("script", "hello") == ""
    expect send("script", "taps,1\n9999,2027-01-07T08:00:00\nnonsense\n")
      == "results,1,2\nunmatched,unknown_vehicle\nunmatched,bad_tap\n"
  })
}

// Bus 8101 runs ten minutes late, loops through the market twice and skips the library. Its reader
// is 90 seconds fast.
test "each tap gets its service day, trip and stop" {
  with_server(() => {
    reply = send(
      "script",
      """
        taps,thursday
        8101,2027-01-07T08:16:50
        8101,2027-01-07T08:27:40
        8101,2027-01-07T08:32:00
        8101,2027-01-07T08:46:00
        8102,2027-01-08T00:07:40
        8102,2027-01-08T03:00:00
        """,
    )
    expect reply.lines() == [
      "results,thursday,6",
      "observed,2027-01-07,7-north-0800,MARKET,2",
      "observed,2027-01-07,7-north-0800,MARKET,4",
      "inferred,2027-01-07,7-north-0800,MARKET,4",
      "inferred,2027-01-07,7-south-0850,HARBOUR,1",
      "observed,2027-01-07,7-north-2350,COLLEGE,4",
      "unmatched,not_in_service",
    ]
  })
}

test "scripts that ask at once, or ask again, each get their own results" {
  with_server(() => {
    times = ["08:10:40", "08:16:50", "08:22:10"]
    stops = ["STATION,1", "MARKET,2", "HOSPITAL,3"]
    for _ in 0..2 {
      replies = simulate(
        only: [],
        () => tasks.map_index(3, i => send("script-{i}", "taps,{i}\n8101,2027-01-07T{times[i]}")),
      )
      for i, reply in replies {
        expect reply == "results,{i},1\nobserved,2027-01-07,7-north-0800,{stops[i]}\n"
      }
    }
  })
}

fn write_checks(rows: Str) {
  write_file("clocks.csv", "vehicle,checked_at,seconds_fast\n{rows}")
}

// By the sample's check, this tap is at the market. With `check_fast_by(400)`, it's at the station.
const market_tap = "8101,2027-01-07T08:16:40\n"
const at_market = "observed,2027-01-07,7-north-0800,MARKET,2\n"
const at_station = "observed,2027-01-07,7-north-0800,STATION,1\n"

fn check_fast_by(seconds: Int) -> Text { "8101,2027-01-07T04:00:00,{seconds}\n" }

test "a reload replaces the checks, counts each once, and ignores the rest of its request" {
  with_server(() => {
    write_checks(check_fast_by(400).repeat(2) + "9999,2027-01-07T04:00:00,0\n")
    remove_file("doors.csv")
    expect send("script", "taps,t\n{market_tap}") == "results,t,1\n{at_market}"
    expect send("script", "reload,r\n{"x\n".repeat(101)}") == "reloaded,r,2\n"
    expect send("script", "taps,t\n{market_tap}") == "results,t,1\n{at_station}"
  })
}

test "a reload that fails says why, and takes up none of the file's checks" {
  with_server(() => {
    since = checkpoint()
    write_checks(check_fast_by(400) + "8102,Thursday,0\n")
    expect send("script", "reload,r") == "error,r,bad_clocks\n"
    expect since.was_logged("line 3") and since.was_logged("Thursday isn't a date and time")

    write_file("clocks.csv", "")
    expect send("script", "reload,r") == "error,r,bad_clocks\n"
    expect since.was_logged("the header has no vehicle")
    expect send("script", "taps,t\n{market_tap}") == "results,t,1\n{at_market}"

    write_checks(check_fast_by(400))
    expect send("script", "reload,r") == "reloaded,r,1\n"
  })
}

test "while scripts reload at once, a batch gets one set of checks, and the newest file wins" {
  with_server(() => {
    batch = "taps,t\n{market_tap.repeat(100)}"
    by_old = "results,t,100\n{at_market.repeat(100)}"
    by_new = "results,t,100\n{at_station.repeat(100)}"
    simulate(only: [], () => {
      _ = tasks.map_index(3, i => match i {
        0 => expect send("early", "reload,a") == "reloaded,a,1\n"
        1 => { expect [by_old, by_new].has(send("batch", batch)) }
        else => {
          write_checks(check_fast_by(400))
          expect send("late", "reload,b") == "reloaded,b,1\n"
          expect send("late", batch) == by_new
        }
      })
    })

    expect send("batch", batch) == by_new
  })
}

test "SIGTERM stops the server at once" {
  with_server(() => {
    since = checkpoint()
    send_sigterm()
    expect since.exit_codes() == [0] and checkpoint().at - since.at < 1000
  })
}
