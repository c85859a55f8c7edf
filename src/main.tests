// These tests run the real main on a simulated network and clock.
import server/scenarios { checkpoint, send_sigterm, udp_connect_to, write_bytes }

with scenarios

const arguments: [Str] = ["--listen", "127.0.0.1:8090", "--data", "."]
const sample = embed "../sample/"

fn with_server(scenario: fn()) {
  scenarios.run(main, settings: arguments, files: sample, scenario)
}

// Sends a datagram, and returns the one that comes back within a second, if any.
fn send(client: Str, request: Str) -> Text {
  udp_connect_to(client, 8090)
  write_bytes(client, request, 1s).bytes().utf8_lossy()
}

test "a batch is answered, even after a datagram that isn't one" {
  with_server(() => {
    expect send("script", "hello") == ""
    expect send("script", "taps,1\n9999,2027-01-07T08:00:00\nnonsense\n")
      == "results,1,2\nunmatched,unknown_vehicle\nunmatched,bad_tap\n"
  })
}

test "each tap gets its service day, trip and stop" {
  with_server(() => {
    expect send(
      "script",
      """
        taps,night
        8102,2027-01-08T00:06:00
        8102,2027-01-08T03:00:00
        """,
    ) == """
      results,night,2
      inferred,2027-01-07,7-north-2350,COLLEGE,4
      unmatched,not_in_service

      """
  })
}

test "SIGTERM stops the server at once" {
  with_server(() => {
    since = checkpoint()
    send_sigterm()
    expect since.exit_codes() == [0] and checkpoint().at - since.at < 1000
  })
}
