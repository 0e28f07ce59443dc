// Starting the server. The routes' tests are in scenes/.
import server/scenarios { anonymous, run_command }
import ./scenes/helpers { with_server }

with scenarios

test "the server says that it's up, to a caller with no token" {
  with_server(() => {
    reply = anonymous().get("/healthz")
    expect reply.status() == 200 and reply.body == "ok"
  })
}

test "the server doesn't start without an ADMIN_TOKEN of 16 bytes" {
  setting = each("", "ADMIN_TOKEN=fifteen-bytes-1")
  scenarios.run(main, autostart: false, () => {
    ended = run_command(setting)
    expect ended.exit_code == 2 and ended.stderr.contains("ADMIN_TOKEN")
    expect ended.stderr.contains(if setting == "" { "isn't set" } else { "under 16 bytes" })
  })
}
