import server/scenarios { start }
import ./clients { bearer }

with scenarios

test "the server won't start with an owner's token of under 16 bytes" {
  scenarios.run(main, autostart: false, () => {
    expect scenarios.run_command(each("", "OWNER_TOKEN={"k".repeat(15)}")).exit_code == 2
    start(["OWNER_TOKEN={"k".repeat(16)}"])
    expect bearer("owner", "k".repeat(16)).get("/files").status() == 200
  })
}
