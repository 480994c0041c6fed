// These tests run the real main, and the real Python, on a simulated machine.
// This file has those of `init` and opening a station. The rest are in scenes/, by topic.
import server/scenarios { read_file, run_command, write_file }
import ./helpers { refused, succeed, usual_limits, with_stations }

pub fn with_program(scene: fn()) { scenarios.run(main, autostart: false, scene) }

test "a station remembers its link, and can't be made twice" with scenarios {
  with_stations(() => {
    expect run_command("base init --address a@b --peer c@d {usual_limits}")
      == refused("base is already a station")
    expect succeed("base status").starts_with(
      "base@ice.example to port@sea.example\nsize limit 1000 bytes, allowance 5000 bytes a day\n"
    )
  })
}

test "a bad address or limit is a usage error" with scenarios {
  with_stations(() => {
    expect run_command("new init --address nobody --peer c@d {usual_limits}").exit_code == 2
    expect run_command(
      "new init --address a@b --peer c@d --size-limit 511 --allowance 900"
    ).exit_code == 2
  })
}

test "a missing or damaged state is never taken for an empty one" with scenarios {
  with_stations(() => {
    expect run_command("base/incoming status")
      == refused("base/incoming isn't a station yet, so run init first")
    write_file("base/.satmail/state", "junk")
    expect run_command("base status") == refused("base/.satmail/state is damaged")
    expect read_file("base/.satmail/state") == "junk"
  })
}
