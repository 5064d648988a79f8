import cores
import server/scenarios { check_all_or_nothing, read_file_bytes, run_command, write_file }
import ./conveyor { Belts, Conveyor }

const pieces = ["first", "second", "third"]

// A program that saves the pieces as "out", and starts a sync after each of them.
fn save_pieces() -> u8 {
  with Conveyor = Belts.new() {
    cores.each(2, stage => match stage {
      0 => save_file("out", interval: 1)
      else => conveyor.feed(:outgoing, () => {
        var gatherer = Gatherer {}
        for piece in pieces {
          gatherer.add(piece)
          gatherer.flush()
        }
      })
    }) catch _ {
      return 3
    }
  }

  0
}

test "a file that's synced as it's written is still saved all or nothing" with scenarios {
  scenarios.run(save_pieces, autostart: false, () => {
    write_file("out", "old")
    expect run_command("").exit_code == 0
    expect read_file_bytes("out") == copy "firstsecondthird".bytes

    write_file("out", "old")
    check_all_or_nothing("")
  })
}
