import system { FakeDisk }
import server/saved_state
import ./helpers { send }

with Fs, Disk, FileInfo, FileControl = FakeDisk.new()

fn save(line: Str) {
  expect database.change(rules.no_caller(), (state, _) => send(edit state, line)).starts_with("OK")
}

test "a clearing that was cut short is finished later, and leaves other machines alone" {
  with saved_state.Store = database.open_in("data") {
    for name in ["kept", "gone"] {
      save("NEW {name} 5")
      for _ in 0..250 { save("DROP {name} f1") }
    }

    database.change(rules.no_caller(), (state, _) => state.delete("gone"))
    expect database.state().has_leftovers("gone")
    _ = tasks.within(retry_after + 1s, keep_clearing)
    expect not database.state().has_leftovers("gone")
    expect database.state().courses_between("kept", 1, 250).count() == 250
  }
}
