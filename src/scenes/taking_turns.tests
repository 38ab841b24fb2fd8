// Commands that run at once, on one archive or on one inside another.
import tasks
import server/scenarios { check_concurrent, read_file, run_command, write_file }
import ./downloads { in_step, write_download }
import ./machine { prune_command, set_mode, usual_satellites, with_archive }

test "two commands at once act as if one ran after the other" with scenarios {
  with_archive(() => {
    write_download("a", in_step([0, 1]))
    write_download("b", in_step([0, 1]))
    check_concurrent(each("in", prune_command), each(prune_command, "in --move-to elsewhere"))
  })
}

// A prune of the outer archive would keep b.raw and c.raw, and one of the inner just a.raw.
fn write_nested_archives() {
  write_file("in/inner/satellites.csv", usual_satellites)
  write_download("inner/a.raw", in_step([0, 1, 2, 3, 4]))
  write_download("inner/b.raw", in_step([0, 1, 2]))
  write_download("c.raw", in_step([3, 4, 5]))
}

test "prunes of an archive and of one inside it act as if one ran after the other" with scenarios {
  set_time_limit(120s)
  with_archive(() => {
    write_nested_archives()
    inner = "in/inner --move-to elsewhere"
    (first, second) = each((prune_command, inner), (inner, prune_command))
    check_concurrent(first, second)
  })
}

test "three prunes of nested archives lose no frame, whatever fails" with scenarios {
  with_archive(() => {
    write_nested_archives()
    commands = [prune_command, "in/inner --move-to second", "in/inner --move-to third"]
    simulate(() => { _ = tasks.map(commands, command => run_command(command)) })
    expect read_file("in/c.raw") is not none
    expect read_file("in/inner/a.raw") is not none or read_file("in/inner/b.raw") is not none
  })
}

test "an inner archive that can't be read is left alone" with scenarios {
  with_archive(() => {
    write_nested_archives()
    set_mode("in/inner", each(0, 0o111))
    result = run_command(prune_command)
    expect result.exit_code == 1 and result.stdout.contains("  inner: the folder can't be read")
  })
}
