// Saving the photo, the film and the trace.
import server/scenarios {
  CommandResult, main_host, read_file, read_file_bytes, run_command, write_file,
}
import ../main { fall, play, refused, with_tool }
import ../projector

test "a photo is a GIF of the run" with scenarios {
  with_tool(() => {
    write_file("left", "spot -5, 0")
    write_file("right", "spot 5, 0")
    expect run_command("run left --for 0s --photo left.gif").exit_code == 0
    expect run_command("run right --for 0s --photo right.gif").exit_code == 0
    expect read_file_bytes("left.gif") is some(photo)
      and photo.starts_with("GIF89a")
      and photo.ends_with(";")
    expect read_file_bytes("left.gif") != read_file_bytes("right.gif")
  })
}

test "a trace has every part's value" with scenarios {
  with_tool(() => {
    expect run_command("run fall --for 1s --trace out.csv --every 4096").exit_code == 0
    expect read_file("out.csv") == """
      tick,seconds,is_low,y,vy,gravity
      0,0.0000,0.0000,50.0000,0.0000,64.0000
      4096,0.5000,0.0000,42.0020,-32.0000,64.0000
      8192,1.0000,0.0000,18.0039,-64.0000,64.0000

      """
  })
}

test "an interval that's longer than the run gives one row" with scenarios {
  with_tool(() => {
    interval = each(8193, 92_337_203_685_477_580, Int.max_value())
    expect run_command("run fall --for 1s --trace out.csv --every {interval}").exit_code == 0
    expect read_file("out.csv") == """
      tick,seconds,is_low,y,vy,gravity
      0,0.0000,0.0000,50.0000,0.0000,64.0000

      """
  })
}

test "a trace isn't saved over the patch, though the report is printed" with scenarios {
  game = "integrator x = 12.5 from 1\n"
  stdout = """
    At tick 8192 (1.0000 s):
    part  kind        value  scale     peak
    x     integrator  13.50         13.50 V

    No overloads.

    """
  with_tool(() => {
    expect play(game, "", "--for 1s --trace game.patch")
      == CommandResult { ..refused("game.patch: this run already uses that file"), stdout }
    expect read_file("game.patch") == game
  })
}

test "a film is saved, but not over the photo" with scenarios {
  with_tool(() => {
    expect run_command("run fall --for 50ms --film out.gif").exit_code == 0
    expect read_file_bytes("out.gif") is some(film) and projector.play(film).size == 2

    result = run_command("run fall --for 50ms --film both.gif --photo both.gif")
    expect result.exit_code == 2 and result.stderr.contains("already uses that file")
  })
}

test "a trace isn't saved over a new film that the disk knows by another name" with scenarios {
  with_tool(() => {
    main_host().edit_disk(disk => { disk.ignores_case = true })
    result = run_command("run fall --for 0s --film out --trace OUT")
    expect result.exit_code == 2 and result.stderr.contains("OUT: this run already uses that file")
    expect read_file_bytes("out") is some(film) and projector.play(film).size == 1
  })
}

test "a film or a trace that's thrown away leaves the other as it would be" with scenarios {
  with_tool(() => {
    expect run_command("run fall --for 50ms --film a.gif --trace a.csv").exit_code == 0
    expect run_command("run fall --for 50ms --film b.gif --trace /dev/null").exit_code == 0
    expect run_command("run fall --for 50ms --film /dev/null --trace b.csv").exit_code == 0
    expect read_file_bytes("b.gif") == read_file_bytes("a.gif")
    expect read_file("b.csv") == read_file("a.csv")

    both = run_command("run fall --for 50ms --film /dev/null --trace /dev/null")
    expect both.exit_code == 2 and both.stderr.contains("/dev/null: this run already uses")
  })
}

test "a film is saved even if the trace can't be, but not the other way around" with scenarios {
  with_tool(() => {
    expect run_command(
      "run fall --for 0s --film a.gif --trace {each("fall", "a.gif", "no/a.csv")}"
    ).exit_code == 2
    expect read_file_bytes("a.gif") is some(film) and projector.play(film).size == 1
    expect read_file("fall") == fall

    expect run_command("run fall --for 0s --film no/b.gif --trace b.csv").exit_code == 2
    expect read_file("b.csv") is none
  })
}

test "the photo, film and trace are saved in that order, and none after a failure" with scenarios {
  results = ["photo", "film", "trace"]
  options = "--for 0.5s --every 2 --photo photo --film film --trace trace"
  with_tool(() => {
    expect run_command("run fall {options}").exit_code == 0
    whole = results.map(path => read_file_bytes(path))

    // The disk fails at each of a run's changes in turn.
    var counts = Set<Int>()
    for change in 0..40 {
      for path in results { write_file(path, "old") }
      main_host().edit_disk(disk => { disk.failing_changes = [change] })
      exit_code = run_command("run fall {options}").exit_code
      main_host().edit_disk(disk => { disk.failing_changes = [] })

      saved = results.map(path => read_file_bytes(path))
      count = results.count(path => read_file(path) != "old")
      expect saved[..count] == whole[..count]
      expect results[count..].all(path => read_file(path) == "old")
      expect exit_code == 2 or (exit_code == 0 and count == 3)
      counts.add(count)
    }

    expect counts.size == 4
  })
}
