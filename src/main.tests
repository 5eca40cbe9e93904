// These tests run the real main on a simulated machine.
import extra/tui
import server/scenarios {
  CommandResult, DiskFault, HostProcess, becomes_true, main_host, move_clock, power_loss, read_file,
  run_command, set_disk_fault, start_command, wait, write_file,
}
import ./desk {
  cannot_tell, commit, correct, ctrl_d, ctrl_r, ctrl_u, down, enter, escape, f5, finished,
  five_past_two, go_ahead, handed_over, make, query, restore, strike_out, take_hers, take_his,
  two_hauls, two_hauls_job,
}

const ctrl_q = "\x11"

fn on_machine(scene: fn()) { scenarios.run(main, autostart: false, scene) }

fn screen(process: HostProcess) -> Text { drawn_by(process.terminal_output()) }

// What the editor last showed, even if it has since given the terminal back.
fn last_editor_screen(process: HostProcess) -> Text {
  drawn_by(process.terminal_output().cut_text("\x1b[?1049l").0)
}

fn drawn_by(output: Str) -> Text {
  var pane = tui.Pane.new(80, 24, 0)
  _ = pane.push(output.bytes)
  pane.frame(0).text()
}

// Types the keys, and waits for the screen to show the text.
fn press(process: HostProcess, keys: Str, expected: Str) {
  process.type_text(keys)
  expect becomes_true(2s, () => screen(process).contains(expected))
}

fn open(arguments: Str, expected: Str) -> HostProcess {
  process = start_command(arguments, has_terminal: true)
  expect becomes_true(2s, () => screen(process).contains(expected))
  process
}

fn quit(process: HostProcess) {
  process.type_text(ctrl_q)
  expect process.wait_for_exit(5s) == 0
}

fn hand_over(notes: Str) {
  typist = open("first trip", "first typing")
  typist.type_text(notes + ctrl_d + go_ahead)
  expect typist.wait_for_exit(5s) == 0 and screen(typist).contains("twice second trip")
}

fn refusal(message: Str) -> CommandResult {
  CommandResult { exit_code: 1, stderr: "twice: {message}\n" }
}

table Leaving | description: Str {
  quit        | "Ctrl-Q"
  interrupt   | "Ctrl-C"
  hangup      | "a closed terminal"
  kill        | "a kill after a pause"
}

test "the draft is there again, however the typist left" with scenarios {
  leaving = each(Leaving.all)
  on_machine(() => {
    typist = open("first trip", "first typing")
    press(typist, "cod 12", "cod 12")
    match leaving {
      :quit => quit(typist)
      :interrupt => {
        typist.type_text("\x03")
        expect typist.wait_for_exit(5s) == 130
      }
      :hangup => typist.signal(:hup)
      :kill => {
        wait(2s)
        typist.signal(:kill)
      }
    }

    wait(1s)
    quit(open("first trip", "cod 12"))
  })
}

test "a job is open in one editor at a time" with scenarios {
  on_machine(() => {
    typist = open("first trip", "first typing")
    expect run_command("first trip") == refusal("someone else has this job open")
    quit(typist)
  })
}

test "a damaged job is left alone" with scenarios {
  on_machine(() => {
    write_file("trip/job.json", "shopping list")
    outcome = run_command("first trip")
    expect outcome.exit_code == 1 and outcome.stderr.contains("the job's file is damaged")
    expect read_file("trip/job.json") == "shopping list"
  })
}

test "typing that can't be saved is printed at the end" with scenarios {
  on_machine(() => {
    typist = open("first trip", "first typing")
    set_disk_fault(:full)
    press(typist, "cod 12", "Not saved")
    typist.type_text(ctrl_q)
    expect typist.wait_for_exit(5s) == 1 and screen(typist).contains("cod 12")
  })
}

test "it says so if there's no terminal" with scenarios {
  on_machine(() => {
    outcome = run_command("first trip")
    expect outcome.exit_code == 1 and outcome.stderr.contains("can't use the terminal")
  })
}

test "neither command shows the first typing to the second typist" with scenarios {
  on_machine(() => {
    typist = open("first trip", "first typing")
    press(typist, "porpoises", "porpoises")
    quit(typist)
    expect run_command("second trip") == refusal("the first typing hasn't been handed over yet")

    hand_over(" off the bow")
    expect run_command("first trip")
      == refusal("the first typing has been handed over, and is hidden now")
    second = open("second trip", "Type paragraph 1")
    quit(second)
    expect not second.terminal_output().contains("porpoises")
    expect read_file("trip/job.json") is some(saved) and not saved.contains("porpoises")
  })
}

const unfinished = "twice: this job isn't finished, so that's only part of it\n"

test "the report of a job under way has only what's committed" with scenarios {
  on_machine(() => {
    expect run_command("text trip") == refusal("there's no job in that folder")
    hand_over("Cod 12.5 kg\r\rTwo porpoises")
    expect run_command("text trip") == CommandResult { exit_code: 3, stderr: unfinished }

    second = open("second trip", "Type paragraph 1")
    press(second, "Cod 125 kg{ctrl_d}", "the numbers differ")
    expect run_command("text trip")
      == CommandResult { exit_code: 3, stdout: "Cod [?1] kg\n", stderr: unfinished }
    expect run_command("uncertain trip").stdout.starts_with("[?1] line 1, not looked at yet\n")
    quit(second)
  })
}

// This is the example in README.md.
test "two typings become a verified text and a list" with scenarios {
  on_machine(() => {
    hand_over("Cod 12.5 kg at -2 C\r\rTwo porpoises")
    second = open("second trip", "Type paragraph 1")
    press(second, "Cod 125 kg at 2 C{ctrl_d}", "Disagreement 1 of 2")
    press(second, "{take_his}{cannot_tell}smudged{enter}", "Type paragraph 2")
    press(second, "Two porpoises{ctrl_d}{ctrl_d}{go_ahead}", "1 uncertain reading")
    quit(second)
    expect screen(second).contains("twice text trip")

    expect run_command("text trip")
      == CommandResult { stdout: "Cod 12.5 kg at [?1] C\n\nTwo porpoises\n" }
    expect run_command("uncertain trip") == CommandResult {
      stdout: "[?1] line 1\n  first typing:  -2\n  second typing: 2\n  note:          smudged\n",
    }
  })
}

test "F5 is saved with the job, and applies to the paragraphs after it" with scenarios {
  on_machine(() => {
    hand_over("No birds seen.\r\rCatch not sampled.")
    before = open("second trip", "punctuation counts")
    press(before, "No birds seen{ctrl_d}", "Disagreement 1 of 1")
    press(before, take_his + f5, "punctuation ignored")
    quit(before)

    after = open("second trip", "punctuation ignored")
    press(after, "Catch not sampled{ctrl_d}", "Paragraph 2: both typings agree")
    press(after, ctrl_r, "The first typing is right ✓")
    expect screen(after).contains("Disagreement 1 of 1") and screen(after).contains("»seen«")
    quit(after)
    expect run_command("text trip").stdout == "No birds seen.\n\nCatch not sampled\n"
  })
}

test "a power cut takes back neither a commit that she has seen, nor a ruling" with scenarios {
  on_machine(() => {
    hand_over("Cod 12.5 kg at -2 C")
    press(open("second trip", "Type paragraph 1"), "Cod 125 kg at 2 C{ctrl_d}", "12.5")
    power_loss()
    press(open("second trip", "Disagreement 1 of 2"), take_his, "Disagreement 2 of 2")
    power_loss()
    quit(open("second trip", "Disagreement 2 of 2"))
  })
}

test "whatever fails, a commit or a ruling that she has seen is there afterward" with scenarios {
  on_machine(() => {
    hand_over("Cod 12.5 kg at -2 C")
    second = open("second trip", "Type paragraph 1")
    simulate(() => {
      for keys in ["Cod 125 kg at 2 C{ctrl_d}", take_his] {
        second.type_text(keys)
        wait(500ms)
      }
    })

    shown = last_editor_screen(second)
    power_loss()
    report = run_command("text trip")
    expect report.exit_code == 3 and report.stderr == unfinished
    if shown.contains("Disagreement 2 of 2") {
      expect report.stdout == "Cod 12.5 kg at [?1] C\n"
    } else if shown.contains("Disagreement 1 of 2") {
      expect report.stdout is "Cod [?1] kg at [?2] C\n" | "Cod 12.5 kg at [?1] C\n"
    } else {
      expect not second.terminal_output().contains("12.5")
      expect report.stdout is "" | "Cod [?1] kg at [?2] C\n"
    }
  })
}

fn save_job(job: Job) { write_file("trip/job.json", json.encode(job)) }

test "the reports give the amended text and the record, and the second typist is kept out"
    with scenarios {
  on_machine(() => {
    var job = two_hauls_job()
    save_job(job)
    expect run_command("changes trip") == CommandResult {}
    quit(open("second trip", "Verified text"))

    make(edit job, :amend(1, :query), "scale suspect")
    save_job(job)
    expect run_command("text trip") == CommandResult {
      stdout: two_hauls.replace("cod 120 kg kept", "[?2]").replace("98", "[?1]"),
    }

    expect run_command("uncertain trip").stdout == """
      [?1] line 8
        first typing:  98
        second typing: 93
      [?2] line 2
        queried:       cod 120 kg kept
        note:          scale suspect

      """
    expect run_command("changes trip").stdout == """
      1. 2027-01-09 14:05 UTC, QC1 queried line 2
        was:    cod 120 kg kept
        now:    (uncertain)
        reason: scale suspect

      """
    expect run_command("second trip")
      == refusal("a checker has changed this job, so open it with: twice check JOB NAME")
  })
}

test "a job that isn't finished can't be checked, and shows nothing of either typing"
    with scenarios {
  on_machine(() => {
    var job = handed_over(two_hauls)
    commit(edit job, two_hauls.cut_text("\n\n").0)
    save_job(job)
    outcome = run_command("check trip QC1", has_terminal: true)
    expect outcome.exit_code == 1 and not (outcome.stdout + outcome.stderr).contains("kg")
    expect run_command("check trip QC1")
      == refusal("this job isn't finished, so it can't be checked")
    expect run_command("changes trip") == CommandResult { exit_code: 3, stderr: unfinished }

    // Nor can one that has been typed twice, while a disagreement is open.
    job.finish()
    save_job(job)
    expect run_command("check trip QC1")
      == refusal("this job isn't finished, so it can't be checked")
  })
}

test "a checker needs a name, and the job to herself" with scenarios {
  on_machine(() => {
    save_job(two_hauls_job())
    expect run_command("check trip ' '") == refusal("the checker's name can't be blank")

    second = open("second trip", "Verified text")
    expect run_command("check trip QC1") == refusal("someone else has this job open")
    quit(second)

    checker = open("check trip QC1", "checking")
    expect run_command("check trip QC2") == refusal("someone else has this job open")
    expect run_command("second trip") == refusal("someone else has this job open")
    quit(checker)
    expect screen(checker).contains("twice changes trip")
  })
}

const correct_hake = "{down}{down}{correct}{ctrl_u}hake 35 kg kept{enter}both misread"
const as_left = two_hauls.replace("98", "[?1]")
const as_corrected = as_left.replace("85", "35")

// Returns a checker who has only to press Enter to correct line 3.
fn about_to_correct() -> HostProcess {
  save_job(two_hauls_job())
  checker = open("check trip QC1", "checking")
  press(checker, correct_hake, "both misread")
  checker
}

test "a correction that's been shown is in the text and the record, even after a crash"
    with scenarios {
  is_power_cut = each(false, true)
  on_machine(() => {
    checker = about_to_correct()
    move_clock(five_past_two() - 30s - Clock.now())
    press(checker, enter, "hake 35 kg kept")
    if is_power_cut { power_loss() } else { checker.signal(:kill) }

    expect run_command("text trip") == CommandResult { stdout: as_corrected }
    expect run_command("uncertain trip").stdout
      == "[?1] line 8\n  first typing:  98\n  second typing: 93\n"
    expect run_command("changes trip") == CommandResult {
      stdout: """
        1. 2027-01-09 14:05 UTC, QC1 corrected line 3
          was:    hake 85 kg kept
          now:    hake 35 kg kept
          reason: both misread

        """,
    }

    expect run_command("second trip").stderr.contains("twice check")

    // The next checker adds to the record.
    press(open("check trip 'Ann  Lee'", "corrected"), "{down}{down}{restore}no{enter}", "hake 85")
    record = run_command("changes trip").stdout.lines().map(line => copy line)
    expect record[0].ends_with("QC1 corrected line 3")
      and record[4].ends_with("Ann Lee restored line 3")
  })
}

test "a correction whose save fails is in neither the text nor the record" with scenarios {
  // The last of a save's four syncs comes after the new file is in place.
  fault: DiskFault = each(:full, :error, :error_after(1), :error_after(2), :error_after(3))
  on_machine(() => {
    checker = about_to_correct()
    set_disk_fault(fault)
    press(checker, enter, "Not saved")
    expect not screen(checker).contains("hake 35")
    set_disk_fault(:ok)
    expect run_command("text trip") == CommandResult { stdout: as_left }
    expect run_command("changes trip") == CommandResult {}
    quit(checker)
  })
}

test "whatever fails, the text and the record agree, and have each change that she has seen"
    with scenarios {
  on_machine(() => {
    checker = about_to_correct()
    var seen_count = 0
    simulate(() => {
      // She corrects the line, and restores it once she has seen that.
      for (keys, row) in [("{enter}", "3  hake 35"), ("{restore}no{enter}", "3  hake 85")] {
        checker.type_text(keys)
        wait(500ms)
        if not last_editor_screen(checker).contains(row) { break }
        seen_count += 1
      }
    })

    power_loss()
    (text, changes) = (run_command("text trip"), run_command("changes trip"))
    expect text.exit_code == 0 and changes.exit_code == 0
    count = changes.stdout.count("reason:")
    expect seen_count <= count <= min(seen_count + 1, 2)
    expect text.stdout == if count == 1 { as_corrected } else { as_left }
  })
}

// Moves the job's folder away, and with it the lock of any editor that has it open.
fn move_away(to: Str = "moved") { main_host().run_function(() => io.rename("trip", "./{to}")) }

// Puts a copy of the job's folder in its place, as restoring a backup does.
fn restore_backup(backup: Str = "backup") {
  saved = read_file("trip/job.json") else panic("there's a job")
  move_away(backup)
  write_file("trip/job.json", saved)
}

const strike_out_line = "{strike_out}not on the paper{enter}"
const query_line = "{query}smudged{enter}"
const has_changed = "Not saved: the job has changed on the disk"

test "a checker who was left open doesn't erase another's entry in a restored job" with scenarios {
  on_machine(() => {
    save_job(finished("cod 120 kg\nhake 85 kg", "cod 120 kg\nhake 85 kg"))
    left_open = open("check trip QC1", "checking")
    restore_backup()
    other = open("check trip QC2", "checking")
    press(other, strike_out_line, "struck out")
    quit(other)

    press(left_open, down + query_line, has_changed)
    quit(left_open)
    record = run_command("changes trip").stdout
    expect record.count("reason:") == 1 and record.contains("QC2 struck out line 1")
    expect run_command("text trip").stdout == "hake 85 kg\n"
  })
}

test "a typist who was left open doesn't overwrite a new trip" with scenarios {
  on_machine(() => {
    hand_over("cod 120 kg")
    left_open = open("second trip", "Type paragraph 1")
    move_away()
    hand_over("Two porpoises")
    new_trip = read_file("trip/job.json")

    press(left_open, "cod 126", has_changed)
    left_open.type_text(ctrl_q)
    expect left_open.wait_for_exit(5s) == 1 and screen(left_open).contains("cod 126")
    expect read_file("trip/job.json") == new_trip
  })
}

test "an editor saves into a restored job that's the same, however its file is spelled"
    with scenarios {
  on_machine(() => {
    job = finished("cod 120 kg", "cod 120 kg")
    save_job(job)
    checker = open("check trip QC1", "checking")
    move_away()
    write_file("trip/job.json", json.encode(job) + "\n")
    press(checker, strike_out_line, "struck out")
    expect becomes_true(2s, () => run_command("changes trip").stdout.contains("QC1 struck out"))
  })
}

test "an editor leaves alone a folder that no longer has a job that it can read" with scenarios {
  name = each("job.json", "notes.txt")
  on_machine(() => {
    hand_over("cod 120 kg")
    left_open = open("second trip", "Type paragraph 1")
    move_away()
    write_file("trip/{name}", "shopping list")
    press(left_open, "cod 126", has_changed)
    expect read_file("trip/{name}") == "shopping list"
    expect main_host().run_function(() => io.list_names("trip")) == [name]
  })
}

type Checker = Int where 0 <= it <= 2
type Turns = List<Checker> where it.size <= 6

// Returns checkers who all have the job open, since it was restored after each had opened it.
fn checkers_of_one_job(count: Size) -> List<HostProcess> {
  lines = List.filled_by(8, at => "cod {at} kg").join("\n")
  save_job(finished(lines, lines))
  List.filled_by(count, at => {
    checker = open("check trip QC{at}", "checking")
    restore_backup("backup{at}")
    checker
  })
}

test "whoever has the job open, the record has just the changes that were shown as saved" (
  turns: Turns,
) with scenarios {
  on_machine(() => {
    checkers = checkers_of_one_job(3)
    for at, turn in turns {
      before = read_file("trip/job.json")
      checkers[turn].type_text(down + query_line)
      wait(500ms)

      // Only the one who saved first is still up to date.
      is_refused = turn != turns[0]
      expect screen(checkers[turn]).contains(has_changed) == is_refused
      expect (read_file("trip/job.json") == before) == is_refused
      expect run_command("changes trip").stdout.count("queried")
        == turns[..at + 1].count(earlier => earlier == turns[0])
      if is_refused { press(checkers[turn], escape, "review rulings") }
    }
  })
}

test "of two checkers who save at the same moment, one is refused" with scenarios {
  on_machine(() => {
    checkers = checkers_of_one_job(2)
    for checker in checkers { press(checker, query_line.trim_end(), "smudged") }
    set_disk_fault(:slow(20ms), optional: true)
    simulate(only: [], () => {
      for checker in checkers { checker.type_text(enter) }
      expect becomes_true(1m, () => checkers.all(checker => {
        screen(checker).contains("Not saved") or screen(checker).contains("[?1]")
      }))
    })

    record = run_command("changes trip").stdout
    expect record.count("queried") == 1
    for at, checker in checkers {
      expect screen(checker).contains("Not saved") == not record.contains("QC{at}")
    }
  })
}

// Presses the keys while the disk fails at one of a save's syncs. The last is the folder's, which
// comes after the new file is in place.
fn press_and_fail(process: HostProcess, keys: Str, good_syncs: Int) {
  wait(2s)  // The draft is saved first.
  set_disk_fault(:error_after(good_syncs))
  press(process, keys, "Not saved")
  set_disk_fault(:ok)
}

test "a ruling whose save fails is taken back" with scenarios {
  good_syncs = each(1..=3)
  on_machine(() => {
    var job = finished("cod 120 kg", "cod 126 kg")
    job.settle(job.disagreements()[0], :first)
    save_job(job)
    second = open("second trip", "Verified text")
    press_and_fail(second, ctrl_r + take_hers, good_syncs)
    press(second, escape, "cod 120 kg")
    quit(second)
    expect run_command("text trip") == CommandResult { stdout: "cod 120 kg\n" }
  })
}

test "a ruling that can't be taken back may be in the job, and that editor saves no more"
    with scenarios {
  on_machine(() => {
    save_job(finished("cod 120 kg", "cod 126 kg"))
    second = open("second trip", "Verified text")
    before = main_host().edit_disk(disk => disk.changes_tried)
    press(second, ctrl_r + take_his, "cod 120 kg")

    // A save ends by syncing the folder and removing the spare. That sync fails now, and so does
    // the next change, which puts the old file back.
    main_host().edit_disk(disk => { disk.failing_changes = [disk.changes_tried - before - 2, 0] })
    press(second, ctrl_r + take_hers, "Not saved")
    expect screen(second).words().list().join(" ").contains("The job may have it all the same")
    expect run_command("text trip") == CommandResult { stdout: "cod 126 kg\n" }
    press(second, enter, has_changed)
  })
}

test "a spare copy that was left behind is never read, and goes at the next save" with scenarios {
  on_machine(() => {
    save_job(finished("cod 120 kg", "cod 126 kg"))
    write_file("trip/job.json.during-save", "shopping list")
    expect run_command("text trip") == CommandResult { stdout: "cod [?1] kg\n" }

    press(open("second trip", "Verified text"), ctrl_r + take_his, "cod 120 kg")
    expect run_command("text trip") == CommandResult { stdout: "cod 120 kg\n" }
    expect main_host().run_function(() => io.list_names("trip")) == ["job.json"]
  })
}

test "a commit whose save fails is taken back" with scenarios {
  good_syncs = each(1..=3)
  on_machine(() => {
    hand_over("cod 120 kg")
    second = open("second trip", "Type paragraph 1")
    press(second, "cod 126 kg", "cod 126 kg")
    press_and_fail(second, ctrl_d, good_syncs)
    expect screen(second).contains("1  cod 126 kg")
    for report in ["text trip", "uncertain trip"] {
      expect run_command(report) == CommandResult { exit_code: 3, stderr: unfinished }
    }

    press(second, ctrl_d, "the numbers differ")
  })
}

test "a hand-over whose save fails is taken back" with scenarios {
  good_syncs = each(1..=3)
  on_machine(() => {
    typist = open("first trip", "first typing")
    press(typist, "cod 120 kg", "cod 120 kg")
    press_and_fail(typist, ctrl_d + go_ahead, good_syncs)
    quit(typist)
    quit(open("first trip", "cod 120 kg"))
  })
}

test "a terminal that's closed during a save doesn't lose the draft" with scenarios {
  delay = Duration.from_ms(each(0..8) * 100)
  on_machine(() => {
    typist = open("first trip", "first typing")
    press(typist, "cod", "cod")
    wait(2s)
    set_disk_fault(:slow(100ms))
    typist.type_text(" 12{ctrl_d}{go_ahead}")
    wait(delay + 50ms)
    typist.signal(:hup)
    wait(5s)
    expect not typist.terminal_output().contains("can't save")
    expect json.decode_saved<Job>(read_file("trip/job.json") else "") == handed_over("cod 12")
  })
}
