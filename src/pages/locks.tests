import system { FakeDisk }
import tasks
import ../pages { Pages, change_page, create_pages, open_to_read, open_to_write, text_of }

with Fs, Disk, FileInfo, FileControl = FakeDisk.new()

test "a reader gets in while a writer commits again and again" {
  create_pages(["0"])
  seen = tasks.map_index(2, task => {
    if task == 0 {
      var pages = open_to_write("index")
      for round in 1..=50 {
        pages.write(1, copy "{round}".bytes)
        pages.commit()
        _ = tasks.sleep(1ms)
      }
    } else {
      _ = tasks.sleep(10ms)
    }

    text_of(1).to_int()
  })

  expect seen[0] == 50 and seen[1] is some(round) and 0 < round < 50
}

test "a writer whose lock was removed doesn't overwrite the next writer's change" {
  create_pages(["one"])
  var slow = open_to_write("index")
  slow.write(1, copy "slow".bytes)
  io.remove("index/writer.lock")
  change_page(1, "quick")
  expect slow.commit() fails Overtaken {}
  _ = take slow
  expect text_of(1) == "quick"
}

type Turn = open | commit | commit_to_journal

test "however writers overlap, a commit is made just if it has seen every earlier one" (
  turns: List<(Bool, Turn)>,
) {
  create_pages(["0"])
  var writers: List<Pages?> = [none, none], commits_seen = [0, 0], commits = 0
  for (is_first, turn) in [(true, Turn.open), (false, Turn.open)] + turns.first_items(30) {
    who = if is_first { 0 } else { 1 }
    if turn is :open or writers[who] is none {
      io.remove("index/writer.lock")
      writers[who] = open_to_write("index")
      commits_seen[who] = commits
      continue
    }

    var is_made = true
    saved = io.read("index/pages")
    {
      // After a failure it's dropped, which frees its locks.
      var writer = writers[who].take() else panic("it's open")
      writer.write(1, copy "{commits + 1}".bytes)
      if turn is :commit { writer.commit() } else { journal.fail_once_saved(() => writer.commit()) }
      writers[who] = writer
    } catch e {
      is_made = e is journal.OnlyJournaled(_)
      if is_made { io.open_to_write("index/pages").write_at(0, saved) }
    }

    expect is_made == (commits_seen[who] == commits)
    if is_made { commits += 1 }
    commits_seen[who] = commits
    expect text_of(1) == "{commits}"
    expect open_to_read("index") succeeds
  }
}
