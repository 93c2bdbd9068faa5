// The rows of the table, and the reason that is given for each verdict.
import ./event { hour, minute }
import ./programs { Taken, nights, startup_table }
import ./screens { Screen, job_screen, job_verdict, job_words, line_with, sample_log }

test "the leak is at the top, with the reason" {
  var screen = Screen.of(sample_log())
  text = screen.after("")
  expect line_with(text, "sediment") == "sediment following log 9.0 kB in 302 blocks after 5m"
  expect line_with(text, "remember_user") == "leak remember_user 3.0 kB ▆▇▇▇▇▇▇▇ +36.0 kB/h -"
  expect line_with(text, "load_table") == "bedrock load_table 5.0 kB ········ -"
  expect screen.highlighted().contains("remember_user")
  expect text.contains("It still holds memory from every period")
}

// A block in each of these hours.
fn hourly(first: Int, end: Int, size: fn(Int) -> Int, life: fn(Int) -> Int?) -> List<Taken> {
  List.filled_by(end - first, nth => {
    Taken { at: (first + nth) * hour, size: size(nth), life: life(nth) }
  })
}

test "a pool, a backlog and a leak that began late are each given their own reason" {
  expect job_words(hourly(1, 96, nth => 1000 * (96 - nth), _ => none), 96)
    .contains("from 8 of 8 periods, but keeps less and less")
  expect job_words(hourly(1, 96, _ => 1000, nth => (nth + 1) * hour), 96)
    .contains("What it holds keeps rising")
  expect job_words(hourly(62, 96, _ => 1000, _ => none), 96)
    .contains("It's still gaining, and holds 34.0 kB from 3 of 8 periods.")
}

test "the reason gives the age at which memory is residue, once that has been learned" {
  expect job_words(hourly(1, 96, _ => 1000, _ => 10 * minute), 96)
    .contains("It gives its memory back. Its memory counts as residue after 10m")
  expect not job_words(nights(4), 96).contains("counts as residue")
}

test "a backlog's growth and reason aren't those of a few bytes that its place has kept" {
  backlog = List.filled_by(96 * 6, nth => Taken {
    at: nth * 10 * minute,
    size: 11_000_000,
    life: nth * minute,
  })

  kept = each<List<Int>>([80], [70, 80], [26, 50, 74]).map(at => Taken { at: at * hour, size: 8 })
  words = job_words(backlog + kept, 96)
  expect words.contains("+6.0 MB/h") and words.contains("What it holds keeps rising")
}

test "a place that has never released a byte isn't healthy, however little it has added" {
  var screen = job_screen(nights(1, 1_000_000) + [startup_table], 96)
  expect line_with(screen.after(""), "job.c:9").starts_with("settled job.c:9 101.0 MB")
  expect not screen.after("").contains("gives its memory back")
  expect job_verdict([startup_table], 96) == "bedrock"
}

test "a place that has released nothing is settled even before what it added is a residue" {
  var screen = job_screen(nights(1, 1_000_000) + [startup_table], 2)
  expect line_with(screen.after(""), "job.c:9").starts_with("settled")
  expect screen.after("").contains("It has released none of its 101.0 MB")
}
