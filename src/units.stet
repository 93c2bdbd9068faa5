// Sizes, rates and times, short enough for a table's cell.
import printf
import ./event { day, hour, minute, second }

pub fn size(bytes: Int) -> Text { printf.format_size(bytes, :decimal) }

pub fn hourly_growth(bytes_a_second: F64) -> Text {
  bytes = (bytes_a_second * 3600.0).round().to_int() else return ">9 EB/h"
  if bytes == 0 { "<1 B/h" } else { "+{size(bytes)}/h" }
}

// Rounds down to the two largest units, as in 3h20m.
pub fn span(micros: Int) -> Text {
  if micros >= day {
    return two_units(micros / day, "d", micros % day / hour, "h")
  }

  if micros >= hour {
    return two_units(micros / hour, "h", micros % hour / minute, "m")
  }

  if micros >= minute {
    return two_units(micros / minute, "m", micros % minute / second, "s")
  }

  if micros >= second { return "{micros / second}s" }
  if micros >= 1000 { return "{micros / 1000}ms" }
  if micros > 0 { "<1ms" } else { "0s" }
}

// For an estimate. It's rounded to the largest unit that fits ten times, so 23h53m is 1d.
pub fn rough_span(micros: Int) -> Text {
  unit = [day, hour, minute].first_where(each => micros >= 10 * each) else second
  span((micros + unit / 2) / unit * unit)
}

fn two_units(large: Int, large_unit: Str, small: Int, small_unit: Str) -> Text {
  if small == 0 { "{large}{large_unit}" } else { "{large}{large_unit}{small}{small_unit}" }
}

test "a span has at most two units" {
  expect [0, 999, 1500, 59 * second, hour, hour + 61 * second, 3 * day + 5 * hour].map(span)
    == ["0s", "<1ms", "1ms", "59s", "1h", "1h1m", "3d5h"]
}

test "a rough span leaves out the small change" {
  expect [1_500_000, 90 * minute + second, day - 7 * minute, 30 * day + hour].map(rough_span)
    == ["2s", "1h30m", "1d", "30d"]
}

test "growth is by the hour" {
  expect [0.0001, 10.0, 1e18].map(hourly_growth) == ["<1 B/h", "+36.0 kB/h", ">9 EB/h"]
}
