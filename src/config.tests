fn with_channels(channels: Str) -> Config {
  json.decode_strict<Config>(`{"max_rate_khz_per_minute": 100, "channels": [` + channels + "]}")
}

fn licensed_hours(channel: Str) -> List<Int> {
  found = with_channels(channel).channels[0]
  List.filled_by(24, hour => hour).filter(hour => found.is_licensed_at(hour))
}

test "the defaults are the whole day, 85% of the MUF, a MUF of up to 500% of foF2, and 7 days" {
  expect with_channels(`{"khz": 5330.5}`) == Config {
    channels: [Channel { khz: 5330.5, from_hour: 0, to_hour: 24, scheduled: false }],
    max_rate_khz_per_minute: 100,
    working_percent_of_muf: 85,
    max_muf_percent_of_fof2: 500,
    history_days: 7,
  }
}

test "a licence includes its first hour but not its last, and may run past midnight" {
  expect licensed_hours(`{"khz": 3815}`).size == 24
  expect licensed_hours(`{"khz": 3815, "from_hour": 6, "to_hour": 9}`) == [6, 7, 8]
  expect licensed_hours(`{"khz": 3815, "from_hour": 22, "to_hour": 2}`) == [0, 1, 22, 23]
  expect licensed_hours(`{"khz": 3815, "from_hour": 22, "to_hour": 0}`) == [22, 23]
}

test "a channel list that makes no sense is refused" {
  channels = each(
    "",
    `{"khz": 0}`,
    `{"khz": 3815.25}`,
    `{"khz": 3815, "from_hour": 24}`,
    `{"khz": 3815, "to_hour": 25}`,
    `{"khz": 3815, "from_hour": 6, "to_hour": 6}`,
  )
  expect with_channels(channels) fails json.Error { .. }
}

test "`scheduled` is true or false, and nothing else" {
  expect with_channels(`{"khz": 3815, "scheduled": true}`).channels[0].scheduled
  expect not with_channels(`{"khz": 3815, "scheduled": false}`).channels[0].scheduled

  value = each(`"yes"`, `"true"`, "1", "0", "null", "[]")
  expect with_channels(`{"khz": 3815, "scheduled": ` + value + "}") fails json.Error { .. }
}

fn check_in(khz: Str, from_hour: Int, to_hour: Int) -> Text {
  "\{\"khz\": {khz}, \"from_hour\": {from_hour}, \"to_hour\": {to_hour}, \"scheduled\": true}"
}

test "no hour can be scheduled on two frequencies" {
  night = check_in("3815", 23, 2)
  clashing = each(
    check_in("5330.5", 1, 3),
    check_in("5330.5", 22, 24),
    check_in("5330.5", 0, 1),
    check_in("3815.5", 23, 2),
    `{"khz": 5330.5, "scheduled": true}`,
  )
  entries = each([night, check_in("7195", 12, 13), clashing], [clashing, night, night])
  expect with_channels(entries.join(", ")) fails json.Error { path: "channels", .. }
}

test "a schedule may touch another, or overlap a licence or its own frequency" {
  other = each(
    check_in("5330.5", 2, 23),
    check_in("3815.0", 1, 3),
    `{"khz": 5330.5}`,
    `{"khz": 5330.5, "scheduled": false}`,
  )
  expect with_channels("{check_in("3815", 23, 2)}, {other}").channels.size == 2
}
