import ./report

fn run_that(has_passed: Bool) -> Run {
  Run { has_passed, ended: Moment.epoch(), took: 1m, note: "" }
}

// Each word is a pair test of two one-letter nodes or a reboot, and then + or - for how it went.
// The suspect is s.
fn case_after(words: Str) -> Case {
  var case = Case { node: "s", opened: Moment.epoch(), reason: :failed_jobs(Suspicion {}) }
  for word in words.words() {
    run = run_that(word.ends_with("+"))
    if word.starts_with("reboot") {
      case.record(:reboot(run))
    } else {
      if word.starts_with("s") { case.partner = word[1..2] }
      case.record(:trial(Trial { first: word[0..1], second: word[1..2], run }))
    }
  }

  case
}

fn step_after(words: Str) -> Step { case_after(words).next_step() }

test "a suspect that passes goes back" {
  expect step_after("") == :test_suspect
  expect step_after("sp+") == :close(:passed)
}

test "a failed test convicts only once the partner has passed with another node" {
  expect step_after("sp-") == :check_partner
  expect step_after("sp- pw+") == :reboot
  expect not case_after(each("sp-", "sp- pw-", "sp- qw+", "sp- ps+", "sp- pp+", "pw+ sp-"))
    .is_convicted()
}

test "a partner that fails its check is replaced, and the third try is the last" {
  expect step_after("sp- pw-") == :test_suspect and case_after("sp- pw-").nodes() == ["s"]
  expect step_after("sp- pw- sq+") == :close(:passed)
  expect step_after("sp- pw- sq- qx- sr-") == :check_partner
  expect step_after("sp- pw- sq- qx- sr- ry-") == :close(:inconclusive)
  expect step_after("sp- pw- sq- qx- sr- ry+") == :reboot
}

test "a partner that's lost before its check convicts nobody" {
  expect Case { ..case_after("sp-"), partner: each(none, "q") }.next_step() == :test_suspect
}

test "a reboot is followed by another test" {
  expect step_after("sp- pw+ reboot+") == :test_suspect
  expect step_after("sp- pw+ reboot+ sp+") == :close(:passed)
  expect step_after("sp- pw+ reboot+ sp- pw+") == :close(:convicted)
  expect step_after("sp- pw+ reboot-") == :close(:reboot_failed)
}

test "a convicted node is held if its tests after the reboot decide nothing" {
  expect step_after("sp- pw+ reboot+ sp- pw- sq- qx-") == :test_suspect
  expect step_after("sp- pw+ reboot+ sp- pw- sq- qx- sr- ry-") == :close(:convicted)
}

test "a node that a recent reboot didn't cure isn't rebooted again" {
  case = Case { ..case_after("sp- pw+"), was_rebooted_lately: true }
  expect case.next_step() == :close(:convicted)
}

test "a node that went down may recover, unless it was convicted and hasn't passed since" {
  (words, may_recover) = each(
    ("", true),
    ("sp-", true),
    ("sp- pw-", true),
    ("sp- pw+", false),
    ("sp- pw+ reboot+", false),
    ("sp- pw+ reboot+ sp- pw-", false),
    ("sp- pw+ reboot+ sp- pw+", false),
    ("sp- pw+ reboot+ sp+", true),
  )

  closed = case_after(words).close(:down, Moment.epoch())
  expect closed.may_recover() == may_recover
  expect report.news(:closed(closed), closed.at).contains("convicted") != may_recover
}
