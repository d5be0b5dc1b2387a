// States and messages that were saved by earlier versions still open.
import codec
import server/scenarios { move_clock, run_command, wait, write_file }
import ../main { with_machine }
import ../samples
import ./helpers {
  entries, hand_a_to_staff, headlines, help_from_a, is_about_number, numbers_rung, post, reminders,
  set_clock, shared_lists, start_worker, status_lines,
}

with scenarios

// This was saved in the layout that has no follow-ups. Staff were paged at 11:08:21 on 8 January
// 2027, for help for a and about b. A page for help from the number 7 is still unsent.
const state_without_follow_ups = """
  gruHUOGFfxDyf1iK/qS6swNkQWGDF2Fm1A3xh8sF3zDYXZlmLHbWiWL1gmEKuBUboHElBQBBYUFhQTFgYGAZW1EebBRX
  +YxkBkFigxdhZtQN8YfLBd8w2F2ZZix21oli9YJhCrgVG6BxJQUAQWJBYkEyYGBgGVtRHmwUV/mMZAZiQWEehzhX+Yxk
  BqIJIwlYNxdh6mV2awiBb4xOmK7LYOCHywXfMNhdmWYsdtaJYvWCYQq4FRugcSUFAEFhQWFBMWBgYITLBYlLssVi9YJh
  CrgVHgCZW72XZAYeAMAXo4NkBh4APe+TmGQGGVpRYAHBnBnAi5sAYKMCry6tQsEru8GcGcCLmx6HOFf5jGQGwjCPhPwB
  yE2jiMfbAWHApF6D3zDmPZlmQWHAF2FBMR4vKFf5jGQGwELbHow4V/mMZAbBphLAi5sev0pX+YxkBmDgh8sF3zDYXZlm
  LHbWiWL1gmEKuBUboHElBQBBYkFiQTJgYGCEywWJS7LFYvWCYQq4FR4AmVu9l2QGHgDAF6ODZAYeAD3vk5hkBhlaUWAC
  wZwZwCQ7AGCjAq8urULCMI+E/AHITaOIx9sCYIPfMOY9mWZBYsAXYUEyHi8oV/mMZAbAQtseIEFX+YxkBsEru8GcGcAk
  Ox5CQVf5jGQGwaYSwHvuHqpUV/mMZAahA61CdmtTdx51cGb5jGQGA8KLm4O4FRdheaBBN+DAi5tgYA==
  """

fn restore_state_without_follow_ups() {
  post([])
  write_file("desk/state", codec.from_base64(state_without_follow_ups) else panic("it's base64"))
  move_clock(samples.at("11:08:21") - 24h * 52 - samples.at("09:00"))
}

test "in a state that was saved without follow-ups, what staff had starts as waiting" {
  with_machine(() => {
    restore_state_without_follow_ups()
    expect status_lines()[1].contains(": 2 with staff")
    expect status_lines()[4] == "Follow-ups: 3 waiting, 0 taken, 0 closed"

    move_clock(1m)
    _ = start_worker()
    wait(3m + 58s)
    expect headlines() == ["HELP NEEDED: 7 called in to ask for help"]
    wait(3s)
    expect reminders("help") is [text] and is_about_number(text, 1)
    expect shared_lists() == ["#2"]
  })
}

// A worker saved this at 08:00 on March 3. It has a follow-up of each kind, a take, the last
// details of b, who has withdrawn, and a page for help that's still unsent.
const state_with_follow_ups = """
  g3Imu4dQ4YI2Aw7+Hi5nMqPIaAbgiH8QiDWJevJ/WIr+pLqz7cQFYkFih8sF3zDYXZlmLHbWiWL1gmEKuBUbAFElAhuA
  Yu4BQWJBYkEyoQLfMJlmQmM5QTlgYILhWLTXaAGLXCClLX06fjzRPVN3Q4AThCu7rsuK/h6irgg+oWgGg61Cv5ga6R7W
  /RE+oWgGQnMxwHtEAAHBGJ4eDmQjo8hoBsHrkokjCVg3F2HqZXZrCIFvjE6Yrstg4IfLBd8w2F2ZZix21oli9YJhCrgV
  GwBRJQIbgGLuAUFhQWFBMaEC3zCZZkJjOEE4oQJhCrgVGY9RGY9RYITLBYlLssVi9YJhCrgVHgComxSiaAYeAAQIPqFo
  Bh4ATC/romgGGY5RYAHBnBnAi5sAYKMCry6tQsEru8GcGcCLmx6irgg+oWgGwjCPhPwByE2jiMfbAWLAN9vApF6D3zDm
  PZlmQWHAF2FBMR72lgg+oWgGwELbHqKuCD6haAbBphLAi5se3uUIPqFoBmAB4KEDrUK/mBrpHtb9ET6haAZCczHAe0QA
  AotcIKUtfTp+PNE9U3dDgBOEK7uuy4r+Hmq+CD6haAbgAAHBGJ4eDmQjo8hoBsHrkokjCVg3F2HqZXZrCIFvjE6Yrstg
  4IfLBd8w2F2ZZix21oli9YJhCrgVGwBRJQIbgGLuAUFiQWJBMqEC3zCZZkJjOUE5YGCEywWJS7LFYvWCYQq4FR4AqJsU
  omgGHgAECD6haAYeAEwv66JoBhmOUWACwZwZwCQ7AGCkAq8urULCMI+E/AHITaOIx9sCYcApL4PfMOY9mWZBYsAXYUEy
  HvaWCD6haAbAQtseoq4IPqFoBsIwj4T8AchNo4jH2wFhwCkvg98w5j2ZZkJjOcAg+kE5HqKuCD6haAbAQtsear4IPqFo
  BsEru8GcGcAkOx5qvgg+oWgGwaYSwHvuHqb1CD6haAZgAOBgAAOLXCClLX06fjzRPVN3Q4AThCu7rsuK/h4WOBA+oWgG
  4AABwRieHg5kI6PIaAbBGDeEphJYN61CrGseGn8QPqFoBoO4FRdheaBBN+DAi5seFjgQPqFoBuBgAeBgAAWLXCClLX06
  fjzRPVN3Q4AThCu7rsuK/h4uZzKjyGgG4AABwK5dwRg3hKYSWDetQqxr4IO4FRdheaBBMeDAi5seLmcyo8hoBuChB8sF
  3zDYXZlmLHbWiWL1gmEKuBUbAFElAhuAYu4BQWFBYUExoQLfMJlmQmM4QTihAmEKuBUZj1EZj1FgAeBgAB4OZCOjyGgG
  YkFhgxdhZtQN8YfLBd8w2F2ZZix21oli9YJhCrgVGwBRJQIbgGLuAUFhQWFBMaEC3zCZZkJjOEE4oQJhCrgVGY9RGY9R
  YBmQUR6eZwg+oWgGYkFhHi5nMqPIaAahCSMJWDcXYepldmsIgW+MTpiuy2Dgh8sF3zDYXZlmLHbWiWL1gmEKuBUbAFEl
  AhuAYu4BQWFBYUExoQLfMJlmQmM4QTihAmEKuBUZj1EZj1FghMsFiUuyxWL1gmEKuBUeAAhzMrZoBh4AZN9btWgGHgCs
  Bgm3aAYZj1FgBMEQ4cCx0wBgoQKvLq1CwSu7wRDhwLHTHtIsI6PIaAahA61CdmtTdx4uZzKjyGgGBcKLm4O4FRdheaBB
  MeDAi5uhB8sF3zDYXZlmLHbWiWL1gmEKuBUbAFElAhuAYu4BQWFBYUExoQLfMJlmQmM4QTihAmEKuBUZj1EZj1FgGZBR
  YA==
  """

// These were sent just after it, and each is a file's name and its text.
const messages_of_each_kind = [
  (
    "800668c8a334057a-a79d3274c86be949.json",
    `{"at":"2027-03-03T08:00:01.107322Z","content":`
      + `{"action":{"number":3,"by":"s2","deed":{"closed":"well"},"requests_seen":1}}}`,
  ),
  (
    "800668c8a3341d26-2515f69f9113c74b.json",
    `{"at":"2027-03-03T08:00:01.113382Z","content":{"requests":[{"type":"withdraw","id":"a"}]}}`,
  ),
  (
    "800668c8a33434d2-28de8a39a36d8aa2.json",
    `{"at":"2027-03-03T08:00:01.119442Z","content":{"incoming":{"key":"help","from":"6"}}}`,
  ),
]

test "a saved state with every kind of follow-up still opens, and so do its waiting messages" {
  with_machine(() => {
    write_file("desk/state", codec.from_base64(state_with_follow_ups) else panic("it's base64"))
    for (name, text) in messages_of_each_kind { write_file("desk/inbox/{name}", text) }
    set_clock("09:00", 3)
    _ = start_worker()
    expect numbers_rung() == "" and status_lines().has("  Mar 1 09:00:00 taken by s1")
    expect headlines().filter(line => line.starts_with("HELP"))
      == ["HELP NEEDED: 1 called in to ask for help", "HELP NEEDED: 6 called in to ask for help"]
    expect entries() == [
      "[waiting] a (a), 1, due 2027-03-01, #1",
      "[waiting] 1 called in to ask for help, Mar 3 08:00:01, #5",
      "[waiting] 6 called in to ask for help, Mar 3 08:00:01, #6",
      "[waiting] b (b), 2, due 2027-03-01, #2",
      "[closed] 7 called in to ask for help, Mar 1 09:00:00, #3",
      "[excused] a (a), 1, due 2027-03-02",
    ]
  })
}

test "a waiting message that's named by its time alone is read before any that's sent since" {
  with_machine(() => {
    hand_a_to_staff().signal(:kill)
    write_file(
      "desk/inbox/800668a1a951d600-7a70fbf77f5ebb46.json",
      `{"at":"2027-03-01T09:30:00.000Z","content":`
        + `{"action":{"number":1,"by":"s1","deed":{"closed":"well"},"requests_seen":1}}}`,
    )
    set_clock("09:25")
    _ = run_command(help_from_a)
    set_clock("09:35")
    _ = start_worker(pace: :brisk)
    expect entries()[0].starts_with("[waiting]")
    expect status_lines().has("  Mar 1 09:30:00 closed by s1: well")
  })
}
