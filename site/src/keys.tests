import test_tabs { role, wait }
import ./steps { hold_for, reading, start_flying }

test "every shortcut works at the first press, even while a tip is showing" with test_tabs {
  set_time_limit(3m)
  command = each(commands)
  tab = start_flying(orbit: "weather")
  hold_for(tab, 3040ms)
  if each(true, false) { tab.hover("Pause") } else { tab.focus("Mute") }
  wait(400ms)
  expect tab.is_visible(role(:tooltip))

  tab.press(command.keys)
  match command.id {
    :call_ship => expect reading(tab, "advice") == "“Nice and steady. We have it.”"
    :pause => expect tab.is_visible("Resume")
    :restart => expect reading(tab, "mass") == "0 kg"
    :mute => expect tab.is_visible("Unmute")
  }
}

test "Space that's held through R opens the new flight's net" with test_tabs {
  set_time_limit(2m)
  tab = start_flying(orbit: "weather")
  tab.key_down("space")
  wait(1s)
  tab.press("r")
  wait(3040ms)
  tab.key_up("space")
  expect (reading(tab, "mass"), reading(tab, "value"), reading(tab, "spin"))
    == ("380 kg", "$50", "6.1 rpm")
}
