// What comes of pressing "Follow this street" before signing in.
import test_tabs { BrowserTab, css, open_tab }
import server/scenarios { TestClient, checkpoint, wait }
import ./following
import ./helpers/accounts { join_by_form, joined, sign_in_by_form, signed_in }
import ./helpers/days { tuesday_job }
import ./helpers/utility { Utility }
import ./helpers/village { add_street, aloe, daisy, dam, planner_with_village }
import ./main { play }
import ./network { Feed }

with scenarios, test_tabs

const follow = "Follow this street"

fn pressed_as_visitor() -> BrowserTab {
  tab = open_tab("/streets/{daisy}")
  tab.click(follow)
  tab
}

fn streets_of(resident: TestClient) -> List<Int> { resident.send(Server.following.mine()) }

test "a visitor who joins or signs in from the button follows the street, until they stop" {
  play(() => {
    (utility, tab) = (Utility(), pressed_as_visitor())
    if each(true, false) {
      join_by_form(tab, "rita")
    } else {
      _ = joined("rita")
      sign_in_by_form(tab, "rita", "a-password")
    }

    expect tab.is_visible("Stop following") and tab.is_visible("You now follow this street.")
    since = checkpoint()
    _ = utility.published(tuesday_job("Leak", ["V5"], 8, 14))
    wait(1m)
    expect since.outgoing_calls("MAIL rita@example.com").size == 1

    tab.click("Stop following")
    tab.reload()
    expect tab.is_visible(follow) and streets_of(signed_in("rita")) == []
  })
}

test "a resident who already follows ten other streets is told so, and keeps them" {
  play(() => {
    (pam, rita) = (planner_with_village(), joined("rita"))
    for id in 6..=15 {
      add_street(pam, "Street {id}", Feed { from: dam, valve: "V{id}" })
      rita.send(Server.following.set(id, true))
    }

    ten = streets_of(rita)
    tab = pressed_as_visitor()
    sign_in_by_form(tab, "rita", "a-password")
    expect tab.has_text(css("[role=alert]"), "You can follow up to 10 streets.")
    expect tab.is_visible(follow) and streets_of(rita) == ten

    // Making room later doesn't bring the request back.
    rita.send(Server.following.set(6, false))
    tab.reload()
    expect streets_of(rita) == ten[1..]
  })
}

test "a visitor who closes the dialog follows nothing, and nor does the next to sign in" {
  play(() => {
    (_, rita) = (planner_with_village(), joined("rita"))
    tab = pressed_as_visitor()
    tab.press("escape")
    tab.click("Sign in or join")
    sign_in_by_form(tab, "rita", "a-password")
    tab.visit("/streets/{daisy}")
    expect tab.is_visible(follow) and streets_of(rita) == []
  })
}

// ## Any order of steps

// What a visitor may do once the button has opened its dialog.
type Detour =
  | close
  | press_again
  | wrong_password
  | ask_for_code
  | reload
  | open_link
  | leave_and_return
  | forget_password

fn is_asking(tab: BrowserTab) -> Bool { tab.count(css("dialog[open]")) > 0 }

fn take_detour(tab: BrowserTab, detour: Detour) {
  match detour {
    :reload => tab.reload()
    :open_link => tab.visit("/streets/{daisy}?follow=true#follow")
    :leave_and_return => {
      tab.visit("/streets/{aloe}")
      tab.back()
    }
    :press_again => if not is_asking(tab) { tab.click(follow) }
    _ if not is_asking(tab) => {}
    :close => tab.press("escape")
    :wrong_password => sign_in_by_form(tab, "nobody", "a-wrong-one")
    :ask_for_code => {
      tab.click("Create an account")
      for field in ["Name", "Password"] { tab.type(field, "a-stranger") }
      tab.type("Email", "stranger@example.com")
      tab.click("Join")
      tab.click("Back")
    }
    :forget_password => {
      tab.click("Forgot your password?")
      tab.back()
    }
  }
}

type Detours = List<Detour> where it.size <= 4

test "a street is followed just when someone signs in from its button's open dialog" (
  detours: Detours,
  is_in_other_tab: Bool,
) {
  set_time_limit(2m)
  play(() => {
    (_, rita, bo) = (planner_with_village(), joined("rita"), joined("bo"))
    tab = pressed_as_visitor()
    for detour in detours {
      take_detour(tab, detour)
      wait(1s)
    }

    has_asked = is_asking(tab) and not is_in_other_tab
    used = if is_in_other_tab { open_tab("/") } else { tab }
    if not has_asked { used.click("Sign in or join") }
    sign_in_by_form(used, "rita", "a-password")
    wait(1s)
    tab.visit("/streets/{daisy}")
    expect streets_of(rita) == if has_asked { [daisy] } else { [] }

    // Nothing is left over for the next person at the device.
    tab.click("Your account")
    tab.click("Sign out")
    tab.visit("/sign-in")
    sign_in_by_form(tab, "bo", "a-password")
    tab.visit("/streets/{daisy}")
    expect streets_of(bo) == []
  })
}
