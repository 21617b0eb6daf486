// Follows "Running a turn" in README.md, step by step.
import test_tabs { css, open_tab }
import server/scenarios { wait }
import ./account { sign_in_by_form }
import ./helpers { add_farm_by_form, sums }
import ./main { play }

with scenarios, test_tabs

test "a newcomer sets up a ditch, runs a turn and reads the board" {
  set_time_limit(120s)
  play(() => {
    tab = open_tab("/")
    tab.click("Sign in")
    sign_in_by_form(tab, "rider", "a-password")

    tab.click("Desk")
    tab.type("The new season's name", "Summer")
    tab.type("Supply, in acre-feet", "100")
    tab.click("Start the season")
    tab.type("Flow, in cfs", "12.1")
    tab.click("Post the reading")

    tab.click("Farms")
    add_farm_by_form(tab, "Head", "0", "10")
    add_farm_by_form(tab, "Middle", "3", "20")
    add_farm_by_form(tab, "Tail", "9", "10")

    tab.click("Board")
    expect tab.texts(css("h1")) == ["Tail is called next"]
    expect sums(tab, ".next-card").last() == "A turn of 5.00 ac-ft: 9h 6m"

    tab.click(css(".standings a", text: "Head"))
    tab.click("Open the gate at Head")
    tab.click("Board")
    expect tab.texts(css("h1")) == ["Head has the water"]

    wait(6m)
    expect sums(tab, ".running-card")[0] == "Reached the gate: 0.10 of 5.00 ac-ft"
    tab.click("Close the gate at Head")
    tab.click("Close it now")

    expect tab.texts(css("h1")) == ["Tail is called next"]
    expect tab.texts(css(".standings b")) == ["Tail", "Middle", "Head"]
    expect tab.texts(css(".received")).last() == "0.10 of 25.00 ac-ft"
    expect tab.texts(css(".standings .percent")).last() == "0.4%"
    expect tab.texts(css(".season-water dd")) == ["0.10", "0.00", "99.90", "100.00"]
    tab.click("Log")
    expect tab.is_visible("1 finished turn: 0.10 ac-ft delivered, and 0.00 lost")
  })
}
