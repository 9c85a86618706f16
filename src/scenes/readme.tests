// The example in README.md. If a step changes here, change it there too.
import test_tabs { css, open_tab }
import server/scenarios { becomes_true }
import ../helpers { grant, join_by_form, sheet_rows, sign_in_by_form, signed_in }
import ../main { play }

const refugee = "Do you have refugee status, or an asylum claim in progress?"

test "the example goes from a new server to a row in the spreadsheet" with scenarios, test_tabs {
  play(() => {
    office = open_tab("/")
    sign_in_by_form(office, "bursar", "a-password")
    for button in ["Start from an example", "Review and publish", "Publish"] {
      office.click(button)
    }

    home = open_tab("/", browser: "private")
    join_by_form(home, "ann")
    home.click("Yes: Are you enrolled for at least 60 credits this year?")
    home.click("No: Does a sponsor or an employer pay your fees?")
    home.click("Not sure: {refugee}")
    expect home.is_visible("Still undecided")
      and home.texts(css(".to-find-out li span")) == [refugee]
    home.click("Yes: {refugee}")
    expect home.is_visible("You qualify") and home.count(css(".question")) == 0

    office.click("Cases")
    office.click("ann")
    grant(office)
    expect becomes_true(15s, () => home.is_visible("Waiver granted"))
    office.click("All cases")
    expect office.attribute("Download decisions", "href") == "/decisions.csv"
    expect sheet_rows(signed_in("bursar"))
      == ["ann,ann@example.com,granted,2027-03-01,The Bursar,1,"]
  })
}
