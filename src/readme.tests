// Follows the example in README.md, on the screens, so that its steps stay true.
import test_tabs { BrowserTab, css, open_tab }
import server/scenarios { checkpoint }
import ./account { mailed_code, sign_in_by_form }
import ./main { play }
import ./office { shown_on }

test "the README's example goes from an empty department to an approved request"
    with scenarios, test_tabs {
  play(() => {
    (tab, since) = (open_tab("/"), checkpoint())
    sign_in_by_form(tab, "admin", "a-password")
    tab.click("People")
    for name in ["Ann", "Cy"] {
      tab.click("Invite someone")
      tab.type("Their name", name)
      tab.type("Their email", "{name.lower_ascii()}@example.com")
      tab.click("Invite")
    }

    (anns_code, cys_code) = (mailed_code("ann", since), mailed_code("cy", since))
    tab.click("Duties")
    tab.click("Add a duty")
    tab.type("Name of the duty", "Reception")
    tab.type("Usually done by", "Ann")
    tab.type("Who else can do it", "Cy")
    tab.click(css("[role=option]", text: "Cy"))
    tab.click("Save")

    join(tab, "ann", anns_code)
    tab.click("Ask for leave")
    for field in ["First day", "Last day"] { tab.type(field, "2027-03-10") }
    tab.click("Send request")
    expect tab.is_visible("This needs a yes from Cy.")

    join(tab, "cy", cys_code)
    expect tab.is_visible("Can you cover Reception?")
    tab.click("Accept")

    tab.click("Sign out")
    sign_in_by_form(tab, "admin", "a-password")
    expect tab.is_visible("For you to decide")
    tab.click(css("#to-decide a", text: "Ann"))
    tab.click("Approve")
    expect shown_on(tab, 10) == "Covered / Ann away / Cy on Reception"
  })
}

fn join(tab: BrowserTab, name: Str, code: Str) {
  tab.visit("/reset#{code}")
  tab.type("Password", "another-long-password")
  tab.click("Set password")
  tab.click("Sign in with it")
  sign_in_by_form(tab, name, "another-long-password")
}
