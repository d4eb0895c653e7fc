// Follows "Try it" in README.md from an empty start, so change the two together.
import test_tabs { BrowserTab, css, open_tab }
import server/scenarios { Checkpoint, checkpoint }
import ./account { mailed_code, sign_in_by_form }
import ./main { play }

const question = "How do we keep goats off the seedlings?"

fn accept_invitation(tab: BrowserTab, name: Str, since: Checkpoint) {
  tab.visit("/reset#{mailed_code(name, since)}")
  tab.type("Password", "choose-one")
  tab.click("Set password")
  tab.click("Sign in with it")
  sign_in_by_form(tab, name, "choose-one")
}

fn set_up_the_project(tab: BrowserTab) {
  sign_in_by_form(tab, "admin", "a-password")
  tab.click("People")
  for (name, role) in [("Awa", "Field agent"), ("Fanta", "Agronomist")] {
    tab.click("Invite someone")
    tab.type("Their name", name)
    tab.type("Their email", "{name.lower_ascii()}@example.com")
    tab.type("Their role", role)
    tab.click("Invite")
  }

  for link in ["Villages", "Add a village"] { tab.click(link) }
  tab.type("Village name", "Dori")
  tab.type("District or commune", "Liptako")
  tab.type("Language spoken", "Fulfulde")
  tab.click("Save")
  tab.type("Agents for Dori", "Awa")
  tab.click(css("[role=option]"))
}

test "the README's example goes from an empty start to a wait of 10 days"
    with scenarios, test_tabs {
  play(() => {
    (tab, since) = (open_tab("/"), checkpoint())
    set_up_the_project(tab)

    accept_invitation(tab, "awa", since)
    tab.click("Ask")
    tab.type("Asked on", "2027-02-19")
    tab.type("Question", question)
    tab.click("Save the question")
    expect tab.is_visible("Saved. It's in the agronomist's inbox.")

    accept_invitation(tab, "fanta", since)
    expect tab.is_visible("1 question to group") and tab.is_visible("Waiting 10 days")
    for control in ["Select {question}", "Put in a topic"] { tab.click(control) }
    tab.type("Title for a new topic", "Fencing")
    tab.click("Start the topic")
    expect tab.is_visible("Needs an answer")
    tab.type("Answer", "Ring each one with thorn branches.")
    tab.click("Save the answer")
    expect tab.texts(css("hgroup span")) == ["Being carried back", "Heard in 0 of 1 village"]

    tab.click("Sign out")
    sign_in_by_form(tab, "awa", "choose-one")
    expect tab.is_visible("1 answer to tell")
    for control in ["Dori", "Mark as told: Fencing", "Today", "All heard", "Record the telling"] {
      tab.click(control)
    }

    expect tab.is_visible("0 answers to tell")
    expect tab.texts(css("tbody td"))[..4] == ["Fencing", "Mar 1, 2027", "Awa", "10 days"]
    tab.click("Waits")
    expect tab.texts(css(".stats dd:nth-of-type(1)")) == ["0", "0", "0", "10 days"]
    expect tab.is_visible("1 heard in 90 days") and tab.is_visible("On track")
    tab.click("Board")
    expect tab.texts(css(".stage")) == ["Heard by all"]
  })
}
