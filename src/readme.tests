// The example in README.md, step by step in one browser.
import test_tabs { css, open_tab }
import server/scenarios { checkpoint }
import ./account { mailed_code, sign_in_by_form }
import ./main { play }
import ./scenes { type_reading }

with scenarios, test_tabs

const scholars: [(Str, Str, Str, Str)] = [
  ("ann", "k", "ang", "平"),
  ("bo", "k", "ang", "平"),
  ("cy", "g", "ang", "上"),
  ("di", "g", "eng", "平"),
  ("eve", "g", "ong", "去"),
]

test "the README's example goes from an empty server to a reading that nobody proposed" {
  set_time_limit(3m)
  play(() => {
    (tab, since) = (open_tab("/"), checkpoint())
    sign_in_by_form(tab, "admin", "a-password")
    expect tab.is_visible("There are no characters yet. An editor adds them.")
    tab.click("Add a character")
    tab.type("Written form", "岡")
    tab.type("Meaning", "ridge")
    tab.click("Add")
    expect tab.is_visible("No readings yet")

    tab.click("People")
    for (name, _, _, _) in scholars {
      tab.type("Their name", name)
      tab.type("Their email", "{name}@example.com")
      tab.type("Their role", "Scholar")
      tab.click("Invite")
    }

    for (name, initial, final, tone) in scholars {
      tab.visit("/reset#{mailed_code(name, since)}")
      tab.type("Password", "a-password")
      tab.click("Set password")
      tab.click("Sign in with it")
      sign_in_by_form(tab, name, "a-password")
      tab.click(css(".row-link"))
      type_reading(tab, initial, final, tone)
      tab.click("Save my reading")
    }

    tab.click("Account menu")
    tab.click("Sign out")
    sign_in_by_form(tab, "admin", "a-password")
    tab.click(css(".row-link"))
    expect tab.is_visible("The two counts differ")
    tab.click("Publish an edition")
    tab.click(css("[value=assembled]"))
    tab.type("Your reason", "Each part has a majority.")
    tab.click("Publish")
    for address in [tab.address(), "/handbook"] {
      tab.visit(address)
      expect tab.texts(css(".decision > *, .minority h3, .camp .syllable, .camp li")) == [
        "Edition 1 · Assembled from the most supported parts",
        "g ang 平 Assembled: no scholar entered this reading",
        "Each part has a majority.",
        "Published by Admin on Mar 1, 2027",
        "Counted whole: k ang 平 Entered by 2 of 5 scholars",
        "Minority note",
        "k ang 平",
        "ann",
        "bo",
        "g ang 上",
        "cy",
        "g eng 平",
        "di",
        "g ong 去",
        "eve",
      ]
    }
  })
}
