import test_tabs { open_tab }
import server/scenarios { anonymous, becomes_true }
import ./helpers/accounts { join_by_form, joined, signed_in }
import ./main { play }

test "a visitor or a newcomer is refused the parade" with scenarios {
  play(() => {
    expect anonymous().send(Server.overview.get()) fails e and e.kind is :signed_out
    expect joined("mal").send(Server.overview.get()) fails e and e.kind is :forbidden
  })
}

test "a newcomer sees the parade once the director lets them in" with scenarios, test_tabs {
  play(() => {
    tab = open_tab("/")
    join_by_form(tab, "ana")
    expect tab.is_visible("The parade director hasn't let you in yet.")
    signed_in("director").open_tab("/people").click("Let in ana@example.com")
    expect becomes_true(1m, () => tab.is_visible("The parade"))
  })
}
