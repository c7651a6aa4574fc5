import test_tabs { css, open_tab }
import server/scenarios
import ../share/course { Course }
import ./helpers/accounts { invited, sign_in_by_form, signed_in }
import ./helpers/requests { change_course }
import ./helpers/screens { shown }
import ./main { play }
import ./overview

with scenarios, test_tabs

test "the example in README.md gives the figures that it says" {
  play(() => {
    tab = open_tab("/")
    sign_in_by_form(tab, "director", "a-password")
    tab.click("Load a sample parade")
    expect shown(tab, ".totals dt + dd")
      == "767.8 m | 18.4 m/min | 0 min | 80 min | 22:40–23:01 | 23:20"
    tab.click("Approve the parade")
    expect tab.has_text(css(".approval"), "Approved by Director")
  })
}

test "only a director can load the sample, and only into an empty parade" {
  play(() => {
    (director, (ana, _)) = (signed_in("director"), invited("ana"))
    expect not ana.open_tab("/").is_visible("Load a sample parade")
    expect ana.send(Server.sample.load()) fails e and e.kind is :forbidden
    tab = director.open_tab("/")
    tab.click("Load a sample parade")
    expect tab.is_visible("2,147 people in 19 sections")
    expect tab.is_visible("Rejoin behind Filhos de Iemanjá")
    expect director.send(Server.sample.load()) fails e and e.message.contains("parade is empty")
  })
}

test "the sample halts only once there are booths, which outlast starting over" {
  play(() => {
    director = signed_in("director")
    director.send(Server.sample.load())
    tab = director.open_tab("/")
    expect tab.is_visible("18.4 m/min") and tab.count(css(".halts, .booth, .performer")) == 0
    expect tab.texts(css(".finishes + small")).first() == "39 min 48 s"

    course = Course { booths: [150, 300, 450, 600] }
    change_course(director, course)
    tab.reload()
    expect tab.texts(css(".totals dd"))[2..5]
      == ["20.4 m/min", "1,467.8 m to walk in 72 min", "8 min"]
    (halts, finishes) = (tab.texts(css(".halts strong")), tab.texts(css(".finishes + small")))
    expect halts.size == 8
      and halts[0] == "22:07:22 to 22:08:37"
      and halts[7] == "22:38:10 to 22:38:55"
    expect finishes.first() == "43 min 49 s" and finishes.last() == "80 min"
    tab.click("Bateria")
    expect tab.is_visible(
      "Step into the bay at 22:44:39, and rejoin behind Filhos de Iemanjá at 23:03:35."
    )
    tab.back()
    tab.click("Passistas")
    expect tab.has_text(css(".advice"), "From 22:44:39 to 22:54:28, speed up to 25.0 m/min")

    tab.visit("/order")
    tab.click("Start over")
    tab.click("Remove them all")
    cleared = director.send(Server.overview.get())
    expect cleared.lineup.is_empty() and cleared.course == course
  })
}
