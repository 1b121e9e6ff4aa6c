import test_tabs { css }
import server/scenarios
import ./account { signed_in }
import ./main { play }

test "the secretary adds plots, each of them once" with scenarios, test_tabs {
  play(() => {
    tab = signed_in("sec").open_tab("/plots")
    for numbers in ["9-11", "2a, 10, 2A"] {
      tab.type("Plot numbers", numbers)
      tab.click("Add plots")
    }

    expect tab.is_visible("Added 1 plot.")
    expect tab.texts(css(".plot-number")) == ["2A", "9", "10", "11"]
    tab.type("Plot numbers", "by the gate")
    tab.click("Add plots")
    expect tab.is_visible("Enter up to 500 plot numbers, such as 1-40, 41A, 41B.")
  })
}
