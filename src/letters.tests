import test_tabs { css }
import server/scenarios
import ./account { signed_in }
import ./main { play }
import ./scenes { inspect, issuing, open_site, skip_to, warn }

test "a letter gives the inspection that led to it, and not a later one" with scenarios, test_tabs {
  play(() => {
    ann = open_site().ann
    warn(ann, "2027-03-01")
    inspect(ann, "2027-03-20", 55)
    skip_to("2027-03-22")
    signed_in("olive").send(issuing(ann, "Borrow the strimmer."))
    inspect(ann, "2027-05-01", 60)

    tab = signed_in("ann").open_tab("/")
    tab.click("Read or print the letter")
    expect tab.texts(css(".letter > *"))[..6] == [
      "22 March 2027",
      "First notice about plot 1",
      "Dear ann,",
      "When we looked at plot 1 on 20 March 2027, 55% of it was cultivated. The pass mark was 75%.",
      "Please put this right by 19 April 2027. That gives you 28 growing days, since winter and excused days don't count. If the plot falls short after that date, the next step is a final notice. One pass clears this warning.",
      "Borrow the strimmer.",
    ]

    inspect(ann, "2027-05-02", 80)
    tab.reload()
    expect tab.is_visible("This plot has no warning now.")
  })
}
