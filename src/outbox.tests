import server/scenarios { checkpoint, kill, last_as_reply, set_peer, start, wait }
import ./account { signed_in }
import ./main { play }
import ./scenes { asking, deciding, open_site, warn }

test "a warning is mailed to its tenant alone, even after an outage and a restart" with scenarios {
  play(() => {
    ann = open_site().ann
    wait(1m)
    set_peer("smtp", :down)
    warn(ann, "2027-03-01")
    wait(5s)
    kill()
    since = checkpoint()
    set_peer("smtp", :ok)
    start([])
    wait(15m)
    expect since.outgoing_calls("MAIL").size == 1
    expect last_as_reply(since.outgoing_calls("MAIL ann@example.com")).contains("by 15 March 2027")
  })
}

test "a request and its answer are mailed, without the reason" with scenarios {
  play(() => {
    (_, since) = (open_site(), checkpoint())
    (is_approved, verb) = each((true, "has approved"), (false, "has declined"))
    signed_in("ann").send(asking("2027-04-01", "2027-04-02"))
    signed_in("sec").send(deciding(is_approved))
    wait(1m)
    (request, answer) =
      (since.outgoing_calls("MAIL sec@example.com"), since.outgoing_calls("MAIL ann@example.com"))
    expect last_as_reply(request).contains("ann has asked")
    expect last_as_reply(answer).contains("{verb} time off for 1 Apr 2027 to 2 Apr 2027")
    expect since.places_reached("Hip operation").is_empty()
  })
}
