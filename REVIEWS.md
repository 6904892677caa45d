# Reviews

## 2027-01-06, of d158f41 (with `--merge-pages`)

**No bug was found.**

### What was tried
- 4,000 shuffled random logs, against a new model written from README.md and the ticket. They had
  ties, late sign-outs, gaps at the edge of each rule, and odd pages. The `--json` report matched, and
  so did the tables by day, page and merged page, in text and JSON.
- Odd times and JSON, a byte order mark, CRLF, a file cut short, a link, a pipe, the program's own
  output as its input, control characters, and wrong or extreme options.
- Twelve extreme logs, such as 400,000 views at one instant, 400,000 accounts on one cookie and an
  80 MB page. No run took 2 seconds. 2.4 million views with click numbers took 8 to 14 seconds and 2 GB.
- 3,200 dates from 1975 to 9998, in 598 zones, against Python. They matched in all but 17: Morocco's,
  Cuba's and some of Canada's from late 2026, and Tijuana's in the 1970s. That's probably because
  Python had the 2025b rules and the program has 2026f, but there was no newer copy to confirm it.

### For the owner to decide
These follow the written rules, but could give someone a wrong idea with no warning.

1. **Merging drops queries and fragments that name a page.** `/item?id=1` and `/item?id=2` share a
   row, and `#/cart` is counted as the home page. That would matter if the site has such addresses.
2. **One view names a merged row.** If the home page's earliest view is `?ad=1`, its row has a blank
   name. And "first" is by time, so `/Shoes` on line 1 loses to an earlier `/shoes/` on line 2, or to
   one at the same instant whose cookie sorts first. That's the open question in NOTES.md.
3. **A second sign-out takes a guest's browsing.** Ann signs in and out at 09:00, a guest views a page
   at 11:30, and the server logs Ann's sign-out again at 11:31. Nobody else signed in, so it isn't
   late, and the guest's page goes to Ann. README.md's Limits don't give this case.
4. **A page that refreshes itself can split a visit.** Ann views a page, leaves one refreshing every 5
   minutes for 55 minutes, and views another. That's two visits and a robot.
5. **Stand-ins such as `"null"` merge strangers.** Two people who sign in as `"null"` on different
   cookies share a session, and a stranger on the cookie `"null"` is taken for whoever signed in on it.
6. **Each of README.md's Limits happens as it says.** Bob's pages before his sign-in go to Ann, or
   hers to him after a pause. A guest is joined to an account first seen 700 days later. A second
   account's sign-in 11 days later makes Ann's sitting anonymous. A monitor with no steady cookie
   makes 100 visits of 100 polls, and ones that poll in pairs or every 2.5s are missed too. Ten views
   in ten whole seconds are a robot's. A file that's named twice doubles its views.

Two smaller things: one byte that isn't UTF-8 stops the run, even in a field that's ignored, though the
line is named. And half a surrogate pair in a page is read as U+FFFD, so `/\ud83d` and `/\ud83e` share
a row even without `--merge-pages`.
