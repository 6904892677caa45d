# Reviews

## 2027-01-06, of d158f41 (with `--merge-pages`)

**No bug was found.**

### What was tried
- 4,000 shuffled random logs, against a new model written from README.md and the ticket. They had
  ties, late sign-outs, gaps at the edge of each rule, and odd pages. The `--json` report matched, and
  so did the tables by day, page and merged page, in text and JSON.
- Odd times and JSON, a byte order mark, CRLF, a file cut short, a link, a pipe, the program's own
  output as its input, control characters, and wrong or extreme options.
- Twelve extreme logs, such as 400,000 views at one instant, 400,000 accounts on one cookie and an
  80 MB page. No run took 2 seconds. 2.4 million views with click numbers took 8 to 14 seconds and 2 GB.
- 3,200 dates from 1975 to 9998, in 598 zones, against Python. They matched in all but 17: Morocco's,
  Cuba's and some of Canada's from late 2026, and Tijuana's in the 1970s. That's probably because
  Python had the 2025b rules and the program has 2026f, but there was no newer copy to confirm it.

### For the owner to decide
These follow the written rules, but could give someone a wrong idea with no warning.

1. **Merging drops queries and fragments that name a page.** `/item?id=1` and `/item?id=2` share a
   row, and `#/cart` is counted as the home page. That would matter if the site has such addresses.
2. **One view names a merged row.** If the home page's earliest view is `?ad=1`, its row has a blank
   name. And "first" is by time, so `/Shoes` on line 1 loses to an earlier `/shoes/` on line 2, or to
   one at the same instant whose cookie sorts first. That's the open question in NOTES.md.
3. **A second sign-out takes a guest's browsing.** Ann signs in and out at 09:00, a guest views a page
   at 11:30, and the server logs Ann's sign-out again at 11:31. Nobody else signed in, so it isn't
   late, and the guest's page goes to Ann. README.md's Limits don't give this case.
4. **A page that refreshes itself can split a visit.** Ann views a page, leaves one refreshing every 5
   minutes for 55 minutes, and views another. That's two visits and a robot.
5. **Stand-ins such as `"null"` merge strangers.** Two people who sign in as `"null"` on different
   cookies share a session, and a stranger on the cookie `"null"` is taken for whoever signed in on it.
6. **Each of README.md's Limits happens as it says.** Bob's pages before his sign-in go to Ann, or
   hers to him after a pause. A guest is joined to an account first seen 700 days later. A second
   account's sign-in 11 days later makes Ann's sitting anonymous. A monitor with no steady cookie
   makes 100 visits of 100 polls, and ones that poll in pairs or every 2.5s are missed too. Ten views
   in ten whole seconds are a robot's. A file that's named twice doubles its views.

Two smaller things: one byte that isn't UTF-8 stops the run, even in a field that's ignored, though the
line is named. And half a surrogate pair in a page is read as U+FFFD, so `/\ud83d` and `/\ud83e` share
a row even without `--merge-pages`.

## 2027-01-06, of 2d2dc74 (a second look, where the first didn't go)

**No bug was found.**

### What was tried
- The text report against `--json`, on 3,000 random logs that reached all ten reasons. They had pauses
  from a microsecond to 31 years, mixed offsets, and times before 1970. Times, durations and the
  total's mean were exact. Shifting a log in time or repeating its lines moved no view to another session.
- Every Unicode character in a page, raw and escaped. JSON kept each one, in order, none broke a text
  row, and only A to Z, `/`, `?` and `#` were merged.
- Ignored fields that look like real ones, repeat, or nest a million deep. Repeated real fields,
  UTF-16, joined files with byte order marks, 21 spellings of `--pause`, and repeated options.
- A file that's replaced, removed or added to while it's read, which gives the report for the file as
  it was opened. One that's emptied meanwhile is refused. Also 9,000 files with 64 allowed open, odd
  file names, input a byte at a time, and non-blocking pipes.
- Both sides of every quarter hour of a year in each of 16 zones, including ones that change clocks at
  midnight, or skipped or repeated a day. Each day's count matched Python's. The first review's 17
  zones weren't checked again.
- Nine logs of up to a million lines that were built to be slow, such as 500,000 late sign-outs or
  500,000 days. No run took 2 seconds.

### For the owner to decide
These follow the written rules, but could give someone a wrong idea with no warning.

1. **The neighboring days aren't always enough for a day's row,** though README.md asks for no more.
   Bob signs in and views two pages, Ann's sign-in of two weeks ago expires, and he views a third.
   That's one visit if her sign-in is in the log. If the log starts later, her sign-out isn't late, so
   it's two, and his first two pages are `contested`. Likewise, a daily monitor is a visit each day in
   a log of three days, and a robot in a log of ten.
2. **A sign-in and a sign-out in one second leave the account signed in,** in a log of whole seconds.
   Ann does both at 09:00:00. A guest's page at 09:01 goes to her, and so does one three days later,
   with the reason "not signed out since" 09:00:00. With fractions of a second, both are anonymous.
3. **Two more kinds of monitor are missed, and each poll is a visit.** One that runs hourly, up to 10
   seconds late, made 168 visits in a week. One that runs exactly on the hour from 09:00 to 17:00 made
   45 in five days, since its runs are of nine. README.md's Limits give neither.
4. **An account's own old sign-in expiring splits its visit.** Ann signed in yesterday, and again at
   09:00. She views a page, the server logs the old one's sign-out at 09:01:30, and her page at 09:02
   is a second, anonymous visit.
5. **A quick redirect can take an ad's entry.** `/shoes?ad=1` and then `/consent`, in one whole second,
   count as a visit to `/consent`, because it sorts first.
6. **A click that falls on a page's refresh is a robot's.** Ann's `/live` refreshes each minute for ten
   views, and she opens `/checkout` 63 seconds later. That's set aside too, so her `/paid` is a bounce.
7. **`ann@x` and `Ann@x` are two people.** Signing in both ways makes her cookie shared, so her sittings
   with no sign-in become anonymous. That would matter if the site logs the name as it was typed.
8. **A text table isn't escaped for a spreadsheet.** The pages `=1+1` and `"x` are printed as they are,
   and Python's CSV reader took the second and all the rows after it as one cell. It doesn't matter if
   every page begins with `/`.

Two messages could be plainer. A line with `type` twice gets `"*": appears twice`, and a file that's
emptied while it's read gets `it's busy`.
