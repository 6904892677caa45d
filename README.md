# Visits Across Devices

`visits` is a command for a web team whose visit counts are too high, because one customer shows up
under several cookies. It reads a site's log of page views, sign-ins and sign-outs, and works out who
held each cookie when. Then it prints each person's visits, which it calls sessions, with their entry
page, exit page and duration, and the reason for every join.

It joins anonymous browsing to a later sign-in, and follows an account from one device to another. It
keeps apart people who share a computer, and sets aside traffic that has a robot's regular rhythm. It
can also total the visits by day or by page, and show why they differ from a count by cookie.

## Running it

The log has one JSON object on each line, and the lines can be in any order. There are three kinds:

    {"type":"view","time":"2027-01-04T09:00:00Z","cookie":"laptop","page":"/"}
    {"type":"sign_in","time":"2027-01-04T09:03:00Z","cookie":"laptop","account":"ann"}
    {"type":"sign_out","time":"2027-01-04T09:05:00Z","cookie":"laptop","account":"ann"}

The file sample.jsonl is such a log. In it, Ann shops on a laptop and pays on her phone, Bob takes over
the laptop, and a monitor checks the site every five minutes. Build the program in this folder, and run
it on that file:

    stet build -o tmp/visits
    tmp/visits sample.jsonl

It prints this report:

```
Session 1: account ann
  2027-01-04T09:00:00Z for 18m30s, 5 page views
  entry /
  exit  /paid
  2 page views on laptop: same sitting as the later sign-in at 2027-01-04T09:03:00Z
  1 page view on laptop: signed in since 2027-01-04T09:03:00Z
  1 page view on phone: same sitting as the later sign-in at 2027-01-04T09:15:20Z
  1 page view on phone: signed in since 2027-01-04T09:15:20Z

Session 2: anonymous
  2027-01-04T09:06:00Z for 0s, 1 page view
  entry /login
  exit  /login
  1 page view on laptop: two accounts could claim it

Session 3: account bob
  2027-01-04T09:07:00Z for 0s, 1 page view
  entry /orders
  exit  /orders
  1 page view on laptop: signed in since 2027-01-04T09:06:30Z

Robot 1: cookie monitor
  2027-01-04T09:00:00Z for 45m0s, 10 page views

7 page views in 3 sessions, and 10 page views by robots
```

It reads the files that you name as one log, or else standard input.

| Option | Default | Meaning |
|-|-|-|
| `--pause TIME` | `30m` | A gap this long, or longer, ends a session |
| `--robot-run N` | `10` | This many evenly spaced views in a row are a robot's (at least 3) |
| `--json` | | Print a line of JSON for each session and each robot, which lists all of its views. With `--by`, print one for each row |
| `--by day`, `--by page` | | Print a table of totals in place of the sessions and robots |
| `--zone NAME` | UTC | With `--by day`, take dates from the clocks of this IANA zone, such as `Europe/Berlin` |
| `--merge-pages` | | With `--by page`, give a page one row, however its address was written |

It exits with 1 for an invalid line, which it names, and with 2 for a wrong option or a file that it
can't read. With `--zone`, it also exits with 1 for a view whose date there is outside the years 0 to
9999, and gives its time. In all these cases it prints no report or table. The whole log is held in
memory: 2.4 million lines took 5 to 8 seconds and 1.4 GB, and a table took about a fifth longer.

## What the input may hold

Times are strings in RFC 3339 form, with any offset, and must be in the years 0 to 9999. Sign-outs are
optional, but help to tell people apart. Other fields are ignored.

A line is invalid if its cookie or account is empty, exactly `-`, or only spaces and tabs, since
everyone who had it would be taken for one visitor. Other stand-ins, such as `null`, aren't
recognized, so take those lines out first. Nothing is trimmed, and a page may be anything.

Each sequence of bytes that isn't UTF-8 is read as U+FFFD (`�`), and so is half of a surrogate pair,
such as `\ud83d`. In an ignored field's string that changes nothing, and in a cookie or an account it
makes the line invalid. A page keeps it, so pages that differ only in damaged characters, including
halves of surrogate pairs, can share a row of a table. A file in UTF-16 is refused.

## Totals by day or page

To get a table with a row for each day, add `--by day`:

    tmp/visits --by day sample.jsonl

It prints this, with one tab between fields:

```
day	visits	accounts	anonymous	bounces	mean_seconds	exits	views	robot_views	by_cookie	less_robots	less_joined	plus_split
2027-01-04	3	2	1	2	370	3	7	10	3	1	1	2
total	3	2	1	2	370	3	7	10	3	1	1	2
```

So a count by cookie finds 3 visits here. One is a robot's, and one only continues Ann's visit on her
phone. But the laptop's one hides 2 more, which makes 3 − 1 − 1 + 2 = 3 visits. With `--by page`,
the table is this:

```
page	visits	accounts	anonymous	bounces	mean_seconds	exits	views	robot_views	by_cookie	less_robots	less_joined	plus_split
/	1	1	0	0	1110	0	1	0	1	0	0	0
/login	1	0	1	1	0	1	1	0	0	0	0	1
/orders	1	1	0	1	0	1	1	0	0	0	0	1
/boots	0	0	0	0	-	0	1	0	0	0	0	0
/cart	0	0	0	0	-	0	2	0	1	0	1	0
/health	0	0	0	0	-	0	0	10	1	1	0	0
/paid	0	0	0	0	-	1	1	0	0	0	0	0
total	3	2	1	2	370	3	7	10	3	1	1	2
```

The whole log is stitched first, so nothing is cut at midnight. **For a day's row, give the
neighboring days' logs too,** since a visit may begin the day before or end the day after. **A longer
log can still change the row.** For example, a sign-in from weeks ago can make a sign-out late, and a
daily monitor is only recognized after ten days.

Each page view, robots' included, is in the row of its date or its page. There are no other rows but
the last, `total`, which treats the whole log as one row. So it counts each account once, and its mean
is over all sessions. Days go earliest first. Pages go by most `visits`, and then by their UTF-8 bytes.

| Column | Counts |
|-|-|
| `visits` | Sessions whose entry view is in the row |
| `accounts` | Different accounts among those sessions |
| `anonymous` | Those sessions with no account |
| `bounces` | Those with exactly one page view |
| `mean_seconds` | The mean of their exact durations, rounded down to a whole second, or `-` if there are none |
| `exits` | Sessions whose exit view is in the row |
| `views` | The row's page views that are in sessions |
| `robot_views` | Its page views that are robots' |
| `by_cookie` | Cookie visits whose first view is in the row |
| `less_robots` | Those whose first view is a robot's |
| `less_joined` | Those whose first view is in a session, and isn't its entry view |
| `plus_split` | Sessions counted in `visits` whose entry view isn't the first of a cookie visit |

A *cookie visit* is one cookie's views, robots' included, cut at gaps of `--pause` or longer, with
sign-ins and sign-outs disregarded. Of repeated views, only the first copy can begin a session or a
cookie visit. In every row, `visits` = `by_cookie` − `less_robots` − `less_joined` + `plus_split`.

The text shows a control character in a page as U+FFFD, and pages that then look alike keep their own
rows. A row's name that begins with `"`, `=`, `+`, `-` or `@` gets an apostrophe before it, as in
`'=1+1`, so that a spreadsheet doesn't take it for a quoted cell or a formula. That doesn't move the row.

With `--json` there's no header, and each row is an object on a line: `"type"` (`"day"`, `"page"`
or `"total"`), then the `"day"` or the exact `"page"` except in the total, and then the columns, with
null for `-`.

The zones' rules are built into the program. If a country changes its clocks, build it again with a
newer Stet.

### One row for a page

To count addresses such as `/Shoes?gclid=1`, `/shoes/#sizes` and `/SHOES` in one row, add
`--merge-pages`:

    tmp/visits --by page --merge-pages sample.jsonl

- A page's *path* is all that comes before its first `?` or `#`, and may be empty. Two views share a
  row when their paths differ only in the case of the letters A to Z, in slashes at the end, or in both.
  So `/`, `/?ad=1` and `?ad=1` share one, and so do `/item?id=1` and `/item?id=2`. Nothing else is
  merged or decoded: `/é` and `/É` stay apart, as do `/a` and `/%61`.
- A row is named by the path of its first view, just as it's written, even if that's a robot's. If that
  path is empty, the name is `/`. The first view is the earliest, whichever line or file it's in. Views
  at one instant go by cookie, and then by their whole page. Rows go by most `visits`, and then by the
  UTF-8 bytes of their names.
- Every column keeps its definition, so an account counts once in a row, and the mean is over all of
  the row's sessions.

Only the rows change. The sessions, robots, cookie visits and `total` are the same, and two views of
one page still aren't a bounce. Without `--by page`, the option is refused with exit code 2.

## How it decides

**Robots.** A view is set aside if it's among ten in a row on one cookie whose gaps differ by no more
than a tenth of the shortest gap, and no more than 5 seconds. Views at one instant count as one. The
cookie's other views are kept.

**Late sign-outs.** A server may log Ann's sign-out when her sign-in expires, after Bob has taken
over. A sign-out is *late* if, on its cookie and before its instant, its account has signed in, and
another account has signed in after the last of those sign-ins.

**Repeat sign-outs.** A server may also log Ann's sign-out again, after she has left. A sign-out is a
*repeat* if, on its cookie and before its instant, its account has signed out, even late, and hasn't
signed in at or after that earlier sign-out's instant. The line of a late or a repeat sign-out must be
valid, but it's otherwise ignored, and "sign-out" below means any other.

**Who held the cookie.** A *sitting* is a run of the remaining events on one cookie with no long
pause, which is a gap of `--pause` or more. Each view gets the first reason that fits. `--json` gives
the reason's name, and for a join, the time of the sign-in or sign-out that it rests on.

| Reason | When | Goes to |
|-|-|-|
| `after_sign_out` | Nobody is signed in, and the cookie's last sign-in or sign-out is a sign-out in this sitting, 0 to 5 seconds before the view. No other account signed out at that instant | that account |
| `contested` | The sitting points to two accounts: one is signed in, and the next sign-in or sign-out is another's sign-out; or nobody is signed in, and the view is directly between one's sign-out and another's sign-in or sign-out; or it depends on which of two accounts acted first at one instant | nobody |
| `signed_in` | Someone signed in earlier in the sitting, and hasn't signed out or been replaced by another sign-in. Someone else's sign-out doesn't end this | that account |
| `before_sign_in`, `before_sign_out` | Someone signs in or out later in the sitting | the first to do so |
| `signed_out` | Someone signed out earlier in the sitting | nobody |
| `no_sign_in` | No account ever uses the cookie | nobody |
| `shared_cookie` | Several accounts use the cookie | nobody |
| `only_account` | The cookie's one account is first seen later | that account |
| `still_signed_in` | The cookie's one account last signed in | that account |
| `signed_out` | The cookie's one account last signed out | nobody |

**Sessions.** An account's views, from all of its cookies, are cut wherever two are a long pause
apart. Anonymous views are cut in the same way for each cookie, and also at any sign-in or sign-out
on it. Only views make a session or keep it going, and its duration runs from its first to its last.

## Limits

A log can't settle these, so the rules have to guess.

**Whose views they are**
- If Ann is still signed in, the pages that Bob views before he signs in go to her. After a long pause
  they go to Bob, even if Ann was the one browsing. But if the site logs Ann's sign-out just before
  Bob's sign-in, or at the same instant, it isn't late, and they go to Ann.
- A guest who never signs in is taken for the cookie's only account, however long before or after its
  sign-in, up to a sign-out.
- Once a second account has used a cookie, at any time in the log, Ann's sittings there are anonymous
  unless she signs in or out in them. That can add visits.
- `ann@x` and `Ann@x` are two accounts.

**Sign-ins that expire or are missing**
- A sign-in from before the log starts, or an account's own older sign-in, can split a visit when it
  expires and the server logs a sign-out.
- If the log misses a second sign-in, its sign-out is a repeat, so that visit isn't joined.

**Robots**
- A monitor is missed if its gaps vary by over 5 seconds, or its runs are shorter than `--robot-run`.
  So is one that keeps no cookie, or that comes in bursts, such as two pages 0.2s apart each minute.
- A page that refreshes itself is taken for a robot. That can split a visit, or take a click with it
  if the click falls when a refresh was due.

**Logs of whole seconds**
- Signing in and out in one whole second leaves the account signed in.
- A redirect in the same whole second can take the entry, since the page that sorts first gets it.
- A monitor that polls every 2.5s is missed, since its gaps look uneven.
- Someone who views a page in each of ten seconds in a row has those views set aside as a robot's.

**Overlapping files**
- A file that's named twice, or two that overlap, count those views twice, with no warning.

## What's proved

The proofs cover two steps, and one rule about printing a table's names. `stitch`, in src/stitch.stet,
goes from the events that were read to the sessions and robots that are handed to the printer.
`tabulate`, in src/tables.stet, goes from those to a table's rows. They hold for every log, `--pause`,
`--robot-run`, `--by` and `--zone`, with or without `--merge-pages`. They show that the rules are
followed, and not that they name the person at the keyboard.

**The whole log**
- Stitching always ends, and never crashes unless memory runs out.
- Every page view is in exactly one session or in the robot list, and none is made up.
- The order of the events doesn't change the result, and nor does adding a late or a repeat sign-out.
  Every other sign-in and sign-out counts.

**Robots**
- A view is set aside exactly when it's in an evenly spaced run, as described above.
- Each robot's views are from one cookie.

**Who held the cookie**

These rules leave out robots' views and late or repeat sign-outs, and each is about one cookie. An
account is *seen* when it signs in or out.
- Every view has the holder and the reason that the table of reasons gives it, and that table allows
  just one answer. src/evidence.stet states it exactly.
- A join rests on a sign-in or sign-out of that account. Nobody signs in or out between that and the
  view, except that a sign-in outlasts other people's sign-outs.
- Browsing is joined to a later sign-in in its sitting, unless another account is seen in that sitting
  before the sign-in or at its instant.
- A view is only `contested` if two accounts are seen in its sitting.
- Whoever signs in gets the rest of the sitting's views, until they sign out or there's another
  sign-in. This doesn't hold if two accounts signed in at that instant. And if someone else signs out
  later in the sitting, a view may be `contested`, but it never goes to another account.
- Whoever signs in and then out gets the views from their sign-in until 5 seconds after their sign-out,
  as far as those are in the sign-out's sitting. This assumes no other sign-in or sign-out in all that
  time, so someone who signs in during the 5 seconds takes over.
- An account that has signed out, and not back in, gets no view more than 5 seconds later, unless it
  signs in later in that view's sitting. That holds even if it signed out late, and however often it
  signs out again.
- On a cookie that two accounts use, no join reaches across a long pause.

**Sessions**
- A session is one person's. Its views are all joined to one account, or else are all anonymous and
  on one cookie, with no sign-in or sign-out between them.
- A session's views are in order of time, with no long pause between them.
- A person's activity is cut nowhere else: two of their views in different sessions are at least a
  long pause apart.
- A session's entry is an earliest view, its exit a latest one, and its duration the time between
  them. Sessions are listed by their start.

**Tables**
- Making one never crashes unless memory runs out, and is refused exactly when a view's date in the
  zone is found to be out of range.
- In every row and in the total, `visits` = `by_cookie` − `less_robots` − `less_joined` + `plus_split`.
- `visits`, `anonymous`, `bounces`, `mean_seconds`, `exits`, `views` and `robot_views` are what the
  report's sessions and robots give for that row, or for the whole log in the total.
- No day or page has two rows, every row has a view, and the rows' `visits`, `views` and `robot_views`
  add up to the total's. So no session or view is left out, or counted twice.
- The order of the events doesn't change a table, and nor does adding a late or a repeat sign-out.
- With `--merge-pages`, two views share a row exactly when their paths differ only in the case of A to
  Z or in slashes at the end. A row's name is the path of its earliest view, or `/` if that's empty, so
  it's never empty. The total is the same as without the option.
- The name that's put at the start of a text row never begins with `"`, `=`, `+`, `-` or `@`.

## What's only tested

**Reading and printing**
- Reading the lines and the options, printing both reports, and the exit codes are tested. The whole
  `--json` output is compared with a plain model's on 300 random logs, and each reason's wording has an
  example.
- Some rules are checked as the input is read: a cookie or an account isn't empty, damaged or one of
  the stand-ins above, a time is in the years 0 to 9999, and the options are in range.
- Thousands of short runs of bytes that aren't UTF-8 are tried in an ignored field, and change nothing.

**Sessions and robots**
- The models check the order of views and sessions at one instant, and so which of those views is an
  entry or an exit, or names a merged row.
- They also check where one robot ends and the next begins, and the robots' order and durations.

**Tables**

Whole tables are compared with a plain model's on 300 random logs: by page, by merged page, by day in
UTC and by day in a zone. Daylight saving, dates out of range, odd pages and the JSON form have
examples. Nothing but those tests shows that:
- A view's date is worked out rightly, and so is whether it's in range.
- Without `--merge-pages`, each view is in the right row.
- `accounts`, `by_cookie`, `less_robots`, `less_joined` and `plus_split` are each right by themselves.
- The rows are in the right order, and are printed as described.
- No other field of a text row begins with `"`, `=`, `+` or `@`, and no name gets an apostrophe that
  it doesn't need.

**The built program**
- It recovers the true visits from a made-up log of 170,000 lines, prints the same when that's
  shuffled, and gives the true tables.
