# Visits Across Devices

`visits` stitches page views into visitor sessions. It joins anonymous browsing to a later sign-in,
follows an account across devices, keeps apart people who share a computer, and sets robots aside.

## Running it

    stet build -o tmp/visits
    tmp/visits sample.jsonl

prints

```
Session 1: account ann
  2027-01-04T09:00:00Z for 18m30s, 5 page views
  entry /
  exit  /paid
  2 page views on laptop: same sitting as the later sign-in at 2027-01-04T09:03:00Z
  1 page view on laptop: signed in since 2027-01-04T09:03:00Z
  1 page view on phone: same sitting as the later sign-in at 2027-01-04T09:15:20Z
  1 page view on phone: signed in since 2027-01-04T09:15:20Z

Session 2: anonymous
  2027-01-04T09:06:00Z for 0s, 1 page view
  entry /login
  exit  /login
  1 page view on laptop: two accounts could claim it

Session 3: account bob
  2027-01-04T09:07:00Z for 0s, 1 page view
  entry /orders
  exit  /orders
  1 page view on laptop: signed in since 2027-01-04T09:06:30Z

Robot 1: cookie monitor
  2027-01-04T09:00:00Z for 45m0s, 10 page views

7 page views in 3 sessions, and 10 page views by robots
```

It reads the files that you name as one log, or else standard input.

| Option | Default | Meaning |
|-|-|-|
| `--pause TIME` | `30m` | A gap this long, or longer, ends a session |
| `--robot-run N` | `10` | This many evenly spaced views in a row are a robot's (at least 3) |
| `--json` | | Print a line of JSON for each session and each robot, which lists all of its views |

It exits with 1 for an invalid line, which it names, and with 2 for a wrong option or a file that it
can't read. In both cases it prints no report. The whole log is held in memory: 2.4 million lines
took about 5 seconds and 1.4 GB.

## Input

Each line is a JSON object, and the lines can be in any order. Times are strings in RFC 3339 form,
with any offset. Sign-outs are optional, but help to tell people apart. Other fields are ignored.

    {"type":"view","time":"2027-01-04T09:00:00Z","cookie":"laptop","page":"/"}
    {"type":"sign_in","time":"2027-01-04T09:03:00Z","cookie":"laptop","account":"ann"}
    {"type":"sign_out","time":"2027-01-04T09:05:00Z","cookie":"laptop","account":"ann"}

A line is invalid if its cookie or account is empty, exactly `-`, or only spaces and tabs, since
everyone who had it would be taken for one visitor. Other stand-ins, such as `null`, aren't
recognized, so take those lines out first. Nothing is trimmed, and a page may be anything.

## How it decides

**Robots.** A view is set aside if it's among ten in a row on one cookie whose gaps differ by no more
than a tenth of the shortest gap, and no more than 5 seconds. Views at one instant count as one. The
cookie's other views are kept.

**Late sign-outs.** A server may log Ann's sign-out when her sign-in expires, after Bob has taken
over. A sign-out is *late* if, on its cookie and before its instant, its account has signed in, and
another account has signed in after the last of those sign-ins. Its line must be valid, but it's
otherwise ignored, and "sign-out" below means any other.

**Who held the cookie.** A *sitting* is a run of the remaining events on one cookie with no long
pause. Each view gets the first reason that fits. `--json` gives the reason's name, and for a join,
the time of the sign-in or sign-out that it rests on.

| Reason | When | Goes to |
|-|-|-|
| `after_sign_out` | Nobody is signed in, and the cookie's last sign-in or sign-out is a sign-out in this sitting, 0 to 5 seconds before the view. No other account signed out at that instant | that account |
| `contested` | The sitting points to two accounts: one is signed in, and the next sign-in or sign-out is another's sign-out; or nobody is signed in, and the view is directly between one's sign-out and another's sign-in or sign-out; or it depends on which of two accounts acted first at one instant | nobody |
| `signed_in` | Someone signed in earlier in the sitting, and hasn't signed out or been replaced by another sign-in. Someone else's sign-out doesn't end this | that account |
| `before_sign_in`, `before_sign_out` | Someone signs in or out later in the sitting | the first to do so |
| `signed_out` | Someone signed out earlier in the sitting | nobody |
| `no_sign_in` | No account ever uses the cookie | nobody |
| `shared_cookie` | Several accounts use the cookie | nobody |
| `only_account` | The cookie's one account is first seen later | that account |
| `still_signed_in` | The cookie's one account last signed in | that account |
| `signed_out` | The cookie's one account last signed out | nobody |

**Sessions.** An account's views, from all of its cookies, are cut wherever two are a long pause
apart. Anonymous views are cut in the same way for each cookie, and also at any sign-in or sign-out
on it. A session's duration runs from its first view to its last.

## Limits

A log can't settle these, so the rules have to guess.

- **Whose browsing it was before a change of accounts.** If Ann is still signed in, the pages that Bob
  views before he signs in go to her. After a long pause they go to Bob, even if Ann was the one
  browsing. But if the site logs Ann's sign-out just before Bob's sign-in, or at the same instant, it
  isn't late, and they go to Ann.
- **Guests on a one-account cookie.** A guest who never signs in is taken for the cookie's only
  account, however long before or after its sign-in, up to a sign-out.
- **Anonymous sittings on a shared cookie.** Once a second account has used a cookie, at any time in
  the log, Ann's sittings there are anonymous unless she signs in or out in them. That can add visits.
- **Robots that are missed.** A rhythm doesn't allow for bursts or for rounded times. A monitor that
  fetches two pages 0.2s apart each minute is taken for a person. So is one that polls every 2.5s, in
  a log of whole seconds, and one that keeps no cookie.
- **People who are taken for robots.** In a log of whole seconds, someone who views a page in each of
  ten seconds in a row has those views set aside.
- **Overlapping files.** A file that's named twice, or two that overlap, count those views twice,
  with no warning.

## What's proved, and what's tested

The proofs cover one step, `stitch` in src/stitch.stet: from the events that were read to the sessions
and robots that are handed to the printer. They hold for every log, `--pause` and `--robot-run`.

**The whole log**
- That step always ends, and never crashes unless memory runs out.
- Every page view is in exactly one session or in the robot list, and none is made up.
- The order of the events doesn't change the result, and nor does adding a late sign-out. Every
  other sign-in and sign-out counts.

**Robots**
- A view is set aside exactly when it's in an evenly spaced run, as described above.
- Each robot's views are from one cookie.

**Who held the cookie**
- Every view in a session has the holder and the reason that the table above gives it.
  src/evidence.stet states that table exactly, and it allows just one answer for each view.
- A join rests on a sign-in or sign-out of that account on the view's cookie, with no other at a time
  between the two, except that a sign-in outlasts other people's sign-outs.
- Browsing that isn't a robot's is joined to a later sign-in in its sitting, unless another account
  is seen in that sitting by then. A view is only `contested` if two accounts are seen in its sitting.
- Whoever signs in gets the sitting's views, robots' aside, until they sign out or there's another
  sign-in, unless two accounts signed in at that instant. If someone else signs out later in the
  sitting, a view may be `contested` instead, but it never goes to another account.
- On a cookie that two accounts use, no join reaches across a long pause.
- An account that has signed out, and not back in, gets no view on that cookie more than 5 seconds
  after its last sign-out, unless it's seen there again later in the view's sitting. That holds even
  if it signed out late.
- Whoever signs in and then out, with no other sign-in or sign-out meanwhile, gets the views in the
  sign-out's sitting, robots' aside, from their sign-in until 5 seconds after their sign-out.

**Sessions**
- A session is one person's. Its views are all joined to one account, or else are all anonymous and
  on one cookie, with no sign-in or sign-out between them.
- A session's views are in order of time, with no long pause between them.
- A person's activity is cut nowhere else: two of their views in different sessions are at least a
  long pause apart.
- A session's entry is an earliest view, its exit a latest one, and its duration the time between
  them. Sessions are listed by their start.

These are only tested:
- Reading the lines and the options, printing both reports, and the exit codes. The whole `--json`
  output is compared with a plain model's on 300 random logs, and each reason's wording has an example.
- The order of views and sessions that tie at one instant, where one robot ends and the next begins,
  and the robots' order and durations. The model checks these too.
- That the built program recovers the true visits from a made-up log of 160,000 lines, and prints the
  same when it's shuffled.

These are checked as the input is read: that a cookie or an account isn't empty, damaged or one of
the stand-ins above, that a time is in the years 0 to 9999, and that the options are in range.

The proofs show that the rules are followed, and not that they name the person at the keyboard.
