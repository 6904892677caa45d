# Notes

## Open questions
SPEC.md is a short brief. These are the choices that its owner is likeliest to want changed.
- **Who made the views between Ann's sign-in and Bob's, if there's no sign-out or long pause?** They
  go to Ann, who was signed in. If Bob looked at a few pages first, the log can't show it.
- **And if there's a long pause before Bob's sitting?** That sitting's views go to Bob, though Ann
  never signed out. If she was the one browsing just before he signed in, the log can't show it.
- **Is the page after a sign-out still that person's?** It stays anonymous, since a sign-out is how
  people hand a computer over. That can add a short visit for each sign-out.
- **How far does a sign-in reach on a cookie that only one account uses?** To all earlier and later
  browsing, up to a sign-out. A guest who never signs in is taken for that account.
- **What is a long pause, and a robot's rhythm?** 30 minutes, and ten evenly spaced views in a row.
  Options change both.

## Rules that must always hold
1. Every page view lands in exactly one session or in the robot list.
2. Two different accounts never share a session, even on one cookie.
3. Shuffling the input lines doesn't change the sessions.
4. A view is only joined to an account that used its cookie, and never across someone else's
   sign-in. The report gives the reason.
5. A person's activity is cut at every long pause, and nowhere else, whatever devices they use.
6. Only traffic with a regular rhythm is set aside as a robot's.

## Other rules
- At one instant on a cookie, sign-outs come first, then sign-ins, then views.
- Views at one instant are ordered by cookie and then by page, which settles entry and exit pages.
- A repeated view line is another view. A repeated sign-in or sign-out line changes nothing.
- A sign-in or sign-out keeps a sitting going, but only views keep a session going, or make one.
- Cookies, accounts and pages are strings, compared exactly. A cookie or an account can't be empty or
  hold U+FFFD, the mark of damaged text. Blank lines are skipped.
- Times are kept to the microsecond, must be in the years 0 to 9999, and are printed in UTC.
- A rhythm is looked for on each cookie, signed in or not, so a robot that keeps no cookie is missed.
  Regular runs with no other view between them are listed as one robot.
- Sessions are listed by their start, and then robots by cookie and time.
- The text report shows a control character as U+FFFD. The JSON report keeps it.
- If the output can't be written, the exit code is 3, or 141 for a closed pipe.
