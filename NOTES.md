# Notes

## Open questions
There are none. README.md gives the cases that a log can't settle, under Limits.

## Rules that must always hold
1. Every page view lands in exactly one session or in the robot list.
2. Two different accounts never share a session, even on one cookie.
3. Shuffling the input lines doesn't change the sessions, or a table.
4. A view is only joined to an account that used its cookie, and never across someone else's
   sign-in. The report gives the reason. While someone who signed in during the sitting is still
   signed in, no other account gets the cookie's views.
5. A person's activity is cut at every long pause, and nowhere else, whatever devices they use.
6. Only traffic with a regular rhythm is set aside as a robot's.
7. An account that has signed out, and not back in, gets no view on that cookie more than 5 seconds
   later, unless it signs in there later in that view's sitting.
8. Adding a late or a repeat sign-out to a log never changes a report or a table.
9. In every row of a table, `visits` = `by_cookie` − `less_robots` − `less_joined` + `plus_split`,
   with each counted by its own definition.
10. Each session is in the `visits` of exactly one day or page, and each page view is counted in
    exactly one. So the total agrees with the ordinary report, whatever the grouping or zone.
11. With `--merge-pages`, two views share a row exactly when their paths differ only in the case of
    A to Z, in slashes at the end, or in both. Only the rows change, so the total is the same with
    and without it.
12. Bytes that aren't UTF-8, inside an ignored field's string, never change the answer.
13. In a text table, no field begins with `"`, `=`, `+` or `@`, and no row's name begins with `-`.

## Other rules
- A sign-out at the very instant of the next person's sign-in isn't late. If two accounts sign
  in at one instant, neither's sign-in makes the other's sign-out late.
- At one instant on a cookie, sign-outs come first, then sign-ins, then views.
- Views at one instant are ordered by cookie and then by page, which settles entry and exit pages,
  and which view names a merged row. That's the whole page as it's written, even with `--merge-pages`.
- A repeated view line is another view. A repeated sign-in or sign-out line changes nothing.
- A sign-in, or a sign-out that isn't late or a repeat, keeps a sitting going, but only views keep a
  session going, or make one.
- Cookies, accounts and pages are strings, compared exactly. A cookie or an account can't be empty or
  hold U+FFFD, the mark of damaged text. Blank lines are skipped.
- A character that's cut short is read as one U+FFFD, and so is each other byte that isn't UTF-8. So
  E9 E8 makes two. Outside a string, or inside a backslash escape, that's a syntax error. A syntax
  error's position counts three bytes for each U+FFFD before it.
- A line is invalid if it has a field twice, even with the same value, unless that field is ignored.
- A view has no account, so an `account` field on its line is ignored, even if it's a stand-in.
- Times are kept to the microsecond, must be in the years 0 to 9999, and are printed in UTC. A leap
  second is read as the second after it.
- A rhythm is looked for on each cookie, signed in or not. Regular runs with no other view between
  them are listed as one robot, even if they're months apart.
- Sessions are listed by their start, and then robots by cookie and time.
- Text, in a report or a table, shows a control character as U+FFFD, and so too a line separator or a
  mark that changes the direction of text. JSON keeps them.
- Pages that tie in a table go by their own bytes, and not by how they're shown. A page that's named
  `total` has an ordinary row, so the total is always the last line.
- A zone's name is case-sensitive, and is checked before any input is read.
- If several views have dates outside the years 0 to 9999 in the zone, the earliest is named. Robots'
  views count for this, and sign-ins and sign-outs don't.
- If the output can't be written, the exit code is 3, or 141 for a closed pipe.
