# Notes

## Rules that must always hold
1. Every page view lands in exactly one session or in the robot list. In a table, each page view and
   each session's visit is counted in exactly one row, so the total agrees with the ordinary report,
   whatever the grouping or zone.
2. Two different accounts never share a session, even on one cookie.
3. None of these ever changes a report or a table: shuffling the input lines, adding a late or a repeat
   sign-out, or putting bytes that aren't UTF-8 inside an ignored field's string.
4. A view is only joined to an account that used its cookie, and never across someone else's
   sign-in. The report gives the reason. While someone who signed in during the sitting is still
   signed in, no other account gets the cookie's views. Once an account has signed out, and not back
   in, it gets no view there more than 5 seconds later, unless it signs in later in that view's sitting.
5. A person's activity is cut at every long pause, and nowhere else, whatever devices they use.
6. Only traffic with a regular rhythm is set aside as a robot's.
7. In every row of a table, `visits` = `by_cookie` − `less_robots` − `less_joined` + `plus_split`,
   with each counted by its own definition.
8. With `--merge-pages`, two views share a row exactly when their paths differ only in the case of
   A to Z, in slashes at the end, or in both.
9. In a text table, no field begins with `"`, `=`, `+` or `@`, and no row's name begins with `-`.

## Other rules

### Input
- Blank lines are skipped. A duplicate view line is another view, and a duplicate sign-in or sign-out
  line changes nothing.
- Cookies, accounts and pages are strings, compared exactly.
- A line is invalid if it has a field twice, even with the same value, unless that field is ignored.
  A view's `account` field is an ignored one, so it may even be a stand-in.
- A character that's cut short is read as one U+FFFD, and so is each other byte that isn't UTF-8. So
  E9 E8 makes two. Outside a string, or inside a backslash escape, that's a syntax error. A syntax
  error's position counts three bytes for each U+FFFD before it.
- Times are kept to the microsecond and printed in UTC. A leap second is read as the second after it.
- A zone's name is case-sensitive, and is checked before any input is read.

### Sessions and robots
- At one instant on a cookie, sign-outs come first, then sign-ins, then views. Views at one instant go
  by cookie and then by their whole page, which settles entry and exit pages.
- A rhythm is looked for whether or not anyone is signed in. Regular runs on a cookie with no other
  view between them are listed as one robot, even if they're months apart.

### Output
- Robots are listed after the sessions, by cookie and then by time.
- Text, in a report or a table, shows a control character as U+FFFD, and so too a line separator or a
  mark that changes the direction of text. JSON keeps them.
- A page that's named `total` has an ordinary row, so the total is always the last line.
- If several views have dates outside the years 0 to 9999 in the zone, the earliest is named. Robots'
  views count for this, and sign-ins and sign-outs don't.
- If the output can't be written, the exit code is 3, or 141 for a closed pipe.
