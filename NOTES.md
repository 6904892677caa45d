# Notes

## Open questions
SPEC.md is a short brief. These are the choices that its owner is likeliest to want changed.
- **Who made the views between Ann's sign-in and Bob's, if there's no sign-out or long pause?** They
  go to Ann, who was signed in. If Bob looked at a few pages first, the log can't show it.
- **Is the page after a sign-out still that person's?** It stays anonymous, since a sign-out is how
  people hand a computer over. That can add a short visit for each sign-out.
- **How far does a sign-in reach on a cookie that only one account uses?** To all earlier and later
  browsing, up to a sign-out. A guest who never signs in is taken for that account.
- **What is a long pause, and a robot's rhythm?** 30 minutes, and ten evenly spaced views in a row.
  Options change both.

## Rules that must always hold
1. Every page view lands in exactly one session or in the robot list.
2. Two different accounts never share a session, even on one cookie.
3. Shuffling the input lines doesn't change the sessions.
4. A view is only joined to an account that used its cookie, and never across someone else's
   sign-in. The report gives the reason.
5. A person's activity is cut at every long pause, and nowhere else, whatever devices they use.
6. Only traffic with a regular rhythm is set aside as a robot's.
