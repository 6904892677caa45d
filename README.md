# Visits Across Devices

`visits` stitches page views into visitor sessions. SPEC.md has the brief.
