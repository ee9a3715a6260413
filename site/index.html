<!doctype html>
<html lang="en">
<head>
  <meta charset="utf-8">
  <meta name="viewport" content="width=device-width, initial-scale=1">
  <title>Votes into council seats</title>
  <meta name="description" content="Check a proportional council election: every quotient, every tie, and the votes that each list needed for one more seat.">
  %SCRIPTS%
  %STYLES%
</head>
<body></body>
</html>
