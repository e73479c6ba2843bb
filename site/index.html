<!doctype html>
<html lang="en">
<head>
  <meta charset="utf-8">
  <meta name="viewport" content="width=device-width, initial-scale=1">
  <title>The Backlog That Feeds Itself</title>
  <meta name="description" content="Run a made-up benefits office, where waiting makes evidence expire and rushed decisions return as appeals.">
  %SCRIPTS%
  %STYLES%
</head>
<body></body>
</html>
